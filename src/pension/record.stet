// What a caseworker knows about one person.
import time { Year, YearMonth }
import ./problem { Problem, optional_row }
import ./units { Income }

// A year's total earnings, in that year's kroner.
pub data Earnings { year: Year, amount: Income }

pub data Record { born: YearMonth, retires: YearMonth, earnings: List<Earnings> }
  where born <= retires, "`retires` is before `born`"

pub fn Record.earnings_in(self, year: Year) -> Income {
  row = optional_row(@earnings, :earnings(year), each => each.year == year) else return 0
  row.amount
}

// An entry from before the birth means that one of the two dates is mistyped.
pub fn Record.check_dates(self) {
  for row in @earnings {
    if row.year < @born.year { fail Problem.before_birth(row.year) }
  }
}

// The year of retirement, or of the last entry if that's later.
pub fn Record.last_year(self) -> Year {
  var last = @retires.year
  for row in @earnings { last = max(last, row.year) }
  last
}
