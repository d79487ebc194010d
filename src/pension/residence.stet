// Counts time of residence (trygdetid), and the minimum pension that it earns.
part specs/residence

import time { Year, YearMonth }
import ./record { Record }
import ./units { Ages, Income, Kroner, YearCount, YearCountOrZero, ordinal }

// `full_minimum` is a month's pension after `full_years` of residence, in kroner of `minimum_year`,
// or of the valuation year if there's none. Less than `qualifying_years` earns nothing.
pub data ResidenceRules {
  ages: Ages,
  qualifying_years: YearCountOrZero,
  full_years: YearCount,
  full_minimum: Income,
  minimum_year: Year? = none,
} where qualifying_years <= full_years, "`qualifying_years` is above `full_years`"

pub type MonthCount = Int where 0 <= it <= 12

// Goes through the calendar and not the stays, so that stays which overlap count a month once.
pub fn ResidenceRules.months_in(self, record: Record, year: Year) -> MonthCount {
  claim result == @spec_months_in(record, year)

  if not @ages.has(year - record.born.year) { return 0 }
  var count = 0
  for number in 1..13 {
    month = YearMonth { year, month: number }
    if month < record.retires and record.was_resident(month) { count += 1 }
  }

  count
}

pub fn ResidenceRules.full_months(self) -> Int { @full_years * 12 }

// How many of a person's months of residence earn anything.
pub fn ResidenceRules.credited_months(self, months: Size) -> Size {
  if months < @qualifying_years * 12 { 0 } else { min(months, @full_months()) }
}

// What these months earn of `full`, which is `full_minimum` after it's been revalued.
pub fn ResidenceRules.minimum(self, months: Size, full: Kroner) -> Kroner {
  claim @is_met_by(result, months, full)
  claim result == 0 or not @is_met_by(result - 1, months, full)

  // A revalued sum times the months may not fit in an Int.
  full.mul_div(@credited_months(months), @full_months(), :ceiling)
    else panic("a part of `full` fits")
}
