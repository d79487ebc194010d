// Gives each year of a life its value, in the kroner of one valuation year.
import time { Year }
import ./problem { required_row }
import ./record { Record }
import ./units { Ages, BaseAmount, Income, Kroner, divide }

pub data BaseAmountRow { year: Year, amount: BaseAmount }

pub data Valuation { year: Year, base_amounts: List<BaseAmountRow>, earning_ages: Ages }

// Whether a year counts toward the two formulas, and if not, why.
pub type Standing = counted | too_young | too_old | retired

pub data ValuedYear { year: Year, standing: Standing, earnings: Income, revalued: Kroner = 0 }

pub fn Valuation.base_amount_in(self, year: Year) -> BaseAmount {
  required_row(@base_amounts, :base_amount(year), row => row.year == year).amount
}

fn Valuation.standing(self, record: Record, year: Year) -> Standing {
  age = year - record.born.year
  if year >= record.retires.year { return :retired }
  if age < @earning_ages.from { return :too_young }
  if age > @earning_ages.to { return :too_old }
  :counted
}

// A year without earnings needs no base amount, so the table needn't cover a whole life.
fn Valuation.revalue(self, earnings: Income, year: Year) -> Kroner {
  if earnings == 0 { return 0 }
  divide(earnings * @base_amount_in(@year), @base_amount_in(year))
}

fn Valuation.value_year(self, record: Record, year: Year) -> ValuedYear {
  standing = @standing(record, year)
  earnings = record.earnings_in(year)
  if standing is not :counted { return ValuedYear { year, standing, earnings } }
  ValuedYear { year, standing, earnings, revalued: @revalue(earnings, year) }
}

// Values every year from the birth to the record's last.
pub fn Valuation.value_life(self, record: Record) -> List<ValuedYear> {
  // Each calendar year comes once, so no formula can count one twice.
  claim if succeeds {
    every age, each in result { each.year == record.born.year + age }
  }

  record.check_dates()
  var years = List<ValuedYear>()
  for year in record.born.year..record.last_year() + 1 { years.push(@value_year(record, year)) }
  years
}
