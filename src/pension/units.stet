// The numbers that the tables and records are written in. Their upper limits are far above any real
// figure, and are there so that no calculation can overflow.
import time { YearMonth }

pub type Kroner = Int where it >= 0
pub type Income = Int where 0 <= it <= 100_000_000_000

// The base amount, G (grunnbeløpet), in kroner. It follows wages, so it's also the wage index.
pub type BaseAmount = Int where 1 <= it <= 10_000_000

// A number of base amounts, as in "7.1 G".
pub type Multiple = FourPlaces where 0 <= it <= 100

// A part of a whole, such as 0.181 for 18.1%.
pub type Rate = FourPlaces where 0 <= it <= 1

pub type FourPlaces = Decimal(4)

// How many of its `units` a FourPlaces of 1 has.
pub const one = 10_000

// How claims say "to the nearest krone, with a half going up". No code shares these two.
pub spec fn nearest(amount: Int, divisor: Int) -> Int {
  if divisor <= 0 { 0 } else { (2 * amount + divisor) / (2 * divisor) }
}

pub spec fn scaled(amount: Int, factor: FourPlaces) -> Int {
  nearest(amount * factor.units, 10_000)
}

// Multiplies to the nearest krone.
pub fn times(amount: Kroner, factor: FourPlaces) -> Kroner {
  require factor >= 0
  claim result == scaled(amount, factor)
  claim if factor <= 1 { result <= amount }

  divide(amount * factor.units, one)
}

pub fn in_kroner(multiple: Multiple, base_amount: BaseAmount) -> Kroner {
  claim result == scaled(base_amount, multiple)
  claim -5_000 < result * 10_000 - multiple.units * base_amount <= 5_000

  times(base_amount, multiple)
}

// What one year earns under a formula: at most two bands of 100 G each.
pub const max_accrual = 2_000_000_000
pub type Accrual = Int where 0 <= it <= max_accrual

// A life has at most one line for each year from 0 to 9999.
pub const max_years = 10_000

pub type Age = Int where 0 <= it <= 150
pub type YearCount = Int where 1 <= it <= 150
pub type YearCountOrZero = Int where 0 <= it <= 150

// The calendar years in which a person turns these ages, including both ends.
pub data Ages { from: Age, to: Age } where from <= to, "`from` is above `to`"

pub fn Ages.has(self, age: Int) -> Bool { @from <= age <= @to }

// How claims number the months of the calendar, so that two can be subtracted.
pub spec fn ordinal(month: YearMonth) -> Int { 12 * month.year + month.month }

// Divides to the nearest whole number. A half goes up.
pub fn divide(amount: Int, divisor: Int) -> Int {
  require amount >= 0, divisor >= 1
  claim result == nearest(amount, divisor)
  claim -divisor < 2 * (result * divisor - amount) <= divisor
  claim 0 <= result <= amount

  remainder = amount % divisor
  amount / divisor + if remainder >= divisor - remainder { 1 } else { 0 }
}

expect divide(14, 10) == 1
expect divide(15, 10) == 2
expect divide(Int.max_value(), 1) == Int.max_value()

// A half goes up.
pub fn nearest_multiple(amount: Kroner, step: Int) -> Kroner {
  require step >= 1

  divide(amount, step) * step
}
