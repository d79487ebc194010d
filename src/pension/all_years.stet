// The new formula: every year adds to a balance, which is spread over the expected years of
// payment.
import ./units {
  Accrual, BaseAmount, FourPlaces, Kroner, Multiple, Rate, divide, in_kroner, max_accrual,
  max_years, nearest, one, scaled,
}

// A year earns `rate` of its value up to `ceiling`.
pub data NewFormula { rate: Rate, ceiling: Multiple }

// The expected years of payment (delingstall), for someone who retires at the normal age.
pub type Divisor = FourPlaces where 1 <= it <= 100

// What the formula gives. There is an accrual for each year.
pub data AllYears { accruals: List<Accrual>, balance: Kroner, monthly: Kroner }

// What a year of this value accrues, when the base amount is `g`.
pub spec fn NewFormula.accrues(self, value: Int, g: Int) -> Int {
  scaled(min(value, scaled(g, @ceiling)), @rate)
}

pub fn NewFormula.calculate(
  self,
  values: [Kroner],
  base_amount: BaseAmount,
  divisor: Divisor,
) -> AllYears {
  require values.size <= max_years
  claim never panics
  claim result.monthly <= result.accruals.sum() <= max_years * max_accrual
  claim result.accruals.size == values.size
  claim every i in 0..values.size { result.accruals[i] == @accrues(values[i], base_amount) }
  claim result.balance == result.accruals.sum()
  claim result.monthly == nearest(result.balance * 10_000, 12 * divisor.units)

  ceiling = in_kroner(@ceiling, base_amount)
  accruals: List<Accrual> = values.map(value => divide(min(value, ceiling) * @rate.units, one))
  balance = accruals.sum()
  AllYears { accruals, balance, monthly: divide(balance * one, divisor.units * 12) }
}

test "every year adds to the balance, up to the ceiling" {
  formula = NewFormula { rate: 0.181, ceiling: 7.1 }
  expect formula.calculate([50_000, 0, 710_000, 2_000_000], 100_000, 15.5)
    == AllYears { accruals: [9_050, 0, 128_510, 128_510], balance: 266_070, monthly: 1_430 }
  expect formula.calculate([], 100_000, 15.5).monthly == 0
}
