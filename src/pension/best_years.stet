// The old formula: a pension from the average of a person's best years.
import ./units {
  Accrual, BaseAmount, Kroner, Multiple, Rate, YearCount, divide, in_kroner, max_accrual, max_years,
  nearest, one, scaled,
}

// A year qualifies if its value is above `floor`. It earns `rate` of the part from there to `bend`,
// and `upper_rate` of the part from there to `ceiling`. A full pension takes `full_years` of them.
// Beside that comes `basic_pension`, a yearly amount that's earned by residence.
pub data OldFormula {
  basic_pension: Multiple,
  best_years: YearCount,
  full_years: YearCount,
  floor: Multiple,
  bend: Multiple,
  ceiling: Multiple,
  rate: Rate,
  upper_rate: Rate,
}
  where floor <= bend <= ceiling, "`bend` isn't between `floor` and `ceiling`",
    // Otherwise one more low year, such as a year of care, could lower the pension.
    best_years <= full_years, "`best_years` is above `full_years`"

// What the formula gives. The lists have an item for each year.
pub data BestYears {
  is_best: List<Bool>,
  accruals: List<Accrual>,
  years_above_floor: Size,
  monthly: Kroner,
}

// No year that's left out is better than one that's chosen. Of two that tie, the earlier is better.
pub spec fn are_highest(values: [Kroner], chosen: [Bool]) -> Bool {
  chosen.size == values.size and every i in 0..values.size {
    every j in 0..values.size {
      if chosen[i] and not chosen[j] { values[i] > values[j] or (values[i] == values[j] and i < j) }
    }
  }
}

// What a best year of this value accrues, when the base amount is `g`.
pub spec fn OldFormula.accrues(self, value: Int, g: Int) -> Int {
  opaque

  floor = scaled(g, @floor)
  bend = scaled(g, @bend)
  if value <= floor { return 0 }
  if value <= bend { return scaled(value - floor, @rate) }
  above = min(value, scaled(g, @ceiling)) - bend
  nearest((bend - floor) * @rate.units + above * @upper_rate.units, 10_000)
}

// Kroner a month, from what the best years accrued in all, and how many years are above the floor.
pub spec fn OldFormula.pays(self, accrued: Int, qualifying: Int) -> Int {
  nearest(accrued * min(qualifying, @full_years), min(qualifying, @best_years) * @full_years * 12)
}

// Marks the `wanted` highest values. With one mark for each year, none can be chosen twice.
fn mark_highest(values: [Kroner], wanted: Size) -> List<Bool> {
  require wanted <= values.size
  claim never panics
  claim are_highest(values, result)
  claim result.count(is_chosen => is_chosen) == wanted

  var chosen = List.filled(values.size, false)
  for round in 0..wanted {
    // Each round adds the best year that's left, so the chosen ones stay the highest.
    invariant are_highest(values, chosen)
    invariant chosen.count(is_chosen => is_chosen) == round

    var best = chosen.find(false) else panic("there are at least `wanted` values")
    for at, value in values {
      invariant 0 <= best < values.size and not chosen[best]
      invariant every j in 0..at {
        chosen[j] or values[best] > values[j] or (values[best] == values[j] and best <= j)
      }

      invariant every j in at..values.size { chosen[j] or best <= j }

      if not chosen[at] and value > values[best] { best = at }
    }

    chosen[best] = true
  }

  chosen
}

// The yearly pension that a whole career at this value would earn.
fn OldFormula.accrual(self, value: Kroner, base_amount: BaseAmount) -> Accrual {
  claim result == @accrues(value, base_amount)

  bend = in_kroner(@bend, base_amount)
  lower = part_between(value, in_kroner(@floor, base_amount), bend)
  upper = part_between(value, bend, in_kroner(@ceiling, base_amount))
  divide(lower * @rate.units + upper * @upper_rate.units, one)
}

fn part_between(value: Kroner, low: Kroner, high: Kroner) -> Kroner {
  max(min(value, high) - low, 0)
}

pub fn OldFormula.calculate(self, values: [Kroner], base_amount: BaseAmount) -> BestYears {
  require values.size <= max_years
  claim never panics
  claim result.monthly <= result.accruals.sum() <= max_years * max_accrual
  claim are_highest(values, result.is_best)
  claim result.years_above_floor == values.count(value => value > scaled(base_amount, @floor))
  claim result.is_best.count(is_best => is_best) == min(@best_years, result.years_above_floor)
  claim result.accruals.size == values.size
  claim every i in 0..values.size {
    result.accruals[i] == if result.is_best[i] { @accrues(values[i], base_amount) } else { 0 }
  }

  claim result.monthly == @pays(result.accruals.sum(), result.years_above_floor)

  floor = in_kroner(@floor, base_amount)
  years_above_floor = values.count(value => value > floor)
  years_used = min(@best_years, years_above_floor)
  is_best = mark_highest(values, years_used)
  accruals: List<Accrual> =
    List.filled_by(values.size, i => if is_best[i] { @accrual(values[i], base_amount) } else { 0 })

  // The average accrual, cut in proportion for a short career.
  monthly = if years_used == 0 {
    0
  } else {
    divide(accruals.sum() * min(years_above_floor, @full_years), years_used * @full_years * 12)
  }

  BestYears { is_best, accruals, years_above_floor, monthly }
}
