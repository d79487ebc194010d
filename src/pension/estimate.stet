// The library's entry point: puts the formulas together into a monthly pension that explains
// itself.
part estimate_types, specs/estimate, specs/two_records

import json { Json }
import time { Year }
import ./all_years { Divisor }
import ./best_years { OldFormula, are_highest }
import ./problem { Problem }
import ./record { Record }
import ./residence { MonthCount, ResidenceRules, ordinal }
import ./scheme { Factor, Scheme }
import ./units { Accrual, BaseAmount, Kroner, Rate, divide, in_kroner, nearest, scaled, times }
import ./valuation { Valuation, ValuedYear }
import ./warnings { warnings_for }

// Fails with a Problem if a figure that it needs is missing or given twice.
pub fn estimate_pension(scheme: Scheme, record: Record) -> Estimate {
  claim never panics

  // An estimate is refused exactly when something is wrong, and the reason that's given is true.
  claim if fails problem { scheme.has_problem(record, problem) }
  claim if succeeds {
    every problem: Problem { not scheme.has_problem(record, problem) }
  }

  // The components add up to the pension.
  claim if succeeds {
    ComponentKind.all.sum(kind => result.components.amount_of(kind)) == result.monthly
  }

  // The pension is at least the minimum that the residence in the listed years has earned, in
  // kroner of the valuation year.
  claim if succeeds {
    scheme.meets_minimum(result.monthly, result.working.resident_months)
  }

  claim if succeeds {
    result.working.resident_months == result.years.sum(line => line.resident_months)
  }

  claim if succeeds {
    every line in result.years {
      line.resident_months == scheme.residence.counted_in(record, line.valued.year)
    }
  }

  // A top-up is never a krone more than the minimum calls for.
  claim if succeeds and result.components.top_up > 0 {
    unrounded = result.monthly - result.components.rounding
    not scheme.meets_minimum(unrounded - 1, result.working.resident_months)
  }

  // The pension is a multiple of `round_to`, and isn't rounded if there's none.
  claim if succeeds and scheme.round_to is some(step) { result.monthly % step == 0 }
  claim if succeeds and scheme.round_to is none { result.components.rounding == 0 }

  // Rounding takes less than half a step, and adds less than a whole one. It adds more than half
  // only if a step less would be below the minimum.
  claim if succeeds and scheme.round_to is some(step) {
    -step < 2 * result.components.rounding < 2 * step
  }

  claim if succeeds and scheme.round_to is some(step) and 2 * result.components.rounding > step {
    not scheme.meets_minimum(result.monthly - step, result.working.resident_months)
  }

  // Each year from the birth to the retirement is listed once, and no care credit has lowered it.
  claim if succeeds { result.years.size > record.retires.year - record.born.year }
  claim if succeeds {
    every age, line in result.years { line.valued.year == record.born.year + age }
  }

  claim if succeeds {
    every line in result.years { line.valued.is_valued_fairly() }
  }

  // The years show all of the record's earnings and care, at what the tables say they're worth.
  claim if succeeds { record.ends_before(record.born.year + result.years.size) }
  claim if succeeds {
    result.working.base_amount == scheme.valuation.g(scheme.valuation.year)
  }

  claim if succeeds {
    every line in result.years { scheme.valuation.agrees_with(record, line.valued) }
  }

  // The best years are the highest, and as many as the scheme takes of those above its floor.
  claim if succeeds {
    are_highest(result.years.map(line => line.valued.value), result.years.map(line => line.is_best))
  }

  claim if succeeds {
    result.years.count(line => line.is_best)
      == min(scheme.old_formula.best_years, result.working.qualifying_years)
  }

  claim if succeeds {
    floor = scaled(result.working.base_amount, scheme.old_formula.floor)
    result.working.qualifying_years == result.years.count(line => line.valued.value > floor)
  }

  claim if succeeds {
    every line in result.years { line.is_best or line.best_years.monthly == 0 }
  }

  // The years' contributions add up to their components.
  claim if succeeds {
    result.years.sum(line => line.best_years.monthly) == result.components.best_years
  }

  claim if succeeds {
    result.years.sum(line => line.all_years.monthly) == result.components.all_years
  }

  // Each year's share of a component is in proportion to what it accrued.
  claim if succeeds {
    accrued = result.years.sum(line => line.best_years.accrual)
    every line in result.years {
      line.best_years.is_fair_part(result.components.best_years, accrued)
    }
  }

  claim if succeeds {
    every line in result.years {
      line.all_years.is_fair_part(result.components.all_years, result.working.balance)
    }
  }

  // Every amount is the one that the scheme calls for.
  claim if succeeds { result.follows_old_formula(scheme) }
  claim if succeeds { result.follows_new_formula(scheme) }
  claim if succeeds { result.working.follows_residence(scheme) }
  claim if succeeds { result.follows_blend(scheme, record) }
  claim if succeeds { result.follows_age_and_minimum(scheme, record) }

  cohort = scheme.cohort(record.born.year)
  age_in_months = record.born.months_until(record.retires)
  age_factor = scheme.age_factor(age_in_months)
  base_amount = scheme.valuation.base_amount_in(scheme.valuation.year)
  full_minimum = scheme.revalued_minimum()
  life = scheme.valuation.value_life(record)

  // Nothing below can refuse, and the search is shorter here than at the end.
  prove every problem: Problem { not scheme.has_problem(record, problem) }

  values = life.map(each => each.value)
  best = scheme.old_formula.calculate(values, base_amount)
  all = scheme.new_formula.calculate(values, base_amount, cohort.divisor)

  months = life.map(each => scheme.residence.months_in(record, each.year))
  resident_months = months.sum()
  credited_months = scheme.residence.credited(resident_months)
  full_basic = in_kroner(scheme.old_formula.basic_pension, base_amount)
  basic_monthly = divide(full_basic * credited_months, scheme.residence.full_months() * 12)

  old_share = 1 - cohort.new_share
  basic_part = times(basic_monthly, old_share)
  best_part = times(best.monthly, old_share)
  all_part = times(all.monthly, cohort.new_share)
  blended = basic_part + best_part + all_part

  // The top-up follows the age factor, so retiring early can't take a pension below the minimum.
  adjusted = times(blended, age_factor)
  minimum = scheme.residence.minimum(resident_months, full_minimum)
  unrounded = max(adjusted, minimum)
  monthly = scheme.round_pension(unrounded, minimum)

  from_best = share_out(best_part, best.accruals)
  from_all = share_out(all_part, all.accruals)
  years = List.filled_by(life.size, i => YearLine {
    valued: life[i],
    resident_months: months[i],
    is_best: best.is_best[i],
    best_years: from_best[i],
    all_years: from_all[i],
  })

  // This step spares the count of the years above the floor a long search.
  prove years.map(line => line.valued.value) == values

  // These do the same for the years' totals.
  prove years.sum(line => line.best_years.accrual) == best.accruals.sum()
  prove years.sum(line => line.all_years.accrual) == all.accruals.sum()
  prove years.sum(line => line.best_years.monthly) == best_part
  prove years.sum(line => line.all_years.monthly) == all_part

  Estimate {
    monthly,
    warnings: warnings_for(record, scheme.valuation.earning_ages),
    components: Components {
      basic_pension: basic_part,
      best_years: best_part,
      all_years: all_part,
      age_adjustment: adjusted - blended,
      top_up: unrounded - adjusted,
      rounding: monthly - unrounded,
    },
    working: Working {
      base_amount,
      resident_months,
      credited_months,
      basic_monthly,
      qualifying_years: best.qualifying_years,
      best_years_monthly: best.monthly,
      balance: all.balance,
      divisor: cohort.divisor,
      all_years_monthly: all.monthly,
      new_share: cohort.new_share,
      blended,
      age_in_months,
      age_factor,
      adjusted,
      minimum,
    },
    years,
  }
}

type WholeKroner = Decimal(0)

// Divides an amount among the years in proportion to their accruals, without losing a krone.
fn share_out(amount: Kroner, accruals: [Accrual]) -> List<Contribution> {
  require amount == 0 or accruals.sum() > 0
  claim result.size == accruals.size
  claim result.sum(each => each.monthly) == amount
  claim every i, each in result {
    each.accrual == accruals[i] and (each.accrual > 0 or each.monthly == 0)
  }

  claim every each in result { each.is_fair_part(amount, accruals.sum()) }

  if amount == 0 {
    return accruals.map(accrual => Contribution { accrual, monthly: 0 })
  }

  shares =
    WholeKroner.units(amount).split_by_weights(accruals) else panic("some accrual is positive")
  List.filled_by(accruals.size, i => Contribution {
    accrual: accruals[i],
    monthly: shares[i].units,
  })
}
