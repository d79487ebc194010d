// The library's entry point: puts the formulas together into a monthly pension that explains
// itself.
part estimate_types, specs/estimate, specs/two_records

import json { Json }
import time { Year }
import ./all_years { Divisor }
import ./best_years { OldFormula, are_highest }
import ./problem { Problem }
import ./record { Record }
import ./residence { MonthCount, ResidenceRules }
import ./scheme { Factor, Scheme }
import ./units {
  Accrual, BaseAmount, Kroner, Rate, divide, in_kroner, nearest, ordinal, scaled, times,
}
import ./valuation { Valuation, ValuedYear }
import ./warnings { warnings_for }

// Fails with a Problem if a figure that it needs is missing or given twice. specs/estimate.stet
// spells out the claims.
pub fn estimate_pension(scheme: Scheme, record: Record) -> Estimate {
  claim never panics

  // An estimate is refused exactly when something is wrong, and the reason that's given is true.
  claim if fails problem { scheme.has_problem(record, problem) }
  claim if succeeds {
    every problem: Problem { not scheme.has_problem(record, problem) }
  }

  // It keeps the rules that a person relies on.
  claim if succeeds { result.components_add_up() }
  claim if succeeds { result.pays_the_minimum(scheme) }
  claim if succeeds { result.is_rounded_fairly(scheme) }
  claim if succeeds { result.lists_each_year(scheme, record) }
  claim if succeeds { result.counts_residence(scheme, record) }
  claim if succeeds { result.picks_best_years(scheme) }
  claim if succeeds { result.shares_out_fairly() }

  // Every amount is the one that the scheme calls for.
  claim if succeeds { result.follows_old_formula(scheme) }
  claim if succeeds { result.follows_new_formula(scheme) }
  claim if succeeds { result.working.follows_residence(scheme) }
  claim if succeeds { result.follows_blend(scheme, record) }
  claim if succeeds { result.follows_age_and_minimum(scheme, record) }

  // If several things are wrong, the order of these lookups decides which one is reported.
  cohort = scheme.cohort(record.born.year)
  age_in_months = record.born.months_until(record.retires)
  age_factor = scheme.age_factor(age_in_months)
  base_amount = scheme.valuation.base_amount_in(scheme.valuation.year)
  full_minimum = scheme.revalued_minimum()
  life = scheme.valuation.value_life(record)

  // Nothing below can refuse, and the search is shorter here than at the end.
  prove every problem: Problem { not scheme.has_problem(record, problem) }

  values = life.map(each => each.value)
  best = scheme.old_formula.calculate(values, base_amount)
  all = scheme.new_formula.calculate(values, base_amount, cohort.divisor)

  months = life.map(each => scheme.residence.months_in(record, each.year))
  resident_months = months.sum()
  credited_months = scheme.residence.credited_months(resident_months)
  full_basic = in_kroner(scheme.old_formula.basic_pension, base_amount)
  basic_monthly = divide(full_basic * credited_months, scheme.residence.full_months() * 12)

  old_share = 1 - cohort.new_share
  basic_part = times(basic_monthly, old_share)
  best_part = times(best.monthly, old_share)
  all_part = times(all.monthly, cohort.new_share)
  blended = basic_part + best_part + all_part

  // The top-up follows the age factor, so retiring early can't take a pension below the minimum.
  adjusted = times(blended, age_factor)
  minimum = scheme.residence.minimum(resident_months, full_minimum)
  unrounded = max(adjusted, minimum)
  monthly = scheme.round_pension(unrounded, minimum)

  from_best = share_out(best_part, best.accruals)
  from_all = share_out(all_part, all.accruals)
  years = List.filled_by(life.size, i => YearLine {
    valued: life[i],
    resident_months: months[i],
    is_best: best.is_best[i],
    best_years: from_best[i],
    all_years: from_all[i],
  })

  // This step spares the count of the years above the floor a long search.
  prove years.map(line => line.valued.value) == values

  // These do the same for the years' totals.
  prove years.sum(line => line.best_years.accrual) == best.accruals.sum()
  prove years.sum(line => line.all_years.accrual) == all.accruals.sum()
  prove years.sum(line => line.best_years.monthly) == best_part
  prove years.sum(line => line.all_years.monthly) == all_part

  Estimate {
    monthly,
    warnings: warnings_for(record, scheme.valuation.earning_ages),
    components: Components {
      basic_pension: basic_part,
      best_years: best_part,
      all_years: all_part,
      age_adjustment: adjusted - blended,
      top_up: unrounded - adjusted,
      rounding: monthly - unrounded,
    },
    working: Working {
      base_amount,
      resident_months,
      credited_months,
      basic_monthly,
      years_above_floor: best.years_above_floor,
      best_years_monthly: best.monthly,
      balance: all.balance,
      divisor: cohort.divisor,
      all_years_monthly: all.monthly,
      new_share: cohort.new_share,
      blended,
      age_in_months,
      age_factor,
      adjusted,
      minimum,
    },
    years,
  }
}

type WholeKroner = Decimal(0)

// Divides an amount among the years in proportion to their accruals, without losing a krone.
fn share_out(amount: Kroner, accruals: [Accrual]) -> List<Contribution> {
  require amount == 0 or accruals.sum() > 0
  claim result.size == accruals.size
  claim result.sum(each => each.monthly) == amount
  claim every i, each in result {
    each.accrual == accruals[i] and (each.accrual > 0 or each.monthly == 0)
  }

  claim every each in result { each.is_fair_part(amount, accruals.sum()) }

  if amount == 0 {
    return accruals.map(accrual => Contribution { accrual, monthly: 0 })
  }

  shares =
    WholeKroner.units(amount).split_by_weights(accruals) else panic("some accrual is positive")
  List.filled_by(accruals.size, i => Contribution {
    accrual: accruals[i],
    monthly: shares[i].units,
  })
}
