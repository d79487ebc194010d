// The library's entry point: puts the formulas together into a monthly pension that explains
// itself.
import ./all_years { Divisor }
import ./record { Record }
import ./scheme { Factor, Scheme }
import ./units { BaseAmount, Kroner, Rate, divide, in_kroner, times }

pub type ComponentKind = basic_pension | best_years | all_years | age_adjustment | top_up

// Kroner a month. Only the age adjustment can be negative.
pub data Components {
  basic_pension: Kroner,
  best_years: Kroner,
  all_years: Kroner,
  age_adjustment: Int,
  top_up: Kroner,
}

pub fn Components.amount_of(self, kind: ComponentKind) -> Int {
  match kind {
    :basic_pension => @basic_pension
    :best_years => @best_years
    :all_years => @all_years
    :age_adjustment => @age_adjustment
    :top_up => @top_up
  }
}

// The figures between the years and the components. The three monthly amounts are what the formulas
// give in full, before they're blended.
pub data Working {
  base_amount: BaseAmount,
  resident_months: Size,
  credited_months: Size,
  basic_monthly: Kroner,
  qualifying_years: Size,
  best_years_monthly: Kroner,
  balance: Kroner,
  divisor: Divisor,
  all_years_monthly: Kroner,
  new_share: Rate,
  blended: Kroner,
  age_in_months: Size,
  age_factor: Factor,
  adjusted: Kroner,
  minimum: Kroner,
}

pub data Estimate { monthly: Kroner, components: Components, working: Working }

// Fails with a Problem if a figure that it needs is missing or given twice.
pub fn estimate_pension(scheme: Scheme, record: Record) -> Estimate {
  claim if succeeds {
    ComponentKind.all.sum(kind => result.components.amount_of(kind)) == result.monthly
  }

  claim if succeeds {
    scheme.residence.is_met_by(result.monthly, result.working.resident_months)
  }

  // A top-up is never a krone more than the minimum calls for.
  claim if succeeds and result.components.top_up > 0 {
    not scheme.residence.is_met_by(result.monthly - 1, result.working.resident_months)
  }

  cohort = scheme.cohort(record.born.year)
  age_in_months = record.born.months_until(record.retires)
  age_factor = scheme.age_factor(age_in_months)
  base_amount = scheme.valuation.base_amount_in(scheme.valuation.year)

  life = scheme.valuation.value_life(record)
  values = life.map(each => each.value)
  best = scheme.old_formula.calculate(values, base_amount)
  all = scheme.new_formula.calculate(values, base_amount, cohort.divisor)

  months = life.map(each => scheme.residence.months_in(record, each.year))
  resident_months = months.sum()
  credited_months = scheme.residence.credited(resident_months)
  full_basic = in_kroner(scheme.old_formula.basic_pension, base_amount)
  basic_monthly = divide(full_basic * credited_months, scheme.residence.full_months() * 12)

  old_share = 1 - cohort.new_share
  basic_part = times(basic_monthly, old_share)
  best_part = times(best.monthly, old_share)
  all_part = times(all.monthly, cohort.new_share)
  blended = basic_part + best_part + all_part

  // The top-up comes last, so that retiring early can't take a pension below the minimum.
  adjusted = times(blended, age_factor)
  minimum = scheme.residence.minimum(resident_months)
  monthly = max(adjusted, minimum)

  Estimate {
    monthly,
    components: Components {
      basic_pension: basic_part,
      best_years: best_part,
      all_years: all_part,
      age_adjustment: adjusted - blended,
      top_up: monthly - adjusted,
    },
    working: Working {
      base_amount,
      resident_months,
      credited_months,
      basic_monthly,
      qualifying_years: best.qualifying_years,
      best_years_monthly: best.monthly,
      balance: all.balance,
      divisor: cohort.divisor,
      all_years_monthly: all.monthly,
      new_share: cohort.new_share,
      blended,
      age_in_months,
      age_factor,
      adjusted,
      minimum,
    },
  }
}
