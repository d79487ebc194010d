// What the claims on `estimate_pension` say. No code calls these.
part of estimate

pub spec fn Estimate.follows_old_formula(self, scheme: Scheme) -> Bool {
  formula = scheme.old_formula
  accrued = @years.sum(line => line.best_years.accrual)
  @working.best_years_monthly == formula.pays(accrued, @working.qualifying_years)
    and every line in @years {
      line.best_years.accrual
        == if line.is_best { formula.accrues(line.valued.value, @working.base_amount) } else { 0 }
    }
}

pub spec fn Estimate.follows_new_formula(self, scheme: Scheme) -> Bool {
  @working.balance == @years.sum(line => line.all_years.accrual)
    and @working.all_years_monthly
      == nearest(@working.balance * 10_000, 12 * @working.divisor.units)
    and every line in @years {
      line.all_years.accrual == scheme.new_formula.accrues(line.valued.value, @working.base_amount)
    }
}

pub spec fn Working.follows_residence(self, scheme: Scheme) -> Bool {
  rules = scheme.residence
  full_basic = scaled(@base_amount, scheme.old_formula.basic_pension)
  @credited_months == rules.credits(@resident_months)
    and @basic_monthly == nearest(full_basic * @credited_months, 12 * rules.full_years * 12)
    and scheme.meets_minimum(@minimum, @resident_months)
    and (@minimum == 0 or not scheme.meets_minimum(@minimum - 1, @resident_months))
}

pub spec fn Estimate.follows_blend(self, scheme: Scheme, record: Record) -> Bool {
  cohort = scheme.cohort_of(record.born.year) else return false
  old_units = 10_000 - cohort.new_share.units
  @working.new_share == cohort.new_share
    and @working.divisor == cohort.divisor
    and @components.basic_pension == nearest(@working.basic_monthly * old_units, 10_000)
    and @components.best_years == nearest(@working.best_years_monthly * old_units, 10_000)
    and @components.all_years == scaled(@working.all_years_monthly, cohort.new_share)
    and @working.blended
      == @components.basic_pension + @components.best_years + @components.all_years
}

pub spec fn Estimate.follows_age_and_minimum(self, scheme: Scheme, record: Record) -> Bool {
  unrounded = max(@working.adjusted, @working.minimum)
  @working.age_in_months == ordinal(record.retires) - ordinal(record.born)
    and @working.age_factor.units == scheme.factor_units(@working.age_in_months)
    and @working.adjusted == scaled(@working.blended, @working.age_factor)
    and @components.age_adjustment == @working.adjusted - @working.blended
    and @components.top_up == unrounded - @working.adjusted
    and @monthly == scheme.due_after_rounding(unrounded, @working.minimum)
}

// A share is within a krone of its exact part of the amount.
pub spec fn Contribution.is_fair_part(self, amount: Int, accrued: Int) -> Bool {
  if accrued == 0 { return @monthly == 0 }
  -accrued < @monthly * accrued - amount * @accrual < accrued
}
