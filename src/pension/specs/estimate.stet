// What the claims on `estimate_pension` say. First come the rules that a person relies on, and then
// what each step of the calculation gives.
part of estimate

pub spec fn Estimate.components_add_up(self) -> Bool {
  ComponentKind.all.sum(kind => @components.amount_of(kind)) == @monthly
}

// The pension is at least the minimum that residence has earned, in kroner of the valuation year. A
// top-up is never a krone more than that calls for.
pub spec fn Estimate.pays_the_minimum(self, scheme: Scheme) -> Bool {
  unrounded = @monthly - @components.rounding
  scheme.meets_minimum(@monthly, @working.resident_months)
    and (@components.top_up == 0
      or not scheme.meets_minimum(unrounded - 1, @working.resident_months))
}

// The pension is a multiple of `round_to`, and isn't rounded if there's none. Rounding takes less
// than half a step, and adds less than a whole one. It adds more than half only if a step less
// would be below the minimum.
pub spec fn Estimate.is_rounded_fairly(self, scheme: Scheme) -> Bool {
  step = scheme.round_to else return @components.rounding == 0
  @monthly % step == 0
    and -step < 2 * @components.rounding < 2 * step
    and (2 * @components.rounding <= step
      or not scheme.meets_minimum(@monthly - step, @working.resident_months))
}

// Each year from the birth to the retirement is listed once, and no care credit has lowered it. The
// years show all of the record's earnings and care, at what the tables say they're worth.
pub spec fn Estimate.lists_each_year(self, scheme: Scheme, record: Record) -> Bool {
  @years.size > record.retires.year - record.born.year
    and record.ends_before(record.born.year + @years.size)
    and @working.base_amount == scheme.valuation.g(scheme.valuation.year)
    and (every age, line in @years { line.valued.year == record.born.year + age })
    and (every line in @years { line.valued.is_valued_fairly() })
    and every line in @years { scheme.valuation.agrees_with(record, line.valued) }
}

// Each year has the months of residence that count in it, and the total is theirs.
pub spec fn Estimate.counts_residence(self, scheme: Scheme, record: Record) -> Bool {
  @working.resident_months == @years.sum(line => line.resident_months) and every line in @years {
    line.resident_months == scheme.residence.spec_months_in(record, line.valued.year)
  }
}

// The best years are the highest, and as many as the scheme takes of those above its floor. The old
// formula pays for no other year.
pub spec fn Estimate.picks_best_years(self, scheme: Scheme) -> Bool {
  floor = scaled(@working.base_amount, scheme.old_formula.floor)
  are_highest(@years.map(line => line.valued.value), @years.map(line => line.is_best))
    and @years.count(line => line.is_best)
      == min(scheme.old_formula.best_years, @working.years_above_floor)
    and @working.years_above_floor == @years.count(line => line.valued.value > floor)
    and every line in @years { line.is_best or line.best_years.monthly == 0 }
}

// The years' contributions add up to their components, and each is in proportion to what its year
// accrued.
pub spec fn Estimate.shares_out_fairly(self) -> Bool {
  accrued = @years.sum(line => line.best_years.accrual)
  @years.sum(line => line.best_years.monthly) == @components.best_years
    and @years.sum(line => line.all_years.monthly) == @components.all_years
    and (every line in @years {
      line.best_years.is_fair_part(@components.best_years, accrued)
    })
    and every line in @years {
      line.all_years.is_fair_part(@components.all_years, @working.balance)
    }
}

// A share is within a krone of its exact part of the amount.
pub spec fn Contribution.is_fair_part(self, amount: Int, accrued: Int) -> Bool {
  if accrued == 0 { return @monthly == 0 }
  -accrued < @monthly * accrued - amount * @accrual < accrued
}

// Only the best years accrue under the old formula, and it pays on their total.
pub spec fn Estimate.follows_old_formula(self, scheme: Scheme) -> Bool {
  formula = scheme.old_formula
  accrued = @years.sum(line => line.best_years.accrual)
  @working.best_years_monthly == formula.pays(accrued, @working.years_above_floor)
    and every line in @years {
      line.best_years.accrual
        == if line.is_best { formula.accrues(line.valued.value, @working.base_amount) } else { 0 }
    }
}

// Every year accrues under the new formula, and it pays the balance over the divisor.
pub spec fn Estimate.follows_new_formula(self, scheme: Scheme) -> Bool {
  @working.balance == @years.sum(line => line.all_years.accrual)
    and @working.all_years_monthly
      == nearest(@working.balance * 10_000, 12 * @working.divisor.units)
    and every line in @years {
      line.all_years.accrual == scheme.new_formula.accrues(line.valued.value, @working.base_amount)
    }
}

// The basic pension and the minimum are in proportion to residence, and the minimum is rounded up.
pub spec fn Working.follows_residence(self, scheme: Scheme) -> Bool {
  rules = scheme.residence
  full_basic = scaled(@base_amount, scheme.old_formula.basic_pension)
  @credited_months == rules.spec_credited_months(@resident_months)
    and @basic_monthly == nearest(full_basic * @credited_months, 12 * rules.full_years * 12)
    and scheme.meets_minimum(@minimum, @resident_months)
    and (@minimum == 0 or not scheme.meets_minimum(@minimum - 1, @resident_months))
}

// The birth cohort's share comes from the new formula, and the rest from the old.
pub spec fn Estimate.follows_blend(self, scheme: Scheme, record: Record) -> Bool {
  cohort = scheme.cohort_of(record.born.year) else return false
  old_units = 10_000 - cohort.new_share.units
  @working.new_share == cohort.new_share
    and @working.divisor == cohort.divisor
    and @components.basic_pension == nearest(@working.basic_monthly * old_units, 10_000)
    and @components.best_years == nearest(@working.best_years_monthly * old_units, 10_000)
    and @components.all_years == scaled(@working.all_years_monthly, cohort.new_share)
    and @working.blended
      == @components.basic_pension + @components.best_years + @components.all_years
}

// The blend gets the age factor, then the top-up, and then any rounding.
pub spec fn Estimate.follows_age_and_minimum(self, scheme: Scheme, record: Record) -> Bool {
  unrounded = max(@working.adjusted, @working.minimum)
  @working.age_in_months == ordinal(record.retires) - ordinal(record.born)
    and @working.age_factor.units == scheme.factor_units(@working.age_in_months)
    and @working.adjusted == scaled(@working.blended, @working.age_factor)
    and @components.age_adjustment == @working.adjusted - @working.blended
    and @components.top_up == unrounded - @working.adjusted
    and @monthly == scheme.due_after_rounding(unrounded, @working.minimum)
}
