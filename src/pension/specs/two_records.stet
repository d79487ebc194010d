// Three rules that compare the estimates of two records, and then their lemmas.
part of estimate

// Adding care, earnings, expected earnings or residence to a record never lowers the pension, or
// any year's value.
pub proof fn more_never_lowers_the_pension(scheme: Scheme, less: Record, more: Record) {
  require more.includes(less)
  claim if estimate_pension(scheme, less) returns before {
    if estimate_pension(scheme, more) returns after {
      after.monthly >= before.monthly and every age, line in before.years {
        line.valued.value <= (after.years.get(age)?.valued.value else 0)
      }
    }
  }

  estimate_grows(scheme, less, more)
}

// Two records that differ only in earnings and care from before the scheme began get the same
// pension.
pub proof fn early_years_never_change_the_pension(scheme: Scheme, one: Record, other: Record) {
  require one.born == other.born, one.retires == other.retires, one.residence == other.residence
  require every year: Year {
    if scheme.valuation.had_begun(year) {
      one.earned(year) == other.earned(year)
        and one.expects(year) == other.expects(year)
        and one.spec_gave_care(:child, year) == other.spec_gave_care(:child, year)
        and one.spec_gave_care(:adult, year) == other.spec_gave_care(:adult, year)
    }
  }

  claim if estimate_pension(scheme, one) returns first {
    if estimate_pension(scheme, other) returns second { first.monthly == second.monthly }
  }

  estimate_grows(scheme, one, other)
  estimate_grows(scheme, other, one)
}

// Two records get the same pension if each year's earnings come to the same revalued amount, no
// matter which years are recorded and which are expected.
pub proof fn expected_earnings_pay_as_recorded(scheme: Scheme, one: Record, other: Record) {
  require other == Record { ..one, earnings: other.earnings, expected: other.expected }
  require every year: Year {
    scheme.valuation.due_for_earnings(one, year) == scheme.valuation.due_for_earnings(other, year)
  }

  claim if estimate_pension(scheme, one) returns first {
    if estimate_pension(scheme, other) returns second { first.monthly == second.monthly }
  }

  estimate_grows(scheme, one, other)
  estimate_grows(scheme, other, one)
}

// All three rules follow from this one. The last two use it in both directions, since a pension
// that's no lower either way is the same. The years are compared one by one, and then each step of
// the calculation is shown to keep the order of what it's given.
proof fn estimate_grows(scheme: Scheme, less: Record, more: Record) {
  require scheme.valuation.includes_since_start(more, less)
  claim if estimate_pension(scheme, less) returns before {
    if estimate_pension(scheme, more) returns after {
      after.monthly >= before.monthly and every age, line in before.years {
        line.valued.value <= (after.years.get(age)?.valued.value else 0)
      }
    }
  }

  if estimate_pension(scheme, less) returns before {
    if estimate_pension(scheme, more) returns after {
      years_grow(scheme, less, more, before, after)
      old_formula_grows(scheme, before, after)
      new_formula_grows(scheme, before, after)
      total_grows(before.years, after.years, line => line.resident_months)
      residence_pays_more(scheme, before.working, after.working)
      pension_grows(scheme, less, more, before, after)
    }
  }
}

// Either list may be the longer, since each goes on to its record's last entry.
spec fn is_no_worse(before: [YearLine], after: [YearLine]) -> Bool {
  every age, line in before {
    if age < after.size {
      line.valued.value <= after[age].valued.value
        and line.resident_months <= after[age].resident_months
    } else {
      line.valued.value == 0 and line.resident_months == 0
    }
  }
}

proof fn nearest_grows(a: Int, b: Int, divisor: Int) {
  require 0 <= a <= b
  claim 0 <= nearest(a, divisor) <= nearest(b, divisor)
}

proof fn part_grows(a: Int, b: Int, factor: Int, divisor: Int) {
  require 0 <= a <= b, factor >= 0
  claim 0 <= nearest(a * factor, divisor) <= nearest(b * factor, divisor)
}

proof fn total_grows(before: [YearLine], after: [YearLine], figure: fn(YearLine) -> Int) {
  require every line in after { figure(line) >= 0 }
  require every age, line in before {
    figure(line) <= if age < after.size { figure(after[age]) } else { 0 }
  }

  claim before.sum(figure) <= after.sum(figure)

  if before.size > 0 and after.size > 0 { total_grows(before[1..], after[1..], figure) }
}

proof fn months_grow(rules: ResidenceRules, less: Record, more: Record, year: Int) {
  require more.born == less.born, more.retires == less.retires
  require every stay in less.residence { more.residence.has(stay) }
  claim rules.spec_months_in(less, year) <= rules.spec_months_in(more, year)
  claim if year > less.retires.year { rules.spec_months_in(less, year) == 0 }
}

proof fn years_grow(scheme: Scheme, less: Record, more: Record, before: Estimate, after: Estimate) {
  require scheme.valuation.includes_since_start(more, less)
  require before.lists_each_year(scheme, less), after.lists_each_year(scheme, more)
  require before.counts_residence(scheme, less), after.counts_residence(scheme, more)
  claim is_no_worse(before.years, after.years) by {
    prove every age, line in before.years {
      if age < after.years.size {
        line.valued.value <= after.years[age].valued.value
          and line.resident_months <= after.years[age].resident_months
      } else {
        line.valued.value == 0 and line.resident_months == 0
      }
    } by {
      months_grow(scheme.residence, less, more, line.valued.year)
    }
  }
}

proof fn old_accrual_grows(formula: OldFormula, a: Int, b: Int, g: BaseAmount) {
  require a <= b
  claim 0 <= formula.accrues(a, g) <= formula.accrues(b, g)
  claim formula.accrues(0, g) == 0
}

// The highest value that isn't among the best years.
spec fn best_left_out(years: [YearLine]) -> Int {
  claim every line in years { line.is_best or line.valued.value <= result }
  claim result == 0 or any line in years { not line.is_best and line.valued.value == result }

  last = years.last() else return 0
  max(best_left_out(years[..years.size - 1]), if last.is_best { 0 } else { last.valued.value })
}

spec fn surplus(line: YearLine, bar: Int) -> Int {
  line.best_years.accrual - if line.is_best { bar } else { 0 }
}

proof fn total_surplus(years: [YearLine], bar: Int) {
  claim years.sum(line => surplus(line, bar))
    == years.sum(line => line.best_years.accrual) - bar * years.count(line => line.is_best)

  if years.size > 0 { total_surplus(years[1..], bar) }
}

// Other years may be the best afterward. So take as a bar what the best year that's then left out
// would accrue. No year's surplus over that bar has fallen, and no fewer years are paid the bar.
proof fn best_total_grows(scheme: Scheme, before: Estimate, after: Estimate) {
  require is_no_worse(before.years, after.years)
  require before.working.base_amount == after.working.base_amount
  require before.follows_old_formula(scheme), after.follows_old_formula(scheme)
  require are_highest(
    after.years.map(line => line.valued.value),
    after.years.map(line => line.is_best),
  )
  require before.years.count(line => line.is_best) <= after.years.count(line => line.is_best)
  claim before.years.sum(line => line.best_years.accrual)
    <= after.years.sum(line => line.best_years.accrual)

  formula = scheme.old_formula
  g = after.working.base_amount
  left_out = best_left_out(after.years)
  bar = formula.accrues(left_out, g)
  old_accrual_grows(formula, left_out, left_out, g)

  // This is where it matters that the best years are the highest.
  prove every line in after.years {
    if line.is_best { left_out <= line.valued.value }
  }

  prove every line in after.years {
    surplus(line, bar) >= 0 and surplus(line, bar) >= formula.accrues(line.valued.value, g) - bar
  } by {
    old_accrual_grows(
      formula,
      min(left_out, line.valued.value),
      max(left_out, line.valued.value),
      g,
    )
  }

  prove every age, line in before.years {
    surplus(line, bar) <= if age < after.years.size { surplus(after.years[age], bar) } else { 0 }
  } by {
    if age < after.years.size {
      old_accrual_grows(formula, line.valued.value, after.years[age].valued.value, g)
    }
  }

  total_grows(before.years, after.years, line => surplus(line, bar))
  total_surplus(before.years, bar)
  total_surplus(after.years, bar)
}

proof fn nearest_cancels(amount: Int, divisor: Int, by_both: Int) {
  require amount >= 0, divisor >= 1, by_both >= 1
  claim nearest(amount * by_both, divisor * by_both) == nearest(amount, divisor)
}

// A further low year lowers the average, but lengthens the career by as much. So the divisor can be
// the same for any number of years. This is where `best_years <= full_years` is needed.
proof fn pays_by_one_divisor(formula: OldFormula, accrued: Int, qualifying: Int) {
  require accrued >= 0, qualifying >= 1
  claim formula.pays(accrued, qualifying) == nearest(
    accrued * max(formula.best_years, min(qualifying, formula.full_years)),
    formula.best_years * formula.full_years * 12,
  )

  if qualifying < formula.best_years {
    nearest_cancels(accrued, formula.full_years * 12, qualifying)
    nearest_cancels(accrued, formula.full_years * 12, formula.best_years)
  }
}

proof fn pay_grows(formula: OldFormula, a: Int, b: Int, fewer: Int, more: Int) {
  require 0 <= a <= b, 0 <= fewer <= more
  claim formula.pays(a, fewer) <= formula.pays(b, more)

  if fewer > 0 {
    pays_by_one_divisor(formula, a, fewer)

    // With one divisor for both, only the dividends have to be compared.
    pays_by_one_divisor(formula, b, more)
    shorter = max(formula.best_years, min(fewer, formula.full_years))
    longer = max(formula.best_years, min(more, formula.full_years))
    nearest_grows(a * shorter, b * longer, formula.best_years * formula.full_years * 12)
  }
}

proof fn old_formula_grows(scheme: Scheme, before: Estimate, after: Estimate) {
  require is_no_worse(before.years, after.years)
  require before.working.base_amount == after.working.base_amount
  require before.follows_old_formula(scheme), after.follows_old_formula(scheme)
  require before.picks_best_years(scheme), after.picks_best_years(scheme)
  claim before.working.best_years_monthly <= after.working.best_years_monthly

  floor = scaled(after.working.base_amount, scheme.old_formula.floor)
  total_grows(before.years, after.years, line => Int(line.valued.value > floor))
  prove before.working.years_above_floor <= after.working.years_above_floor
  best_total_grows(scheme, before, after)
  pay_grows(
    scheme.old_formula,
    before.years.sum(line => line.best_years.accrual),
    after.years.sum(line => line.best_years.accrual),
    before.working.years_above_floor,
    after.working.years_above_floor,
  )
}

proof fn new_formula_grows(scheme: Scheme, before: Estimate, after: Estimate) {
  require is_no_worse(before.years, after.years)
  require before.working.base_amount == after.working.base_amount
  require before.working.divisor == after.working.divisor
  require before.follows_new_formula(scheme), after.follows_new_formula(scheme)
  claim before.working.all_years_monthly <= after.working.all_years_monthly

  total_grows(before.years, after.years, line => line.all_years.accrual)
  part_grows(
    before.working.balance,
    after.working.balance,
    10_000,
    12 * after.working.divisor.units,
  )
}

proof fn residence_pays_more(scheme: Scheme, before: Working, after: Working) {
  require before.resident_months <= after.resident_months, before.base_amount == after.base_amount
  require before.follows_residence(scheme), after.follows_residence(scheme)
  claim before.basic_monthly <= after.basic_monthly and before.minimum <= after.minimum
}

proof fn pension_grows(
  scheme: Scheme,
  less: Record,
  more: Record,
  before: Estimate,
  after: Estimate,
) {
  require more.born == less.born, more.retires == less.retires
  require before.follows_blend(scheme, less), after.follows_blend(scheme, more)
  require before.follows_age_and_minimum(scheme, less), after.follows_age_and_minimum(scheme, more)
  require before.working.basic_monthly <= after.working.basic_monthly
  require before.working.best_years_monthly <= after.working.best_years_monthly
  require before.working.all_years_monthly <= after.working.all_years_monthly
  require before.working.minimum <= after.working.minimum
  claim before.monthly <= after.monthly

  new_units = after.working.new_share.units
  part_grows(before.working.basic_monthly, after.working.basic_monthly, 10_000 - new_units, 10_000)
  part_grows(
    before.working.best_years_monthly,
    after.working.best_years_monthly,
    10_000 - new_units,
    10_000,
  )
  part_grows(before.working.all_years_monthly, after.working.all_years_monthly, new_units, 10_000)
  part_grows(before.working.blended, after.working.blended, after.working.age_factor.units, 10_000)
}
