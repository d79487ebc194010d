// Gives each year of a life its value, in the kroner of one valuation year.
part specs/valuation

import time { Year }
import ./problem { Problem, required_row }
import ./record { CareKind, Record }
import ./units {
  Ages, BaseAmount, Income, Kroner, Multiple, divide, in_kroner, max_years, nearest, scaled,
}

pub data BaseAmountRow { year: Year, amount: BaseAmount }

// A year of care from `from` to `to` is worth at least `level`. Without a `to`, it still applies.
pub data CareCredit { kind: CareKind, from: Year, to: Year = 9999, level: Multiple }
  where from <= to, "`from` is after `to`"

// Earnings and care before `first_year` have no value, so the tables needn't cover those years.
pub data Valuation {
  year: Year,
  first_year: Year? = none,
  base_amounts: List<BaseAmountRow>,
  earning_ages: Ages,
  care_credits: List<CareCredit>,
}

// Whether a year counts toward the two formulas, and if not, why.
pub type Standing = counted | too_young | too_old | retired | before_scheme

// `expected` is the expected earnings that were used, so it's 0 in a year that doesn't count.
pub data ValuedYear {
  year: Year,
  standing: Standing,
  earnings: Income,
  expected: Income = 0,
  gave_care: Bool = false,
  revalued: Kroner = 0,
  care_credit: Kroner = 0,
  value: Kroner = 0,
}

pub fn Valuation.base_amount_in(self, year: Year) -> BaseAmount {
  claim if succeeds { result == @g(year) and @g_rows(year) == 1 }
  claim if fails problem { problem.is_about(:base_amount(year), @g_rows(year)) }

  required_row(@base_amounts, :base_amount(year), row => row.year == year).amount
}

fn Valuation.standing(self, record: Record, year: Year) -> Standing {
  age = year - record.born.year
  if year >= record.retires.year { return :retired }
  if age < @earning_ages.from { return :too_young }
  if age > @earning_ages.to { return :too_old }
  if @first_year is some(first) and year < first { return :before_scheme }
  :counted
}

// Turns kroner of `year` into kroner of the valuation year. It needs G for both, even to revalue 0.
pub fn Valuation.revalue(self, amount: Income, year: Year) -> Kroner {
  divide(amount * @base_amount_in(@year), @base_amount_in(year))
}

// Credits don't stack: a year with both kinds of care gets the higher one.
fn Valuation.care_credit(self, record: Record, year: Year) -> Kroner {
  var highest: Kroner = 0
  for kind in CareKind.all {
    if not record.gave_care(kind, year) { continue }
    highest = max(highest, in_kroner(@credit_for(kind, year).level, @base_amount_in(@year)))
  }

  highest
}

fn Valuation.credit_for(self, kind: CareKind, year: Year) -> CareCredit {
  required_row(
    @care_credits,
    :care_credit(kind, year),
    row => row.kind == kind and row.from <= year <= row.to,
  )
}

fn Valuation.value_year(self, record: Record, year: Year) -> ValuedYear {
  claim if succeeds { result.year == year and result.is_valued_fairly() }
  claim if succeeds { @agrees_with(record, result) and @has_rows_for(record, year) }
  claim if fails problem { @has_problem(record, problem) }

  standing = @standing(record, year)
  source = record.source_for(year, is_counted: standing is :counted)
  earnings = source.recorded_amount()
  gave_care = CareKind.all.any(kind => record.gave_care(kind, year))
  if standing is not :counted { return ValuedYear { year, standing, earnings, gave_care } }

  // Only recorded earnings above 0 need G, so the table needn't cover a whole life.
  revalued = match source {
    :nothing | :recorded(0) => 0
    :recorded(amount) => @revalue(amount, year)
    :expected(amount) => amount
  }

  care_credit = @care_credit(record, year)
  ValuedYear {
    year,
    standing,
    earnings,
    expected: source.expected_amount(),
    gave_care,
    revalued,
    care_credit,
    value: max(revalued, care_credit),
  }
}

// Values every year from the birth to the record's last.
pub fn Valuation.value_life(self, record: Record) -> List<ValuedYear> {
  claim if succeeds {
    record.retires.year - record.born.year < result.size <= max_years
  }

  // Each calendar year comes once, so no formula can count one twice.
  claim if succeeds {
    every age, each in result { each.year == record.born.year + age }
  }

  claim if succeeds {
    every each in result { each.is_valued_fairly() }
  }

  claim if succeeds {
    every each in result { @agrees_with(record, each) }
  }

  // No earnings or care are left off the end.
  claim if succeeds { record.ends_before(record.born.year + result.size) }

  claim if fails problem { @has_problem(record, problem) }

  // G in the valuation year isn't looked up for a life with no earnings or care.
  claim if succeeds and @g_rows(@year) == 1 {
    every problem: Problem { not @has_problem(record, problem) }
  }

  record.check_dates()
  var years = List<ValuedYear>()
  for year in record.born.year..record.last_year() + 1 { years.push(@value_year(record, year)) }
  years
}
