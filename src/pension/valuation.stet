// Gives each year of a life its value, in the kroner of one valuation year.
import time { Year }
import ./problem { Problem, required_row }
import ./record { CareKind, Record }
import ./units {
  Ages, BaseAmount, Income, Kroner, Multiple, divide, in_kroner, max_years, nearest, scaled,
}

pub data BaseAmountRow { year: Year, amount: BaseAmount }

// A year of care from `from` to `to` is worth at least `level`. Without a `to`, it still applies.
pub data CareCredit { kind: CareKind, from: Year, to: Year = 9999, level: Multiple }
  where from <= to, "`from` is after `to`"

// Earnings and care before `first_year` have no value, so the tables needn't cover those years.
pub data Valuation {
  year: Year,
  first_year: Year? = none,
  base_amounts: List<BaseAmountRow>,
  earning_ages: Ages,
  care_credits: List<CareCredit>,
}

// Whether a year counts toward the two formulas, and if not, why.
pub type Standing = counted | too_young | too_old | retired | before_scheme

// `expected` is the expected earnings that were used, so it's 0 in a year that doesn't count.
pub data ValuedYear {
  year: Year,
  standing: Standing,
  earnings: Income,
  expected: Income = 0,
  gave_care: Bool = false,
  revalued: Kroner = 0,
  care_credit: Kroner = 0,
  value: Kroner = 0,
}

// A credit lifts a year up to its level, and never lowers it.
pub spec fn ValuedYear.is_valued_fairly(self) -> Bool { @value == max(@revalued, @care_credit) }

// G in a year. This is 0 if the table has no row for it, but no estimate is given that needs one.
pub spec fn Valuation.g(self, year: Int) -> Int {
  @base_amounts.first_where(row => row.year == year)?.amount else 0
}

pub spec fn Valuation.had_begun(self, year: Int) -> Bool {
  if @first_year is some(first) { first <= year } else { true }
}

pub spec fn Valuation.counts(self, record: Record, year: Int) -> Bool {
  @earning_ages.from <= year - record.born.year <= @earning_ages.to
    and year < record.retires.year
    and @had_begun(year)
}

// As `Record.includes`, but earnings are compared once they're revalued, whether they're recorded
// or expected. Earnings and care from before the scheme began may be anything.
pub spec fn Valuation.includes_since_start(self, more: Record, less: Record) -> Bool {
  more.born == less.born
    and more.retires == less.retires
    and (every stay in less.residence { more.residence.has(stay) })
    and every year: Year {
      if @had_begun(year) {
        @due_for_earnings(more, year) >= @due_for_earnings(less, year)
          and (more.cared(:child, year) or not less.cared(:child, year))
          and (more.cared(:adult, year) or not less.cared(:adult, year))
      }
    }
}

// No estimate is given if a counted year has both recorded and expected earnings.
pub spec fn Valuation.due_for_earnings(self, record: Record, year: Int) -> Int {
  if not @counts(record, year) { return 0 }
  nearest(record.earned(year) * @g(@year), @g(year)) + record.expects(year)
}

pub spec fn Valuation.due_for_kind(self, record: Record, kind: CareKind, year: Int) -> Int {
  if not (@counts(record, year) and record.cared(kind, year)) { return 0 }
  credit =
    @care_credits.first_where(row => row.kind == kind and row.from <= year <= row.to) else return 0
  scaled(@g(@year), credit.level)
}

pub spec fn Valuation.due_for_care(self, record: Record, year: Int) -> Int {
  max(@due_for_kind(record, :child, year), @due_for_kind(record, :adult, year))
}

// Everything that's shown for a year is what the record and the tables say.
pub spec fn Valuation.agrees_with(self, record: Record, shown: ValuedYear) -> Bool {
  opaque

  year = shown.year
  is_reason_true = match shown.standing {
    :counted => @counts(record, year)
    :too_young => year - record.born.year < @earning_ages.from
    :too_old => year - record.born.year > @earning_ages.to
    :retired => year >= record.retires.year
    :before_scheme => not @had_begun(year)
      and @earning_ages.from <= year - record.born.year <= @earning_ages.to
      and year < record.retires.year
  }

  is_reason_true
    and shown.earnings == record.earned(year)
    and shown.expected == (if @counts(record, year) { record.expects(year) } else { 0 })
    and shown.gave_care == (record.cared(:child, year) or record.cared(:adult, year))
    and shown.revalued == @due_for_earnings(record, year)
    and shown.care_credit == @due_for_care(record, year)
}

// Every reason that there is to refuse to value a record's years. A row of the tables only matters
// if the record needs it.
pub spec fn Valuation.has_problem(self, record: Record, problem: Problem) -> Bool {
  match problem {
    :before_birth(year) => record.is_unborn_in(year)

    // Of these three, a year has only the first that's true of it.
    :repeated(:earnings(year)) => record.earnings_rows(year) > 1
    :expected_twice(year) => record.earnings_rows(year) <= 1 and @periods_applied(record, year) > 1
    :recorded_and_expected(year) =>
      record.earnings_rows(year) == 1 and @periods_applied(record, year) == 1

    :missing(:base_amount(year)) | :repeated(:base_amount(year)) => {
      is_needed = year == @year or (@counts(record, year) and record.earned(year) > 0)
      is_needed and problem.is_about(:base_amount(year), @g_rows(year))
    }

    :missing(:care_credit(kind, year)) | :repeated(:care_credit(kind, year)) => {
      is_needed = @counts(record, year) and record.cared(kind, year)
      is_needed and problem.is_about(:care_credit(kind, year), @credit_rows(kind, year))
    }

    else => false
  }
}

// An expected period only applies in years that count.
pub spec fn Valuation.periods_applied(self, record: Record, year: Int) -> Int {
  if @counts(record, year) { record.expected_periods(year) } else { 0 }
}

pub spec fn Valuation.g_rows(self, year: Int) -> Int {
  @base_amounts.count(row => row.year == year)
}

pub spec fn Valuation.credit_rows(self, kind: CareKind, year: Int) -> Int {
  @care_credits.count(row => row.kind == kind and row.from <= year <= row.to)
}

// No row that this year takes is missing or repeated.
spec fn Valuation.has_rows_for(self, record: Record, year: Int) -> Bool {
  record.earnings_rows(year) + @periods_applied(record, year) <= 1
    and (not @counts(record, year)
      or ((record.earned(year) == 0 or @g_rows(year) == 1)
        and (not record.cared(:child, year) or @credit_rows(:child, year) == 1)
        and (not record.cared(:adult, year) or @credit_rows(:adult, year) == 1)))
}

pub fn Valuation.base_amount_in(self, year: Year) -> BaseAmount {
  claim if succeeds { result == @g(year) and @g_rows(year) == 1 }
  claim if fails problem { problem.is_about(:base_amount(year), @g_rows(year)) }

  required_row(@base_amounts, :base_amount(year), row => row.year == year).amount
}

fn Valuation.standing(self, record: Record, year: Year) -> Standing {
  age = year - record.born.year
  if year >= record.retires.year { return :retired }
  if age < @earning_ages.from { return :too_young }
  if age > @earning_ages.to { return :too_old }
  if @first_year is some(first) and year < first { return :before_scheme }
  :counted
}

// Turns kroner of `year` into kroner of the valuation year. It needs G for both, even to revalue 0.
pub fn Valuation.revalue(self, amount: Income, year: Year) -> Kroner {
  divide(amount * @base_amount_in(@year), @base_amount_in(year))
}

// Credits don't stack: a year with both kinds of care gets the higher one.
fn Valuation.care_credit(self, record: Record, year: Year) -> Kroner {
  var highest: Kroner = 0
  for kind in CareKind.all {
    if not record.gave_care(kind, year) { continue }
    highest = max(highest, in_kroner(@credit_for(kind, year).level, @base_amount_in(@year)))
  }

  highest
}

fn Valuation.credit_for(self, kind: CareKind, year: Year) -> CareCredit {
  required_row(
    @care_credits,
    :care_credit(kind, year),
    row => row.kind == kind and row.from <= year <= row.to,
  )
}

fn Valuation.value_year(self, record: Record, year: Year) -> ValuedYear {
  claim if succeeds { result.year == year and result.is_valued_fairly() }
  claim if succeeds { @agrees_with(record, result) and @has_rows_for(record, year) }
  claim if fails problem { @has_problem(record, problem) }

  standing = @standing(record, year)
  source = record.source_for(year, is_counted: standing is :counted)
  earnings = source.recorded_amount()
  gave_care = CareKind.all.any(kind => record.gave_care(kind, year))
  if standing is not :counted { return ValuedYear { year, standing, earnings, gave_care } }

  // Only recorded earnings above 0 need G, so the table needn't cover a whole life.
  revalued = match source {
    :nothing | :recorded(0) => 0
    :recorded(amount) => @revalue(amount, year)
    :expected(amount) => amount
  }

  care_credit = @care_credit(record, year)
  ValuedYear {
    year,
    standing,
    earnings,
    expected: source.expected_amount(),
    gave_care,
    revalued,
    care_credit,
    value: max(revalued, care_credit),
  }
}

// Values every year from the birth to the record's last.
pub fn Valuation.value_life(self, record: Record) -> List<ValuedYear> {
  claim if succeeds {
    record.retires.year - record.born.year < result.size <= max_years
  }

  // Each calendar year comes once, so no formula can count one twice.
  claim if succeeds {
    every age, each in result { each.year == record.born.year + age }
  }

  claim if succeeds {
    every each in result { each.is_valued_fairly() }
  }

  claim if succeeds {
    every each in result { @agrees_with(record, each) }
  }

  // No earnings or care are left off the end.
  claim if succeeds { record.ends_before(record.born.year + result.size) }

  claim if fails problem { @has_problem(record, problem) }

  // G in the valuation year isn't looked up for a life with no earnings or care.
  claim if succeeds and @g_rows(@year) == 1 {
    every problem: Problem { not @has_problem(record, problem) }
  }

  record.check_dates()
  var years = List<ValuedYear>()
  for year in record.born.year..record.last_year() + 1 { years.push(@value_year(record, year)) }
  years
}
