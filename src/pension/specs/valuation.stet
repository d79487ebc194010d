// What claims say about the value of a year, and about refusing to value one.
part of valuation

// A credit lifts a year up to its level, and never lowers it.
pub spec fn ValuedYear.is_valued_fairly(self) -> Bool { @value == max(@revalued, @care_credit) }

// G in a year. This is 0 if the table has no row for it, but no estimate is given that needs one.
pub spec fn Valuation.g(self, year: Int) -> Int {
  @base_amounts.first_where(row => row.year == year)?.amount else 0
}

pub spec fn Valuation.had_begun(self, year: Int) -> Bool {
  if @first_year is some(first) { first <= year } else { true }
}

pub spec fn Valuation.counts(self, record: Record, year: Int) -> Bool {
  @earning_ages.from <= year - record.born.year <= @earning_ages.to
    and year < record.retires.year
    and @had_begun(year)
}

// As `Record.includes`, but earnings are compared once they're revalued, whether they're recorded
// or expected. Earnings and care from before the scheme began may be anything.
pub spec fn Valuation.includes_since_start(self, more: Record, less: Record) -> Bool {
  more.born == less.born
    and more.retires == less.retires
    and (every stay in less.residence { more.residence.has(stay) })
    and every year: Year {
      if @had_begun(year) {
        @due_for_earnings(more, year) >= @due_for_earnings(less, year)
          and (more.spec_gave_care(:child, year) or not less.spec_gave_care(:child, year))
          and (more.spec_gave_care(:adult, year) or not less.spec_gave_care(:adult, year))
      }
    }
}

// No estimate is given if a counted year has both recorded and expected earnings.
pub spec fn Valuation.due_for_earnings(self, record: Record, year: Int) -> Int {
  if not @counts(record, year) { return 0 }
  nearest(record.earned(year) * @g(@year), @g(year)) + record.expects(year)
}

pub spec fn Valuation.due_for_kind(self, record: Record, kind: CareKind, year: Int) -> Int {
  if not (@counts(record, year) and record.spec_gave_care(kind, year)) { return 0 }
  credit =
    @care_credits.first_where(row => row.kind == kind and row.from <= year <= row.to) else return 0
  scaled(@g(@year), credit.level)
}

pub spec fn Valuation.due_for_care(self, record: Record, year: Int) -> Int {
  max(@due_for_kind(record, :child, year), @due_for_kind(record, :adult, year))
}

// Everything that's shown for a year is what the record and the tables say.
pub spec fn Valuation.agrees_with(self, record: Record, shown: ValuedYear) -> Bool {
  opaque

  year = shown.year
  is_reason_true = match shown.standing {
    :counted => @counts(record, year)
    :too_young => year - record.born.year < @earning_ages.from
    :too_old => year - record.born.year > @earning_ages.to
    :retired => year >= record.retires.year
    :before_scheme => not @had_begun(year)
      and @earning_ages.from <= year - record.born.year <= @earning_ages.to
      and year < record.retires.year
  }

  is_reason_true
    and shown.earnings == record.earned(year)
    and shown.expected == (if @counts(record, year) { record.expects(year) } else { 0 })
    and shown.gave_care
      == (record.spec_gave_care(:child, year) or record.spec_gave_care(:adult, year))
    and shown.revalued == @due_for_earnings(record, year)
    and shown.care_credit == @due_for_care(record, year)
}

// Every reason that there is to refuse to value a record's years. A row of the tables only matters
// if the record needs it.
pub spec fn Valuation.has_problem(self, record: Record, problem: Problem) -> Bool {
  match problem {
    :before_birth(year) => record.is_unborn_in(year)

    // Of these three, a year has only the first that's true of it.
    :repeated(:earnings(year)) => record.earnings_rows(year) > 1
    :expected_twice(year) => record.earnings_rows(year) <= 1 and @periods_applied(record, year) > 1
    :recorded_and_expected(year) =>
      record.earnings_rows(year) == 1 and @periods_applied(record, year) == 1

    :missing(:base_amount(year)) | :repeated(:base_amount(year)) => {
      is_needed = year == @year or (@counts(record, year) and record.earned(year) > 0)
      is_needed and problem.is_about(:base_amount(year), @g_rows(year))
    }

    :missing(:care_credit(kind, year)) | :repeated(:care_credit(kind, year)) => {
      is_needed = @counts(record, year) and record.spec_gave_care(kind, year)
      is_needed and problem.is_about(:care_credit(kind, year), @credit_rows(kind, year))
    }

    else => false
  }
}

// An expected period only applies in years that count.
pub spec fn Valuation.periods_applied(self, record: Record, year: Int) -> Int {
  if @counts(record, year) { record.expected_periods(year) } else { 0 }
}

pub spec fn Valuation.g_rows(self, year: Int) -> Int {
  @base_amounts.count(row => row.year == year)
}

pub spec fn Valuation.credit_rows(self, kind: CareKind, year: Int) -> Int {
  @care_credits.count(row => row.kind == kind and row.from <= year <= row.to)
}

// No row that this year takes is missing or repeated.
spec fn Valuation.has_rows_for(self, record: Record, year: Int) -> Bool {
  record.earnings_rows(year) + @periods_applied(record, year) <= 1
    and (not @counts(record, year)
      or ((record.earned(year) == 0 or @g_rows(year) == 1)
        and (not record.spec_gave_care(:child, year) or @credit_rows(:child, year) == 1)
        and (not record.spec_gave_care(:adult, year) or @credit_rows(:adult, year) == 1)))
}
