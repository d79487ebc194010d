// What claims say about a record.
part of record

pub spec fn Record.earned(self, year: Int) -> Int {
  @earnings.first_where(row => row.year == year)?.amount else 0
}

pub spec fn Record.expects(self, year: Int) -> Int {
  @expected.first_where(period => period.from <= year <= (period.to else year))?.amount else 0
}

pub spec fn Record.earnings_rows(self, year: Int) -> Int {
  @earnings.count(row => row.year == year)
}

pub spec fn Record.expected_periods(self, year: Int) -> Int {
  @expected.count(period => period.from <= year <= (period.to else year))
}

pub spec fn Record.spec_gave_care(self, kind: CareKind, year: Int) -> Bool {
  any care in @caregiving { care.kind == kind and care.from <= year <= care.to }
}

// The same person with all of the other record's care and stays, and no less earned or expected in
// any year.
pub spec fn Record.includes(self, other: Record) -> Bool {
  @born == other.born
    and @retires == other.retires
    and (every year: Year { @earned(year) >= other.earned(year) })
    and (every year: Year { @expects(year) >= other.expects(year) })
    and (every care in other.caregiving { @caregiving.has(care) })
    and every stay in other.residence { @residence.has(stay) }
}

// Some entry that starts in this year is from before the birth.
pub spec fn Record.is_unborn_in(self, year: Int) -> Bool {
  (year < @born.year and any row in @earnings { row.year == year })
    or (year < @born.year and any care in @caregiving { care.from == year })
    or (year < @born.year and any period in @expected { period.from == year })
    or any stay in @residence { stay.from < @born and stay.from.year == year }
}

pub spec fn Record.ends_before(self, year: Int) -> Bool {
  (every row in @earnings { row.year < year }) and every care in @caregiving { care.to < year }
}
