// What claims say about residence and the minimum that it earns.
part of residence

// A month counts if it's at one of the scheme's ages, before retirement, and within some stay.
pub spec fn ResidenceRules.counts(self, record: Record, year: Int, month: Int) -> Bool {
  at = 12 * year + month
  @ages.from <= year - record.born.year <= @ages.to
    and at < ordinal(record.retires)
    and any stay in record.residence {
      ordinal(stay.from) <= at and if stay.to is some(to) { at <= ordinal(to) } else { true }
    }
}

pub spec fn ResidenceRules.spec_months_in(self, record: Record, year: Int) -> Int {
  opaque

  range_list(1, 13).count(month => @counts(record, year, month))
}

pub spec fn ResidenceRules.spec_credited_months(self, months: Int) -> Int {
  if months >= 12 * @qualifying_years { min(months, 12 * @full_years) } else { 0 }
}

// An amount is no less than what these months earn of the `full` minimum, even by part of a krone.
pub spec fn ResidenceRules.is_met_by(self, amount: Int, months: Int, full: Int) -> Bool {
  months < 12 * @qualifying_years or amount >= full or amount * 12 * @full_years >= full * months
}
