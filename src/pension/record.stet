// What a caseworker knows about one person.
part specs/record

import json { Json }
import time { Year, YearMonth }
import ./problem { Problem }
import ./units { Income }

// A year's total earnings, in that year's kroner.
pub data Earnings { year: Year, amount: Income }

// What's expected to be earned in each of these years, including both ends, in kroner of the
// valuation year. Without a `to`, it goes on.
pub data ExpectedEarnings { from: Year, to: Year? = none, amount: Income }
  where from <= (to else from), "`from` is after `to`"

fn ExpectedEarnings.covers(self, year: Year) -> Bool { @from <= year <= (@to else year) }

// Who was cared for: a young child, or an adult who is ill, disabled or old.
pub type CareKind = child | adult

// Whole calendar years of care, including both ends.
pub data Caregiving { kind: CareKind, from: Year, to: Year }
  where from <= to, "`from` is after `to`"

// Whole months in the country, including both ends. Without a `to`, the person still lives there.
pub data Stay { from: YearMonth, to: YearMonth? = none }
  where from <= (to else from), "`from` is after `to`"

pub data Record {
  born: YearMonth,
  retires: YearMonth,
  earnings: List<Earnings>,
  expected: List<ExpectedEarnings> = [],
  caregiving: List<Caregiving> = [],
  residence: List<Stay>,
} where born <= retires, "`retires` is before `born`"

pub Record is Json

// An unknown name is refused, since a misspelled "caregiving" would otherwise cost its credits.
pub fn Record.from_json(source: [u8]) -> Record { json.decode_strict<Record>(source) }

// What a record says of one year's earnings, which are never both recorded and expected.
pub type Source = nothing | recorded(Income) | expected(Income)

// A year that's given twice is refused, even if an amount is 0, since either might be the right
// one. Expected periods only apply in a year that counts.
pub fn Record.source_for(self, year: Year, is_counted: Bool) -> Source {
  claim if succeeds { result.recorded_amount() == @earned(year) }
  claim if succeeds and is_counted { result.expected_amount() == @expects(year) }

  rows = @earnings.count(row => row.year == year)
  periods = if is_counted { @expected.count(period => period.covers(year)) } else { 0 }

  // If several of these three are true, the first is the reason.
  if rows > 1 { fail Problem.repeated(:earnings(year)) }
  if periods > 1 { fail Problem.expected_twice(year) }
  if rows == 1 and periods == 1 { fail Problem.recorded_and_expected(year) }

  if periods == 1 and @expected.first_where(each => each.covers(year)) is some(period) {
    return :expected(period.amount)
  }

  row = @earnings.first_where(each => each.year == year) else return :nothing
  :recorded(row.amount)
}

pub fn Source.recorded_amount(self) -> Income {
  if self is :recorded(amount) { amount } else { 0 }
}

pub fn Source.expected_amount(self) -> Income {
  if self is :expected(amount) { amount } else { 0 }
}

pub fn Record.gave_care(self, kind: CareKind, year: Year) -> Bool {
  claim result == @spec_gave_care(kind, year)

  @caregiving.any(care => care.kind == kind and care.from <= year <= care.to)
}

pub fn Record.was_resident(self, month: YearMonth) -> Bool {
  @residence.any(stay => stay.from <= month <= (stay.to else month))
}

// An entry from before the birth means that one of the two dates is mistyped.
pub fn Record.check_dates(self) {
  claim if fails problem { problem is :before_birth(year) and @is_unborn_in(year) }
  claim if succeeds {
    every year: Year { not @is_unborn_in(year) }
  }

  for row in @earnings {
    if row.year < @born.year { fail Problem.before_birth(row.year) }
  }

  for care in @caregiving {
    if care.from < @born.year { fail Problem.before_birth(care.from) }
  }

  for period in @expected {
    if period.from < @born.year { fail Problem.before_birth(period.from) }
  }

  for stay in @residence {
    if stay.from < @born { fail Problem.before_birth(stay.from.year) }
  }
}

// The year of retirement, or of the last recorded earnings or care if that's later.
pub fn Record.last_year(self) -> Year {
  claim result >= @retires.year
  claim @ends_before(result + 1)

  var last = @retires.year
  for row in @earnings { last = max(last, row.year) }
  for care in @caregiving { last = max(last, care.to) }
  last
}
