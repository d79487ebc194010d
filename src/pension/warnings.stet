// Points out entries that may be true, but whose year may be mistyped.
import time { YearMonth }
import ./record { Record }
import ./units { Ages }

// The "Check the record" lines. `ages` are the scheme's earning ages.
pub fn warnings_for(record: Record, ages: Ages) -> List<Text> {
  earned = record.earnings.filter(row => row.amount > 0).map(row => row.year)
  cared_from = record.caregiving.map(care => care.from)
  cared_to = record.caregiving.map(care => care.to)
  arrived = record.residence.map(stay => stay.from)
  left = record.residence.filter_map(stay => stay.to)
  expected_from = record.expected.filter(period => period.amount > 0).map(period => period.from)

  retires = record.retires.year
  december = YearMonth { year: retires, month: 12 }

  // These two may be past 9999, so they're compared as Ints and not as Years.
  first = record.born.year + ages.from
  last = record.born.year + ages.to
  too_young = "before the year of turning {ages.from}"
  too_old = "after the year of turning {ages.to}"

  slips: List<Text?> = [
    latest_after(earned, retires).map(year => "earnings in {year} are after retirement"),
    latest_after(cared_to, retires).map(year => "care in {year} is after retirement"),
    latest_after(arrived, december).map(month => "a stay from {month} is after retirement"),
    latest_after(left, december).map(month => "a stay to {month} ends after retirement"),
    earliest_before<Int>(earned, first).map(year => "earnings in {year} are {too_young}"),
    earliest_before<Int>(cared_from, first).map(year => "care in {year} is {too_young}"),

    // A period that only starts after retirement is no slip, since a comparison may use it.
    latest_after<Int>(expected_from, last)
      .map(year => "expected earnings from {year} are {too_old}"),
  ]
  slips.filter_map(slip => slip.map(words => "Check the record: {words}."))
}

fn latest_after<T: Ordered + Copy>(dates: [T], limit: T) -> T? {
  latest = try dates.max()
  if latest > limit { latest } else { none }
}

fn earliest_before<T: Ordered + Copy>(dates: [T], limit: T) -> T? {
  earliest = try dates.min()
  if earliest < limit { earliest } else { none }
}
