// Points out entries that may be true, but whose year may be mistyped.
import ./record { Record }
import ./units { Ages }

// The "Check the record" lines. `ages` are the scheme's earning ages.
pub fn warnings_for(record: Record, ages: Ages) -> List<Text> {
  earned = record.earnings.filter(row => row.amount > 0).map(row => row.year)
  cared_from = record.caregiving.map(care => care.from)
  cared_to = record.caregiving.map(care => care.to)
  arrived = record.residence.map(stay => stay.from)
  left = record.residence.filter_map(stay => stay.to)
  expected_from = record.expected.filter(period => period.amount > 0).map(period => period.from)

  var lines = List<Text>()
  if earned.max() is some(year) and year > record.retires.year {
    lines.push("Check the record: earnings in {year} are after retirement.")
  }

  if cared_to.max() is some(year) and year > record.retires.year {
    lines.push("Check the record: care in {year} is after retirement.")
  }

  if arrived.max() is some(month) and month.year > record.retires.year {
    lines.push("Check the record: a stay from {month} is after retirement.")
  }

  if left.max() is some(month) and month.year > record.retires.year {
    lines.push("Check the record: a stay to {month} ends after retirement.")
  }

  if earned.min() is some(year) and year - record.born.year < ages.from {
    lines.push("Check the record: earnings in {year} are before the year of turning {ages.from}.")
  }

  if cared_from.min() is some(year) and year - record.born.year < ages.from {
    lines.push("Check the record: care in {year} is before the year of turning {ages.from}.")
  }

  // A period that only starts after retirement is no slip, since a comparison may use it.
  if expected_from.max() is some(year) and year - record.born.year > ages.to {
    lines.push(
      "Check the record: expected earnings from {year} are after the year of turning {ages.to}."
    )
  }

  lines
}
