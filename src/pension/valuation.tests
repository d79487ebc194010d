import ./fixtures { month, person, toy_valuation }
import ./helpers { refusal_of }
import ./problem { Problem }
import ./record { Caregiving, ExpectedEarnings }

fn valued(record: Record, year: Int) -> ValuedYear {
  toy_valuation().value_life(record)[year - record.born.year]
}

test "earnings grow with the base amount, in whatever order they're given" {
  record = person([(2020, 300_000), (1980, 100_000), (2000, 100_000)])
  expect valued(record, 1980).revalued == 400_000
  expect valued(record, 2000).revalued == 200_000
  expect valued(record, 2020).revalued == 300_000
  expect valued(record, 1981).revalued == 0
}

test "a year that doesn't count is kept, with the reason" {
  record = person([(1970, 10), (1971, 10), (2024, 10), (2025, 10), (9999, 10)])
  expect valued(record, 1970) == ValuedYear { year: 1970, standing: :too_young, earnings: 10 }
  expect valued(record, each(1971, 2024)).standing == :counted
  expect valued(record, 2025) == ValuedYear { year: 2025, standing: :retired, earnings: 10 }
  expect valued(record, 9999) == ValuedYear { year: 9999, standing: :retired, earnings: 10 }

  late = Record { ..record, retires: month("2030-01") }
  expect valued(late, 2027).standing == :counted
  expect valued(late, 2028).standing == :too_old
}

test "a year that's given twice, or is before the birth, is refused" {
  expect valued(person([(1980, 5), (1980, 5)]), 1980) fails Problem.repeated(:earnings(1980))
  expect valued(person([(1957, 5)]), 1980) fails Problem.before_birth(1957)
}

test "a base amount that's needed has to be there exactly once" {
  var tables = toy_valuation()
  tables.base_amounts.retain(row => row.year != 1980)
  tables.base_amounts.push(BaseAmountRow { year: 1981, amount: 1 })
  expect tables.value_life(person([(1980, 5)])) fails Problem.missing(:base_amount(1980))
  expect tables.value_life(person([(1981, 5)])) fails Problem.repeated(:base_amount(1981))
  expect tables.value_life(person([(1980, 0)])).size == 68
}

fn carer(earnings: [(Int, Int)], care: [(CareKind, Int, Int)]) -> Record {
  Record {
    ..person(earnings),
    caregiving: care.map(((kind, from, to)) => Caregiving { kind, from, to }),
  }
}

test "care lifts a low year to the credit, and leaves a high one alone" {
  record = carer([(2008, 50_000), (2009, 300_000)], [(:child, 2008, 2010)])
  expect valued(record, each(2007, 2011)).value == 0
  expect valued(record, 2008).value == 400_000
  expect valued(record, 2009).value == 600_000
  expect valued(record, 2010).value == 450_000
}

test "overlapping care earns the highest credit once" {
  record = carer([], [(:child, 2009, 2010), (:adult, 2009, 2010), (:child, 2009, 2010)])
  expect valued(record, 2009).value == 420_000
  expect valued(record, 2010).value == 450_000
}

test "care after retirement earns nothing" {
  expect valued(carer([], [(:adult, 2024, 2030)]), each(2025, 2030)).value == 0
}

test "a year of care needs exactly one credit" {
  expect valued(carer([], [(:adult, 1991, 1992)]), 1991) fails Problem.missing(
    :care_credit(:adult, 1991)
  )

  var tables = toy_valuation()
  tables.care_credits.push(CareCredit { kind: :child, from: 2009, to: 2009, level: 1 })
  expect tables.value_life(carer([], [(:child, 2008, 2010)])) fails Problem.repeated(
    :care_credit(:child, 2009)
  )
}

fn begun_in(first_year: Year) -> Valuation { Valuation { ..toy_valuation(), first_year } }

test "a year is only called before the scheme if it would otherwise count" {
  life = begun_in(2040).value_life(Record { ..person([]), retires: month("2030-01") })
  expect [1970, 1971, 2027, 2028, 2030].map(year => life[year - 1958].standing)
    == [:too_young, :before_scheme, :before_scheme, :too_old, :retired]
}

test "rows are needed from the scheme's first year on" {
  var tables = begun_in(1981)
  tables.base_amounts.retain(row => row.year > 1981)
  expect tables.value_life(carer([(1980, 5)], [(:adult, 1980, 1980)]))[1980 - 1958]
    == ValuedYear { year: 1980, standing: :before_scheme, earnings: 5, gave_care: true }
  expect tables.value_life(person([(1981, 5)])) fails Problem.missing(:base_amount(1981))
  expect tables.value_life(carer([], [(:adult, 1980, 1981)])) fails Problem.missing(
    :care_credit(:adult, 1981)
  )
}

test "a mistake in the record is refused even before the scheme began" {
  tables = begun_in(1981)
  expect tables.value_life(person([(1980, 5), (1980, 5)])) fails Problem.repeated(:earnings(1980))
  expect tables.value_life(person([(1957, 5)])) fails Problem.before_birth(1957)
  expect tables.value_life(carer([], [(:child, 1957, 1960)])) fails Problem.before_birth(1957)
}

fn expecting(earnings: [(Int, Int)], periods: [(Year, Year?, Income)]) -> Record {
  Record {
    ..person(earnings),
    expected: periods.map(((from, to, amount)) => ExpectedEarnings { from, to, amount }),
  }
}

test "expected earnings are a year's revalued earnings, and need no G" {
  tables = Valuation { ..toy_valuation(), base_amounts: [] }
  life = tables.value_life(expecting([], [(1980, 1981, 7)]))
  expect life.filter(each => each.value > 0) == [1980, 1981].map(year => ValuedYear {
    year,
    standing: :counted,
    earnings: 0,
    expected: 7,
    revalued: 7,
    value: 7,
  })
}

test "expected earnings apply only in years that count, and add no years to the list" {
  (first_year, first) = each((1900, 1971), (1981, 1981))
  (retires, last) = each((month("2025-12"), 2024), (month("2030-01"), 2027))
  record = Record { ..expecting([], [(1958, each(none, some(9999)), 7)]), retires }
  life = begun_in(first_year).value_life(record)
  expect life.last()?.year == retires.year
  for line in life {
    used = if first <= line.year <= last { 7 } else { 0 }
    expect line.expected == used and line.value == used
  }
}

test "a counted year with two periods, or a period and a row, is refused even if one is 0" {
  (one, other) = (each(0, 7), each(0, 7))
  two_periods = expecting([], [(1990, none, one), (1980, 1990, other)])
  row_and_period = expecting([(1990, one)], [(1980, none, other)])
  expect valued(two_periods, 1990) fails Problem.expected_twice(1990)
  expect valued(row_and_period, 1990) fails Problem.recorded_and_expected(1990)
}

// The claims stop at the Problem, so this reads its words. 1990 counts, and 2025 doesn't.
test "a refusal's words are true of the rows and periods that the year has" {
  (year, rows, periods) = (each(1990, 2025), each(0..=3), each(0..=3))
  record = expecting(List.filled(rows, (year, 5)), List.filled(periods, (year, none, 7)))
  reason = refusal_of(() => toy_valuation().value_life(record))
  expect reason == match (year, rows, periods) {
    (_, 2..=3, _) => "there is more than one row for {year} in the record's earnings"
    (1990, _, 2..=3) => "the record has more than one expected period for 1990"
    (1990, 1, 1) => "the record has both an earnings row and an expected period for 1990"
    else => "accepted"
  }
}

test "periods and rows may overlap in a year that doesn't count" {
  year = each(1970, 1980, 2025)
  life = begun_in(1981).value_life(expecting([(year, 5)], [(year, year, 7), (year, year, 8)]))
  expect life == begun_in(1981).value_life(person([(year, 5)]))
}

test "a period from before the year of birth is refused" {
  expect valued(expecting([], [(1957, none, 7)]), 1980) fails Problem.before_birth(1957)
}
