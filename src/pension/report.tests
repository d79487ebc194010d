import random
import ./drawn { draw_case }
import ./estimate { estimate_pension }
import ./fixtures { month, person, toy_scheme, sample_scheme }
import ./helpers { report_of, warnings_in }
import ./record { Caregiving, ExpectedEarnings, Record, Stay }
import ./scheme { AgeFactor, Cohort }

const long_life_report: Str = embed "long_life_report.txt"

// The line for a year, without its padding.
fn line_for(text: Str, year: Int) -> Text {
  line = text.lines().first_where(each => each.starts_with("{year} ")) else return "no line"
  line.words().list().join(" ")
}

test "a year that earns nothing says why" {
  record = Record {
    ..person([(1970, 500), (2028, 900)]),
    retires: month("2028-04"),
    caregiving: [Caregiving { kind: :adult, from: 2030, to: 2030 }],
  }

  text = report_of(toy_scheme(), record)
  expect line_for(text, 1969) == "no line"
  expect line_for(text, 1970) == "1970 - 500 - - - - - - - too young to earn"
  expect line_for(text, 2028) == "2028 - 900 - - - - - - - retired, so earns nothing"
  expect line_for(text, 2030) == "2030 - - - - - - - - - retired, so earns nothing"
}

test "a year is listed for expected earnings alone, if they're above 0" {
  record = Record {
    ..person([]),
    expected: [
      ExpectedEarnings { from: 2020, to: 2023, amount: 0 },
      ExpectedEarnings { from: 2024, to: 2040, amount: 1 },
    ],
    residence: [],
  }

  text = report_of(toy_scheme(), record)
  expect line_for(text, 2024) == "2024 - - 1 - 1 - - - - expected earnings"
  expect line_for(text, each(2023, 2025)) == "no line"
  expect not text.contains("Check the record")
}

test "an empty record is explained too" {
  text = report_of(toy_scheme(), Record { ..person([]), residence: [] })
  expect text.starts_with("Monthly pension: 0 kr\n")
  expect text.contains("no year is above 1 G")
  expect text.ends_with("No earnings or care are on record, and no residence counts.\n")
}

// These 60 months would qualify, but the last 11 are in the year of turning 67.
test "a stay that's cut short by the scheme's ages is explained" {
  record = Record {
    born: month("1958-12"),
    retires: month("2025-12"),
    earnings: [],
    residence: [Stay { from: month("2020-12") }],
  }

  text = report_of(toy_scheme(), record)
  expect text.contains("from the year of turning 16 to the year of turning 66")
  expect text.contains("Counted residence is 4 years 1 month.")
}

test "a record whose stays don't count isn't called empty" {
  childhood = Stay { from: month("1958-04"), to: month("1972-12") }
  text = report_of(toy_scheme(), Record { ..person([]), residence: [childhood] })
  expect text.lines().last() == "No earnings or care are on record, and no residence counts."
}

// 0.9 G is 115,304.40. Without rounding that first, a calculator gives 6,086.
test "the basic pension shows the whole kroner that it starts from" {
  var scheme = Scheme.from_json(sample_scheme)
  scheme.old_formula.basic_pension = 0.9
  text = report_of(scheme, Record { ..person([]), residence: [Stay { from: month("1999-09") }] })
  expect text.contains("6 085  115 304 (0.9 G) × 304/480 months of residence ÷ 12\n")
}

test "a pension that the minimum keeps from being rounded down says so" {
  text = report_of(Scheme { ..toy_scheme(), round_to: 300 }, person([]))
  expect text.contains(" 200  16 000 up to the next 300, since the nearest is below the minimum\n")
}

test "each kind of entry after retirement gets one line, for its latest" {
  record = Record {
    ..person([(2026, 5), (2031, 1), (2040, 0), (2028, 5)]),
    caregiving: [
      Caregiving { kind: :adult, from: 2030, to: 2030 },
      Caregiving { kind: :child, from: 2020, to: 2033 },
      Caregiving { kind: :child, from: 2032, to: 2032 },
    ],
    residence: [
      Stay { from: month("2026-12"), to: month("2034-12") },
      Stay { from: month("2027-02"), to: month("2035-02") },
      Stay { from: month("2027-03") },
      Stay { from: month("2027-01"), to: month("2035-01") },
    ],
  }

  text = report_of(toy_scheme(), record)
  expect text.lines()[2] == "Amounts are in kroner of 2025, when G is 100 000."
  expect warnings_in(text) == [
    "Check the record: earnings in 2031 are after retirement.",
    "Check the record: care in 2033 is after retirement.",
    "Check the record: a stay from 2027-03 is after retirement.",
    "Check the record: a stay to 2035-02 ends after retirement.",
  ]
}

// The person retires in April 2025.
test "an entry is only pointed out from the calendar year after retirement" {
  (at, lines) = each((month("2025-12"), 0), (month("2026-01"), 4))
  record = Record {
    ..person([(at.year, 5), (2040, 0)]),
    caregiving: [Caregiving { kind: :adult, from: at.year, to: at.year }],
    residence: [Stay { from: at, to: at }, Stay { from: at }],
  }

  expect warnings_in(report_of(toy_scheme(), record)).size == lines
}

// The person turns 13 in 1971, and 69 in 2027.
test "each kind of entry outside the earning ages gets one line, for its furthest" {
  record = Record {
    ..person([(1969, 5), (1960, 0), (1965, 1), (1970, 5)]),
    caregiving: [
      Caregiving { kind: :child, from: 1968, to: 1968 },
      Caregiving { kind: :adult, from: 1962, to: 1969 },
      Caregiving { kind: :child, from: 1964, to: 1964 },
    ],
    expected: [
      ExpectedEarnings { from: 1958, to: 1960, amount: 5 },
      ExpectedEarnings { from: 2028, to: 2050, amount: 5 },
      ExpectedEarnings { from: 2031, amount: 1 },
      ExpectedEarnings { from: 2040, amount: 0 },
      ExpectedEarnings { from: 2029, amount: 5 },
    ],
  }

  expect warnings_in(report_of(toy_scheme(), record)) == [
    "Check the record: earnings in 1965 are before the year of turning 13.",
    "Check the record: care in 1962 is before the year of turning 13.",
    "Check the record: expected earnings from 2031 are after the year of turning 69.",
  ]
}

test "earning ages that begin after 9999 still bring their warning" {
  var scheme = toy_scheme()
  scheme.cohorts.push(Cohort { from: 9990, to: 9990, new_share: 1, divisor: 20 })
  scheme.age_factors.push(AgeFactor { age: 9, factor: 1 })
  record = Record {
    ..person([(9995, 5)]),
    born: month("9990-01"),
    retires: month("9999-01"),
    expected: [ExpectedEarnings { from: 9999, amount: 5 }],
    residence: [],
  }

  expect warnings_in(report_of(scheme, record))
    == ["Check the record: earnings in 9995 are before the year of turning 13."]
}

test "a scheme's name can't forge a line or control the terminal" {
  text = report_of(Scheme { ..toy_scheme(), name: "a\nb\u{1b}" }, person([]))
  expect text.lines()[1] == "a\u{fffd}b\u{fffd}"
}

// Unlike the sample, this person has a top-up, and more years and residence than can count. The 45
// years from 1982 are each worth 120,000, but for 2001, which care lifts to 400,000.
test "a long life on low pay is explained" {
  var earnings: List<(Int, Int)> = [(1970, 500), (2028, 900), (2029, 700)]
  for year in 1982..2027 { earnings.push((year, 30_000 << ((year - 1970) / 20))) }
  record = Record {
    ..person(earnings),
    retires: month("2029-04"),
    caregiving: [Caregiving { kind: :child, from: 2001, to: 2001 }],
  }

  var scheme = toy_scheme()
  scheme.old_formula.full_years = 40
  scheme.residence.full_minimum = 25_000
  scheme.age_factors.push(AgeFactor { age: 71, factor: 1.2 })
  expect report_of(scheme, record) == long_life_report
}

// The numbers in a line, in order. One space between digits sets thousands apart, and a dash by
// itself is 0.
fn numbers(line: Str) -> List<FourPlaces> {
  var found = List<FourPlaces>(), digits = ""
  padded = "{line}  "
  for at, byte in padded.bytes {
    is_inside =
      byte is ' ' | '.' and not digits.is_empty() and padded.get(at + 1) is some('0'..='9')
    if byte is '0'..='9' | '-' or is_inside {
      if byte != ' ' { digits.push_char(Char(byte)) }
    } else if not digits.is_empty() {
      found.push(if digits == "-" { 0 } else { FourPlaces.read(digits) else panic("not a number") })
      digits.clear()
    }
  }

  found
}

expect numbers("-3 097  19 357 × 0.84, 5/40  -  7.") == [-3_097, 19_357, 0.84, 5, 40, 0, 7]

// The numbers on the line with this label, in the part of the report with this heading.
fn printed(text: Str, heading: Str, label: Str) -> List<FourPlaces> {
  (_, part) = text.cut_text(heading)
  line = (part else "").lines().first_where(each => each.starts_with(label)) else return []
  numbers(line[label.size..])
}

// What a calculator gives, to the nearest krone.
fn quotient(above: [FourPlaces], below: [FourPlaces]) -> FourPlaces {
  var top: i128 = 1, bottom: i128 = 1
  for factor in above {
    top *= factor.units
    bottom *= 10_000
  }

  for divisor in below {
    top *= 10_000
    bottom *= divisor.units
  }

  FourPlaces(Int((2 * top + bottom) / (2 * bottom)))
}

fn drawn_report(seed: Int) -> (Scheme, Estimate, Text) {
  var rng = random.new(seed)
  (scheme, record) = draw_case(edit rng)
  (scheme, estimate_pension(scheme, record), report_of(scheme, record))
}

test "the printed components add up, and can be redone on a calculator" (seed: Int) {
  (scheme, estimate, text) = drawn_report(seed)
  var blend: FourPlaces = 0
  for label in ["Basic pension", "Best years", "All years"] {
    [amount, share, full] = printed(text, "COMPONENTS", label) else panic("no line for {label}")
    expect amount == quotient([share, full], [100])
    expect full == printed(text, "FORMULAS", label)[0]
    blend += amount
  }

  [change, before, factor, after, ..] =
    printed(text, "COMPONENTS", "Retirement age") else panic("no line for the age")
  expect (before, after, change) == (blend, quotient([blend, factor], []), after - blend)
  expect months_of(printed(text, "COMPONENTS", "Retirement age")[4..])
    == FourPlaces(estimate.working.age_in_months)

  [top_up, minimum] = printed(text, "COMPONENTS", "Guaranteed top-up") else panic("no top-up")
  monthly = FourPlaces(estimate.monthly)
  unrounded = blend + change + top_up
  expect max(after, minimum) == unrounded

  rounding = printed(text, "COMPONENTS", "Rounding")
  if scheme.round_to is some(round_to) {
    step = FourPlaces(round_to)
    nearest = quotient([unrounded], [step]) * round_to
    expect rounding == [monthly - unrounded, unrounded, step]
    expect monthly == if nearest < minimum { nearest + step } else { nearest }
    expect text.contains(if nearest < minimum { " up to the next " } else { " to the nearest " })
  } else {
    expect rounding == [] and unrounded == monthly
  }

  expect minimum == printed(text, "FORMULAS", "Minimum")[0]
  expect printed(text, "COMPONENTS", "Monthly pension") == [monthly]
  expect numbers(text.lines()[0]) == [monthly]
  expect numbers(text.lines()[2])
    == [FourPlaces(scheme.valuation.year), FourPlaces(estimate.working.base_amount)]
}

// Years, and then months if there are any.
fn months_of(age: [FourPlaces]) -> FourPlaces { age[0] * 12 + (age.get(1) else 0) }

test "the printed formulas can be redone on a calculator" (seed: Int) {
  (scheme, estimate, text) = drawn_report(seed)
  g = FourPlaces(estimate.working.base_amount)
  [basic, yearly, multiple, months, full, 12] = printed(text, "FORMULAS", "Basic pension") else {
    panic("no line for the basic pension")
  }

  expect yearly == quotient([multiple, g], [])
  expect basic == quotient([yearly, months], [full, 12])

  best = printed(text, "FORMULAS", "Best years")
  if best is [amount, accrued, used, above, career, _, 12] {
    expect amount == quotient([accrued, above], [used, career, 12])
    expect best[5] == scheme.old_formula.floor
  } else {
    expect best == [0, scheme.old_formula.floor] and estimate.working.years_above_floor == 0
  }

  [all, balance, divisor, 12] = printed(text, "FORMULAS", "All years") else panic("no balance")
  expect all == quotient([balance], [divisor, 12])

  minimum = printed(text, "FORMULAS", "Minimum")
  expect minimum[2..] == [months, full]
  expect minimum[0] == FourPlaces((minimum[1].units / 10_000 * months.units).ceil_div(full.units))

  residence = printed(text, "FORMULAS", "Counted residence")
  expect months_of(residence[..residence.size - 2]) == FourPlaces(estimate.working.resident_months)
  expect residence.last_items(2)
    == [FourPlaces(scheme.residence.qualifying_years), FourPlaces(scheme.residence.full_years)]
}

// Keys in a formula as it's printed, and rounds only the answer. What's in brackets is a remark.
fn keyed_in(formula: Str, g: FourPlaces) -> FourPlaces {
  var above = List<FourPlaces>(), below = List<FourPlaces>()
  for term in formula.replace("/", "÷").split_text("×") {
    for at, operand in term.split_text("÷").list() {
      (figure, _) = operand.cut('(')
      edit side = if at == 0 { above } else { below }
      side.push(numbers(figure)[0])
      if figure.words().get(1) == "G" { side.push(g) }
    }
  }

  quotient(above, below)
}

expect keyed_in("0.5 G × 3/4 years above 1 G ÷ 2", 100) == 19
expect keyed_in("1 000 (9 G) ÷ 3 years", 100) == 333

// A rounding that isn't printed seldom changes the answer, so this takes many reports every time.
test "a formula that's keyed in as it's printed gives the amount beside it" {
  (_, _, text) = drawn_report(each(0..500))
  g = numbers(text.lines()[2])[1]
  (_, part) = text.cut_text("FORMULAS")
  for line in (part else "").lines().filter(row => row.contains("÷")) {
    if line.split_in(ascii_set(":=")).list() is [_, step, answer] {
      expect [keyed_in(step, g)] == numbers(answer)
    } else {
      formula = line.split_text("  ").last() else panic("a line has columns")
      expect keyed_in(formula, g) == numbers(line)[0]
    }
  }
}

test "the Minimum line starts from the scheme's sum, or the step from that is shown" (seed: Int) {
  (scheme, estimate, text) = drawn_report(seed)
  given = FourPlaces(scheme.residence.full_minimum)
  start = printed(text, "FORMULAS", "Minimum")[1]
  step = printed(text, "FORMULAS", "The full minimum")
  if scheme.residence.minimum_year is some(year) and year != scheme.valuation.year {
    g_now = FourPlaces(estimate.working.base_amount)
    g_then = FourPlaces(scheme.valuation.base_amounts.filter(row => row.year == year)[0].amount)
    expect step == [given, FourPlaces(year), given, g_now, g_then, start]
  } else {
    expect step == [] and start == given
  }
}

test "the printed years add up to the printed totals, and each says how it counted" (seed: Int) {
  (_, estimate, text) = drawn_report(seed)
  (_, listing) = text.cut_text("YEAR BY YEAR")
  var totals = List.filled(10, FourPlaces(0))
  for line in estimate.years {
    valued = line.valued
    row = (listing else "").lines().first_where(each => each.starts_with("{valued.year}  ")) else {
      expect line.resident_months == 0 and valued.earnings == 0 and not valued.gave_care
      expect valued.expected == 0
      continue
    }

    figures = numbers(row)
    expect figures[2..6]
      == [valued.earnings, valued.revalued, valued.care_credit, valued.value].map(
        amount => FourPlaces(amount)
      )
    for column, figure in figures { totals[column] += figure }

    expect row.contains("best year") == line.is_best
    expect row.ends_with("expected earnings") == (valued.expected > 0)
    expect row.contains("too young to earn") == (valued.standing == :too_young)
    expect row.contains("too old to earn") == (valued.standing == :too_old)
    expect row.contains("retired, so earns nothing") == (valued.standing == :retired)
    expect row.contains("before the scheme began") == (valued.standing == :before_scheme)
    expect row.contains("lifted by care") == (valued.care_credit > valued.revalued)
    expect row.contains("care adds nothing")
      == (valued.standing == :counted
        and valued.gave_care
        and valued.care_credit <= valued.revalued)
  }

  expect totals[1] == FourPlaces(estimate.working.resident_months)
  expect totals[7] == printed(text, "COMPONENTS", "Best years")[0]
  expect totals[8] == printed(text, "FORMULAS", "All years")[1]
  expect totals[9] == printed(text, "COMPONENTS", "All years")[0]
  if estimate.working.years_above_floor > 0 {
    expect totals[6] == printed(text, "FORMULAS", "Best years")[1]
  }
}

// Uses only what a caseworker has in hand, which is the record and the report.
test "each month of a stay is counted, or left out by a rule that's printed" (seed: Int) {
  var rng = random.new(seed)
  (scheme, record) = draw_case(edit rng)
  text = report_of(scheme, record)
  [youngest, oldest] = printed(text, "FORMULAS", "Residence counts") else {
    panic("the report doesn't say which months count")
  }

  counted = record.born.through(record.retires).filter(
    at => at < record.retires
      and youngest <= FourPlaces(at.year - record.born.year) <= oldest
      and record.residence.any(stay => stay.from <= at <= (stay.to else at))
  )

  total = printed(text, "FORMULAS", "Counted residence")
  expect months_of(total[..total.size - 2]) == FourPlaces(counted.size)
  for year in record.born.year..=record.retires.year {
    shown = printed(text, "YEAR BY YEAR", "{year}  ").first() else 0
    expect shown == FourPlaces(counted.count(at => at.year == year))
  }
}
