// The owner's worked cases. Each changes a little in the sample scheme or the sample record.
import json
import ./comparison { choices_json, compare_dates }
import ./estimate { Estimate, estimate_pension }
import ./fixtures {
  early_record, mistyped_record, mistyped_scheme, month, sample_record, sample_rounding_to,
  sample_scheme, working_record,
}
import ./helpers { amounts, report_of, warnings_in }
import ./record { Caregiving, Earnings, ExpectedEarnings, Record, Stay }
import ./report { explain, when_to_retire }
import ./scheme { Scheme }
import ./valuation { BaseAmountRow }

test "an earlier valuation year brings no top-up that isn't due" {
  var scheme = Scheme.from_json(sample_scheme)
  scheme.valuation.year = 2022
  record = Record.from_json(sample_record)
  expect amounts(scheme, record) == [2_729, 4_756, 9_102, -2_654, 0, 0, 13_933]
  expect report_of(scheme, record).contains(
    "\nMinimum        12 911  17 310 × 358/480 months of residence, rounded up\n"
      + "The full minimum is 20 200 in kroner of 2025: 20 200 × 109 784 ÷ 128 116 = 17 310.\n"
  )
}

test "a minimum with no year is in kroner of the valuation year" {
  var scheme = Scheme.from_json(sample_scheme)
  scheme.valuation.year = 2022
  scheme.residence.minimum_year = none
  record = Record.from_json(sample_record)
  expect amounts(scheme, record) == [2_729, 4_756, 9_102, -2_654, 1_133, 0, 15_066]
  expect not report_of(scheme, record).contains("The full minimum")
}

test "a later valuation year raises the minimum" {
  var scheme = Scheme.from_json(sample_scheme)
  scheme.valuation.year = 2026
  scheme.valuation.base_amounts.push(BaseAmountRow { year: 2026, amount: 134_000 })
  record = Record {
    born: month("1959-03"),
    retires: month("2026-03"),
    earnings: [],
    residence: [Stay { from: month("1959-03") }],
  }

  expect amounts(scheme, record) == [4_467, 0, 0, 0, 16_661, 0, 21_128]
}

test "years before the scheme began are listed, and count only as residence" {
  scheme = Scheme.from_json(sample_scheme)
  record = Record.from_json(early_record)
  expect amounts(scheme, record) == [2_669, 673, 0, 0, 1_708, 0, 5_050]

  best = estimate_pension(scheme, record).years.filter(line => line.is_best)
  expect best.map(line => line.valued.year) == [1967, 1968]

  text = report_of(scheme, record)
  early = text.lines().filter(line => line.contains("before the scheme"))
  expect early.map(line => line.words().list().join(" ")) == [
    "1962 12 - - - - - - - - before the scheme began",
    "1963 12 - - - - - - - - before the scheme began",
    "1964 12 - - - - - - - - before the scheme began",
    "1965 12 - - - - - - - - before the scheme began",
    "1966 12 20 000 - - - - - - - before the scheme began",
  ]
}

// The monthly pension, and the report's warnings.
fn mistyped(right: Str, wrong: Str, source: Str = sample_record) -> (Int, Text) {
  scheme = Scheme.from_json(sample_scheme)
  record = mistyped_record(right, wrong, source)
  (estimate_pension(scheme, record).monthly, warnings_in(report_of(scheme, record)).join("\n"))
}

test "a year that's mistyped into the future is pointed out" {
  expect mistyped(`"year": 2015`, `"year": 2051`)
    == (15_644, "Check the record: earnings in 2051 are after retirement.")
  expect mistyped("1996-01", "2996-01")
    == (13_584, "Check the record: a stay from 2996-01 is after retirement.")
  expect mistyped(`"to": 2017`, `"to": 2071`)
    == (16_385, "Check the record: care in 2071 is after retirement.")
  expect mistyped("1994-12", "2994-12")
    == (16_350, "Check the record: a stay to 2994-12 ends after retirement.")
}

// The person turns 13 in 1972.
test "care that's mistyped into childhood is pointed out" {
  year = each(1963, 1971)
  expect mistyped(`"from": 1993`, "\"from\": {year}")
    == (23_087, "Check the record: care in {year} is before the year of turning 13.")
  expect mistyped(`"from": 1993`, `"from": 1972`) == (23_087, "")
}

test "earnings that are mistyped into childhood are pointed out, if they're above 0" {
  expect mistyped(`"year": 2013`, `"year": 1971`)
    == (15_539, "Check the record: earnings in 1971 are before the year of turning 13.")
  expect mistyped(`"year": 2013`, `"year": 1972`) == (16_344, "")
  expect mistyped("153700}", `153700}, {"year": 1971, "amount": 0}`) == (16_260, "")
}

// The person turns 75 in 2034.
test "an expected period that's mistyped past the earning ages is pointed out, if it's above 0" {
  year = each(2206, 2035)
  expect mistyped("2026", "{year}", working_record)
    == (25_997, "Check the record: expected earnings from {year} are after the year of turning 75.")
  expect mistyped("2026", "2034", working_record) == (25_997, "")
  expect mistyped(`2026, "amount": 300000`, `2206, "amount": 0`, working_record) == (25_997, "")
}

test "a record with every kind of slip gets all seven lines, in order" {
  scheme = Scheme.from_json(sample_scheme)
  var record = Record.from_json(sample_record)
  for year in [1970, 2030] { record.earnings.push(Earnings { year, amount: 1_000 }) }
  for from in [1970, 2031] {
    record.caregiving.push(Caregiving { kind: :adult, from, to: from + 1 })
  }

  record.residence.push(Stay { from: month("2033-01"), to: month("2034-02") })
  record.expected.push(ExpectedEarnings { from: 2040, amount: 1_000 })
  warnings: List<Text> = [
    "Check the record: earnings in 2030 are after retirement.",
    "Check the record: care in 2032 is after retirement.",
    "Check the record: a stay from 2033-01 is after retirement.",
    "Check the record: a stay to 2034-02 ends after retirement.",
    "Check the record: earnings in 1970 are before the year of turning 13.",
    "Check the record: care in 1970 is before the year of turning 13.",
    "Check the record: expected earnings from 2040 are after the year of turning 75.",
  ]

  estimate = estimate_pension(scheme, record)
  expect (estimate.monthly, estimate.warnings) == (16_260, warnings)
  expect warnings_in(report_of(scheme, record)) == warnings
}

test "an estimate that was saved without its warnings and rounding gets the same report" {
  scheme = Scheme.from_json(sample_scheme)
  record = mistyped_record(`"year": 2015`, `"year": 2051`)
  warning = "Check the record: earnings in 2051 are after retirement."
  saved = json.encode(estimate_pension(scheme, record))
    .replace("\"warnings\":[\"{warning}\"],", "")
    .replace(`,"rounding":0`, "")

  expect not saved.contains("warnings") and not saved.contains("rounding")
  text = explain(scheme, record, json.decode_strict<Estimate>(saved))
  expect text == report_of(scheme, record)
  expect text.starts_with("Monthly pension: 15 644 kr\n") and warnings_in(text) == [warning]
}

test "a mistyped G that's within the limits isn't noticed" {
  scheme = mistyped_scheme("35033", "3503")
  estimate = estimate_pension(scheme, Record.from_json(sample_record))
  expect (estimate.monthly, estimate.warnings) == (16_850, [])
  line = estimate.years[1991 - 1959]
  expect line.is_best and line.valued.value == 768_038
}

fn columns(line: Str) -> List<Text> {
  line.split_text("  ").map(cell => "{cell.trim()}").filter(cell => not cell.is_empty())
}

// A year's cells from "Earned then" to "Value", and its remarks.
fn cells(report: Str, year: Int) -> List<Text> {
  line = report.lines().first_where(each => each.starts_with("{year} ")) else return []
  all = columns(line)
  all[2..6] + all[10..]
}

test "someone who is still working is paid for what they expect to earn" {
  scheme = Scheme.from_json(sample_scheme)
  record = Record.from_json(working_record)
  expect amounts(scheme, record) == [3_568, 6_942, 12_303, 4_506, 0, 0, 27_319]

  text = report_of(scheme, record)
  expect not text.contains("Check the record")
  for year in 2023..=2025 {
    expect cells(text, year) == ["-", "600 000", "-", "600 000", "best year, expected earnings"]
  }

  for year in 2026..=2028 {
    expect cells(text, year) == ["-", "300 000", "-", "300 000", "expected earnings"]
  }
}

test "care lifts expected earnings like any others" {
  scheme = Scheme.from_json(sample_scheme)
  var record = Record.from_json(working_record)
  record.caregiving.push(Caregiving { kind: :adult, from: 2025, to: 2026 })
  expect estimate_pension(scheme, record).monthly == 27_511

  text = report_of(scheme, record)
  expect cells(text, 2025)
    == ["-", "600 000", "576 522", "600 000", "best year, care adds nothing, expected earnings"]
  expect cells(text, 2026)
    == ["-", "300 000", "576 522", "576 522", "lifted by care, expected earnings"]
}

// The cells of each line of the comparison, below its heading and its columns' names.
fn compared(record: Record, scheme_json: Str = sample_scheme) -> List<List<Text>> {
  text = when_to_retire(record, compare_dates(Scheme.from_json(scheme_json), record))
  text.lines()[2..].map(line => columns(line))
}

test "earlier and later dates are compared with the one on record" {
  lines = compared(Record.from_json(working_record))
  expect lines.size == 15
  expect [0, 5, 8, 9, 14].map(at => lines[at].join(" | ")) == [
    "2021-03 | 62 years | 0 | 14 998 | 0 | -12 321 | 80 years 4 months",
    "2026-03 | 67 years | 3 | 21 709 | 0 | -5 610 | 82 years 10 months",
    "2029-03 | 70 years | 6 | 26 919 | 0 | -400 | 87 years 1 month",
    "2029-06 | 70 years 3 months | 6 | 27 319 | 0 | 0 | as on record",
    "2034-03 | 75 years | 11 | 40 361 | 0 | 13 042 | 85 years",
  ]
}

test "a date in January has one more year than the birthday a month before it" {
  lines = compared(Record {
    ..Record.from_json(working_record),
    born: month("1959-12"),
    retires: month("2027-01"),
  })

  expect lines[5..8].map(line => line.join(" | ")) == [
    "2026-12 | 67 years | 3 | 21 709 | 0 | -462 | 71 years",
    "2027-01 | 67 years 1 month | 4 | 22 171 | 0 | 0 | as on record",
    "2027-12 | 68 years | 4 | 23 182 | 0 | 1 011 | 88 years 2 months",
  ]
}

test "a date that's refused gives its reason, and the other lines stand" {
  var record = Record.from_json(sample_record)
  record.expected = [ExpectedEarnings { from: 2022, amount: 500_000 }]
  expect estimate_pension(Scheme.from_json(sample_scheme), record).monthly == 16_260

  lines = compared(record)
  expect lines[..3].map(line => line[3]) == ["14 998", "16 044", "16 260"]
  reason = "the record has both an earnings row and an expected period for 2022"
  expect lines[3..].map(line => line.join(" | "))
    == List.filled_by(12, i => "{2023 + i}-03 | {64 + i} years | {reason}")
}

test "waiting doesn't pay while the top-up absorbs it" {
  lines = compared(Record {
    born: month("1963-05"),
    retires: month("2025-05"),
    earnings: [],
    expected: [ExpectedEarnings { from: 1985, amount: 384_000 }],
    residence: [Stay { from: month("1963-05") }],
  })

  expect lines.size == 14
  expect lines[0][6] == "as on record"
  expect lines[..8].all(line => line[3] == "20 200")
  expect lines[0][4] == "8 688" and lines[7][4] == "1 432"
  expect lines[8][3] == "20 376"
  expect lines[1..13].all(line => line[6] == "not by 100")
  expect lines[13].join(" | ")
    == "2038-05 | 75 years | 53 | 31 461 | 0 | 11 261 | 98 years 4 months"
}

test "waiting doesn't pay if both dates pay nothing" {
  record = Record {
    born: month("1959-03"),
    retires: month("2022-06"),
    earnings: [],
    residence: [Stay { from: month("2017-07") }],
  }

  expect compared(record)[..4].map(line => line.join(" | ")) == [
    "2021-03 | 62 years | 0 | 0 | 0 | 0 | not by 100",
    "2022-03 | 63 years | 0 | 0 | 0 | 0 | not by 100",
    "2022-06 | 63 years 3 months | 0 | 0 | 0 | 0 | as on record",
    "2023-03 | 64 years | 0 | 2 862 | 2 336 | 2 862 | 64 years",
  ]

  lines = json.parse(choices_json(compare_dates(Scheme.from_json(sample_scheme), record)))
  ages = lines.root().items().map(line => line.at("break_even_months").json())
  expect ages[..4] == ["null", "null", "null", "768"]
}

test "waiting doesn't pay if both pensions are rounded to nothing" {
  record = Record {
    born: month("1963-05"),
    retires: month("2030-05"),
    earnings: [Earnings { year: 2020, amount: 400_000 }],
    residence: [],
  }

  expect compared(record)[4..7].map(line => line[3]) == ["452", "476", "500"]
  lines = compared(record, sample_rounding_to("1000"))
  expect lines[4..7].map(line => line.join(" | ")) == [
    "2029-05 | 66 years | 0 | 0 | 0 | 0 | not by 100",
    "2030-05 | 67 years | 0 | 0 | 0 | 0 | as on record",
    "2031-05 | 68 years | 0 | 1 000 | 0 | 1 000 | 68 years",
  ]
}

fn rounding_to(step: Str) -> Scheme { Scheme.from_json(sample_rounding_to(step)) }

// The cells of the report's lines from the top-up to the end of the components.
fn last_components(scheme: Scheme, record: Record) -> List<Text> {
  text = report_of(scheme, record)
  (top, _) = text.cut_text("\n\nFORMULAS")
  top.lines()[9..].map(line => columns(line).join(" | "))
}

test "a rounded pension has the difference as a sixth component" {
  scheme = rounding_to("100")
  record = Record.from_json(sample_record)
  expect amounts(scheme, record) == [3_185, 5_550, 10_622, -3_097, 0, 40, 16_300]
  expect report_of(scheme, record).starts_with("Monthly pension: 16 300 kr\n")
}

test "the report lists the rounding after the top-up, even if it's 0" {
  (step, rounding, monthly) = each(
    ("100", "40 | 16 260 to the nearest 100", "16 300"),
    ("1000", "-260 | 16 260 to the nearest 1 000", "16 000"),
    ("40", "20 | 16 260 to the nearest 40", "16 280"),
    ("10", "0 | 16 260 to the nearest 10", "16 260"),
    ("1", "0 | 16 260 to the nearest 1", "16 260"),
  )

  expect last_components(rounding_to(step), Record.from_json(sample_record)) == [
    "Guaranteed top-up | 0 | the minimum is 15 066",
    "Rounding | {rounding}",
    "Monthly pension | {monthly}",
  ]
}

test "a pension of 0 stays 0 when it's rounded" {
  record = Record { born: month("1963-05"), retires: month("2025-05"), earnings: [], residence: [] }
  expect amounts(rounding_to("100"), record) == [0, 0, 0, 0, 0, 0, 0]
  expect last_components(rounding_to("100"), record)[1] == "Rounding | 0 | 0 to the nearest 100"
}

test "the comparison goes by the rounded pensions" {
  record = Record.from_json(working_record)
  expect amounts(rounding_to("100"), record) == [3_568, 6_942, 12_303, 4_506, 0, -19, 27_300]

  lines = compared(record, sample_rounding_to("100"))
  expect lines.size == 15
  expect [3, 9, 14].map(at => lines[at].join(" | ")) == [
    "2024-03 | 65 years | 1 | 18 600 | 0 | -8 700 | 81 years 6 months",
    "2029-06 | 70 years 3 months | 6 | 27 300 | 0 | 0 | as on record",
    "2034-03 | 75 years | 11 | 40 400 | 0 | 13 100 | 84 years 11 months",
  ]
}

test "a minimum that's rounded up is the same at every date, so waiting never pays" {
  record = Record {
    born: month("1963-05"),
    retires: month("2030-05"),
    earnings: [],
    residence: [Stay { from: month("1963-05") }],
  }

  lines = compared(record, sample_rounding_to("1000"))
  expect lines.size == 14 and lines[5][0] == "2030-05"
  for at, line in lines {
    expect line[3..6] == ["21 000", "20 200", "0"]
    expect line[6] == if at == 5 { "as on record" } else { "not by 100" }
  }
}
