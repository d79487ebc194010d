// Changes a generated record or scheme, and looks for the harm that must never happen. Each test
// compares two estimates, so it would catch a mistake that the code shares with a model.
//
// A test that takes a `seed` draws its case from drawn.tests, and one that takes a `life` gets it
// from sample_lives.tests. Those files say what each kind catches that the other doesn't.
import random
import ./drawn { between, covers, draw_care, draw_case, draw_stay }
import ./estimate { Components, Estimate, estimate_pension }
import ./model { g_in, model_residence, nearest }
import ./record { CareKind, Earnings, ExpectedEarnings, Record }
import ./sample_lives { AgeInMonths, AgeInYears, Life, Wage, wide_scheme }
import ./scheme { Scheme }

fn expect_nothing_lower(scheme: Scheme, less: Record, more: Record) {
  before = estimate_pension(scheme, less)
  after = estimate_pension(scheme, more)
  expect after.monthly >= before.monthly
  for age, line in before.years { expect after.years[age].valued.value >= line.valued.value }
}

test "more care never lowers a year or the pension, under any scheme" (seed: Int) {
  var rng = random.new(seed)
  (scheme, record) = draw_case(edit rng)
  caregiving = record.caregiving + [draw_care(edit rng, record.born)]
  expect_nothing_lower(scheme, record, Record { ..record, caregiving })
}

test "more care never lowers a year or the pension" (
  life: Life,
  care: (CareKind, AgeInYears, AgeInYears),
) {
  more = Life { ..life, care: life.care + [care] }
  expect_nothing_lower(wide_scheme(), life.record(), more.record())
}

test "more earnings or residence never lower the pension, under any scheme" (seed: Int) {
  var rng = random.new(seed)
  (scheme, drawn) = draw_case(edit rng)

  // A row in a year of expected earnings would be refused.
  year = drawn.born.year + between(edit rng, 0, 80)
  record = Record { ..drawn, expected: drawn.expected.filter(period => not covers(period, year)) }

  earned = record.earnings.filter(row => row.year == year).sum(row => row.amount)
  amount = earned + between(edit rng, 1, 5 * g_in(scheme, year))
  earnings = record.earnings.filter(row => row.year != year) + [Earnings { year, amount }]
  expect_nothing_lower(scheme, record, Record { ..record, earnings })

  residence = record.residence + [draw_stay(edit rng, record.born)]
  expect_nothing_lower(scheme, record, Record { ..record, residence })
}

test "more earnings or residence never lower the pension" (
  life: Life,
  job: (AgeInYears, AgeInYears, Wage),
  stay: (AgeInMonths, AgeInMonths?),
) {
  scheme = wide_scheme()
  expect_nothing_lower(scheme, life.record(), Life { ..life, jobs: life.jobs + [job] }.record())
  expect_nothing_lower(scheme, life.record(), Life { ..life, stays: life.stays + [stay] }.record())
}

test "expecting more never lowers the pension, under any scheme" (seed: Int) {
  var rng = random.new(seed)
  (scheme, record) = draw_case(edit rng)
  var more = copy record
  for edit period in more.expected { period.amount += rng.below(period.amount + 2) }
  expect_nothing_lower(scheme, Record { ..record, expected: [] }, record)
  expect_nothing_lower(scheme, record, more)
}

test "a year pays the same if it's expected and not recorded, under any scheme" (seed: Int) {
  var rng = random.new(seed)
  (scheme, record) = draw_case(edit rng)
  g = g_in(scheme, scheme.valuation.year)
  var moved = Record { ..record, earnings: [] }
  for row in record.earnings {
    if rng.below(2) == 0 {
      moved.earnings.push(row)
    } else {
      amount = nearest(row.amount * g, g_in(scheme, row.year))
      moved.expected.push(ExpectedEarnings { from: row.year, to: row.year, amount })
    }
  }

  expect Estimate { ..estimate_pension(scheme, moved), warnings: [], years: [] }
    == Estimate { ..estimate_pension(scheme, record), warnings: [], years: [] }
}

test "years before the scheme began need no rows, and change no amount" (seed: Int) {
  var rng = random.new(seed)
  (drawn, record) = draw_case(edit rng)
  first = record.born.year + between(edit rng, 0, 90)
  var scheme = copy drawn
  scheme.valuation.first_year = first
  scheme.valuation.care_credits.retain(row => row.to >= first)
  scheme.valuation.base_amounts.retain(
    row => row.year >= first
      or row.year == drawn.valuation.year
      or row.year == drawn.residence.minimum_year
  )

  var trimmed = copy record
  trimmed.earnings.retain(row => row.year >= first)
  trimmed.caregiving.retain(care => care.to >= first)
  for edit care in trimmed.caregiving { care.from = max(care.from, first) }
  trimmed.expected.retain(period => (period.to else first) >= first)
  for edit period in trimmed.expected { period.from = max(period.from, first) }

  whole = estimate_pension(scheme, record)
  without = estimate_pension(scheme, trimmed)
  expect Estimate { ..whole, warnings: [], years: [] }
    == Estimate { ..without, warnings: [], years: [] }
  expect whole.working.resident_months == model_residence(scheme, record).size
}

test "a rounded pension is a multiple that meets the minimum, and nothing else changes" (
  seed: Int,
) {
  var rng = random.new(seed)
  (scheme, record) = draw_case(edit rng)
  step = between(edit rng, 1, 1_000)
  exact = estimate_pension(Scheme { ..scheme, round_to: none }, record)
  rounded = estimate_pension(Scheme { ..scheme, round_to: step }, record)
  expect rounded.monthly % step == 0
  expect rounded.monthly >= exact.working.minimum

  components = Components { ..exact.components, rounding: rounded.monthly - exact.monthly }
  expect rounded == Estimate { ..exact, monthly: rounded.monthly, components }
}

test "the order of a record doesn't matter, nor do stays or care that are repeated" (life: Life) {
  record = life.record()
  untidy = Record {
    ..record,
    earnings: record.earnings.reversed(),
    caregiving: record.caregiving.reversed() + record.caregiving,
    residence: record.residence.reversed() + record.residence,
  }

  expect estimate_pension(wide_scheme(), untidy) == life.estimate()
}
