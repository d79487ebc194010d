// Draws a whole scheme and a life under it from a seed. Every figure varies, the valuation year
// too, and the tables have each row that the life needs. So these cases catch code that's only
// right for figures like the sample's. A failure shrinks to nothing simpler than a seed, though,
// and most of the schemes are far from any real one. sample_lives.tests makes up for both.
import random { Rng }
import time { Year, YearMonth }
import ./all_years { NewFormula }
import ./best_years { OldFormula }
import ./estimate { estimate_pension }
import ./record { CareKind, Caregiving, Earnings, ExpectedEarnings, Record, Stay }
import ./residence { ResidenceRules }
import ./scheme { AgeFactor, Cohort, RoundingStep, Scheme }
import ./units { Ages, FourPlaces }
import ./valuation { BaseAmountRow, CareCredit, Valuation }

// No earnings row, care or stay is at a higher age than this, and neither is any age in a scheme.
// An expected period may start or end much later, where it doesn't count and needs no row.
const oldest = 90

pub fn between(edit rng: Rng, low: Int, high: Int) -> Int { low + rng.below(high - low + 1) }

// Often one of the two ends.
fn figure(edit rng: Rng, low: Int, high: Int) -> Int {
  match rng.below(12) {
    0 => low
    1 => high
    else => between(edit rng, low, high)
  }
}

fn rate(edit rng: Rng) -> FourPlaces { FourPlaces.units(figure(edit rng, 0, 10_000)) }

// Often a whole number, so that years tie, and land on the formulas' bounds.
fn multiple(edit rng: Rng, most: Int) -> FourPlaces {
  units = figure(edit rng, 0, most * 10_000)
  FourPlaces.units(if rng.below(2) == 0 { units - units % 10_000 } else { units })
}

fn ages(edit rng: Rng) -> Ages {
  Ages { from: figure(edit rng, 0, 30), to: figure(edit rng, 30, oldest) }
}

// G may fall as well as rise. If it's only a few kroner, rounding decides much of the answer. The
// valuation year's row ends up first.
fn valuation(edit rng: Rng, born: Int) -> Valuation {
  low = [1, 50, 100_000, 100_000, 5_000_000][rng.below(5)]
  var base_amounts = List<BaseAmountRow>()
  for year in born - 10..=born + oldest + 10 {
    base_amounts.push(BaseAmountRow { year, amount: between(edit rng, low, 2 * low) })
  }

  var care_credits = List<CareCredit>()
  for kind in CareKind.all {
    change = born + between(edit rng, 1, oldest)
    care_credits.push(CareCredit { kind, from: born, to: change - 1, level: multiple(edit rng, 8) })
    care_credits.push(CareCredit { kind, from: change, level: multiple(edit rng, 8) })
  }

  rng.shuffle(edit base_amounts)
  rng.shuffle(edit care_credits)
  Valuation {
    year: base_amounts[0].year,
    first_year: if rng.below(2) == 0 { born + figure(edit rng, -5, 60) } else { none },
    base_amounts,
    earning_ages: ages(edit rng),
    care_credits,
  }
}

fn old_formula(edit rng: Rng) -> OldFormula {
  full_years = figure(edit rng, 1, 50)
  floor = multiple(edit rng, 3)
  bend = floor + multiple(edit rng, 6)
  OldFormula {
    basic_pension: multiple(edit rng, 3),
    best_years: figure(edit rng, 1, full_years),
    full_years,
    floor,
    bend,
    ceiling: bend + multiple(edit rng, 6),
    rate: rate(edit rng),
    upper_rate: rate(edit rng),
  }
}

fn minimum_year(edit rng: Rng, tables: Valuation) -> Year? {
  match rng.below(4) {
    0 => none
    1 => tables.year
    else => rng.choice(tables.base_amounts)?.year
  }
}

fn residence_rules(edit rng: Rng, tables: Valuation) -> ResidenceRules {
  full_years = figure(edit rng, 1, 50)
  ResidenceRules {
    ages: ages(edit rng),
    qualifying_years: figure(edit rng, 0, full_years),
    full_years,
    full_minimum: figure(edit rng, 0, tables.base_amounts[0].amount),
    minimum_year: minimum_year(edit rng, tables),
  }
}

// With a small step, a pension is often just halfway between two multiples.
fn round_to(edit rng: Rng) -> RoundingStep? {
  if rng.below(2) == 0 { figure(edit rng, 1, [10, 1_000][rng.below(2)]) } else { none }
}

fn scheme(edit rng: Rng, born: Int) -> Scheme {
  from = born - rng.below(3)
  to = born + rng.below(3)
  var cohorts = List<Cohort>()
  for (first, last) in [(from - 5, from - 1), (from, to), (to + 1, to + 5)] {
    divisor = FourPlaces.units(figure(edit rng, 10_000, 300_000))
    cohorts.push(Cohort { from: first, to: last, new_share: rate(edit rng), divisor })
  }

  var age_factors = List<AgeFactor>()
  for age in 0..=oldest {
    age_factors.push(AgeFactor { age, factor: multiple(edit rng, 3) })
  }

  rng.shuffle(edit cohorts)
  rng.shuffle(edit age_factors)
  tables = valuation(edit rng, born)
  Scheme {
    name: "Drawn figures",
    round_to: round_to(edit rng),
    valuation: tables,
    old_formula: old_formula(edit rng),
    new_formula: NewFormula { rate: rate(edit rng), ceiling: multiple(edit rng, 12) },
    cohorts,
    age_factors,
    residence: residence_rules(edit rng, tables),
  }
}

fn later(month: YearMonth, months: Int) -> YearMonth {
  month.plus_months(months) else panic("a drawn life ends before 9999")
}

pub fn draw_care(edit rng: Rng, born: YearMonth) -> Caregiving {
  age = between(edit rng, 0, oldest)
  Caregiving {
    kind: CareKind.all[rng.below(2)],
    from: born.year + age,
    to: born.year + min(age + rng.below(15), oldest),
  }
}

pub fn draw_stay(edit rng: Rng, born: YearMonth) -> Stay {
  from = later(born, figure(edit rng, 0, 70 * 12))
  Stay { from, to: if rng.below(4) == 0 { none } else { later(from, figure(edit rng, 0, 240)) } }
}

// The periods don't overlap each other.
fn expected_periods(edit rng: Rng, born: Int, g: Int) -> List<ExpectedEarnings> {
  var periods = List<ExpectedEarnings>()
  if rng.below(2) == 0 { return periods }

  var from = born + figure(edit rng, 0, 50)
  for _ in 0..between(edit rng, 1, 8) {
    to = from + figure(edit rng, 0, 12)
    amount = multiple(edit rng, 14).units * g / 10_000
    periods.push(ExpectedEarnings { from, to, amount })
    from = to + between(edit rng, 1, 3)
  }

  if rng.below(2) == 0 { periods[periods.size - 1].to = none }
  rng.shuffle(edit periods)
  periods
}

pub fn covers(period: ExpectedEarnings, year: Int) -> Bool {
  period.from <= year <= (period.to else 9999)
}

fn record(edit rng: Rng, born: YearMonth, tables: Valuation) -> Record {
  youngest = if rng.below(8) == 0 { 0 } else { 55 * 12 }
  retires = later(born, figure(edit rng, youngest, 80 * 12))
  expected = expected_periods(edit rng, born.year, tables.base_amounts[0].amount)

  earning_percent = figure(edit rng, 0, 100)
  var earnings = List<Earnings>()
  for row in tables.base_amounts {
    if not (0 <= row.year - born.year <= oldest) or rng.below(100) >= earning_percent { continue }

    // Before retirement, a row that shares its year with a period could get the record refused.
    if row.year < retires.year and expected.any(period => covers(period, row.year)) { continue }
    amount = multiple(edit rng, 14).units * row.amount / 10_000
    earnings.push(Earnings { year: row.year, amount })
  }

  // Chance alone seldom has care lift a year of expected earnings.
  var caregiving = List<Caregiving>(), residence = List<Stay>()
  if expected.first()?.from is some(year) and year - born.year <= oldest and rng.below(2) == 0 {
    caregiving.push(Caregiving { kind: :adult, from: year, to: year })
  }

  for _ in 0..rng.below(5) { caregiving.push(draw_care(edit rng, born)) }
  for _ in 0..rng.below(5) { residence.push(draw_stay(edit rng, born)) }
  Record { born, retires, earnings, expected, caregiving, residence }
}

pub fn draw_case(edit rng: Rng) -> (Scheme, Record) {
  born = YearMonth { year: between(edit rng, 1880, 2060), month: between(edit rng, 1, 12) }
  drawn = scheme(edit rng, born.year)
  life = record(edit rng, born, drawn.valuation)
  (drawn, life)
}

// Otherwise the tests that draw cases could pass on lives that earn next to nothing.
test "the drawn cases reach each part of the calculation" {
  cases = List.filled_by(1_000, seed => {
    var rng = random.new(seed)
    draw_case(edit rng)
  })

  made = cases.map(((scheme, record)) => (scheme, estimate_pension(scheme, record)))
  reached = [
    made.count(((s, _)) => s.valuation.year < 2025),
    made.count(((s, _)) => s.valuation.year > 2025),
    made.count(((_, e)) => e.components.top_up > 0),
    made.count(((_, e)) => e.components.rounding < 0),
    made.count(((s, e)) => s.round_to is some(step) and 0 < 2 * e.components.rounding <= step),
    made.count(((s, e)) => s.round_to is some(step) and 2 * e.components.rounding > step),
    made.count(((s, e)) => e.working.minimum > s.residence.full_minimum),
    made.count(((s, e)) => e.working.minimum > 0 and s.residence.minimum_year is none),
    made.count(((_, e)) => e.components.best_years > 0 and e.components.all_years > 0),
    made.count(((_, e)) => e.working.resident_months > e.working.credited_months > 0),
    made.count(((_, e)) => e.working.resident_months > e.working.credited_months == 0),
    made.count(((s, e)) => e.working.years_above_floor > s.old_formula.full_years),
    made.count(((s, e)) => 0 < e.working.years_above_floor < s.old_formula.best_years),
    made.count(((_, e)) => e.years.any(y => y.is_best and y.valued.value > y.valued.revalued)),
    made.count(((_, e)) => e.years.any(y => y.valued.standing == :too_old)),
    made.count(((_, e)) => e.years.any(y => y.is_best and y.valued.expected > 0)),
    made.count(((_, e)) => e.years.any(y => y.valued.value > y.valued.expected > 0)),
    made.count(
      ((_, e)) => e.years.any(y => y.valued.standing == :before_scheme and y.valued.gave_care)
    ),
  ]

  expect reached.filter(count => count < 50) == []
}
