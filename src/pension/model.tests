// A plain model of the whole estimate, for any scheme. It follows README.md, reads the fields of a
// scheme and a record, and calls nothing in the library.
import random
import time { YearMonth }
import ./drawn { covers, draw_case }
import ./estimate { Components, Contribution, Estimate, Working, YearLine, estimate_pension }
import ./helpers { report_of, warnings_in }
import ./record { Record }
import ./scheme { Scheme }
import ./units { FourPlaces }
import ./valuation { Standing, ValuedYear }

pub fn nearest(a: Int, b: Int) -> Int { (2 * a + b) / (2 * b) }

fn scaled(amount: Int, factor: FourPlaces) -> Int { nearest(amount * factor.units, 10_000) }

fn serial(month: YearMonth) -> Int { 12 * month.year + month.month - 1 }

pub fn g_in(scheme: Scheme, year: Int) -> Int {
  scheme.valuation.base_amounts.filter(row => row.year == year)[0].amount
}

fn model_year(scheme: Scheme, record: Record, year: Int) -> ValuedYear {
  tables = scheme.valuation
  earnings = record.earnings.filter(row => row.year == year).sum(row => row.amount)
  kinds = record.caregiving.filter(care => care.from <= year <= care.to).map(care => care.kind)
  standing: Standing = if year >= record.retires.year {
    :retired
  } else if year < record.born.year + tables.earning_ages.from {
    :too_young
  } else if year > record.born.year + tables.earning_ages.to {
    :too_old
  } else if year < (tables.first_year else 0) {
    :before_scheme
  } else {
    :counted
  }

  listed = ValuedYear { year, standing, earnings, gave_care: kinds.size > 0 }
  if standing != :counted { return listed }
  g = g_in(scheme, tables.year)
  expected = record.expected.filter(period => covers(period, year)).sum(period => period.amount)
  revalued = if expected > 0 { expected } else { nearest(earnings * g, g_in(scheme, year)) }
  credits = tables.care_credits.filter(row => kinds.has(row.kind) and row.from <= year <= row.to)
  care_credit = credits.map(row => scaled(g, row.level)).max() else 0
  ValuedYear { ..listed, expected, revalued, care_credit, value: max(revalued, care_credit) }
}

// The year of each month of residence.
pub fn model_residence(scheme: Scheme, record: Record) -> List<Int> {
  var lived = Set<Int>()
  for stay in record.residence {
    for month in serial(stay.from)..=serial(stay.to else record.retires) { lived.add(month) }
  }

  ages = scheme.residence.ages
  months = lived.filter(month => month < serial(record.retires))
  months.map(month => month / 12).filter(year => ages.from <= year - record.born.year <= ages.to)
}

fn model_old_accrual(scheme: Scheme, value: Int) -> Int {
  formula = scheme.old_formula
  g = g_in(scheme, scheme.valuation.year)
  bend = scaled(g, formula.bend)
  lower = min(value, bend) - scaled(g, formula.floor)
  upper = value.clamp(bend, scaled(g, formula.ceiling)) - bend
  nearest(lower * formula.rate.units + upper * formula.upper_rate.units, 10_000)
}

fn model_shares(amount: Int, accruals: [Int]) -> List<Contribution> {
  whole = max(accruals.sum(), 1)
  var shares = accruals.map(accrual => Contribution { accrual, monthly: amount * accrual / whole })
  left = amount - shares.sum(share => share.monthly)
  order = List.filled_by(accruals.size, i => i).sorted_by(i => -(amount * accruals[i] % whole))
  for i in order[..left] { shares[i].monthly += 1 }
  shares
}

fn model_age_factor(scheme: Scheme, age_in_months: Int) -> FourPlaces {
  rows = scheme.age_factors.filter(row => row.age >= age_in_months / 12).sorted_by(row => row.age)
  step = rows[1].factor.units - rows[0].factor.units
  FourPlaces.units(nearest(12 * rows[0].factor.units + step * (age_in_months % 12), 12))
}

// Takes the nearest of the multiples on either side that meet the minimum, or the higher in a tie.
fn model_rounding(scheme: Scheme, amount: Int, minimum: Int) -> Int {
  step = scheme.round_to else return 0
  below = amount - amount % step
  allowed = [below, below + step].filter(paid => paid >= minimum)
  allowed.sorted_by(paid => ((paid - amount).abs(), -paid))[0] - amount
}

// Goes through every year that a drawn entry can be in.
fn model_warnings(scheme: Scheme, record: Record) -> List<Text> {
  ages = scheme.valuation.earning_ages
  life = List.filled_by(200, age => record.born.year + age)
  earned = life.filter(year => record.earnings.any(row => row.year == year and row.amount != 0))
  cared = life.filter(year => record.caregiving.any(care => care.from <= year <= care.to))
  starts = record.expected.filter(period => period.amount != 0).map(period => period.from)
  retired = life.filter(year => year > record.retires.year)
  childhood = life[..ages.from]
  old_age = life[ages.to + 1..]
  stays = record.residence
  arrived = stays.map(stay => stay.from).sorted().last_where(at => retired.has(at.year))
  left = stays.filter_map(stay => stay.to).sorted().last_where(at => retired.has(at.year))
  too_young = "before the year of turning {ages.from}"
  too_old = "after the year of turning {ages.to}"

  lines: List<Text?> = [
    retired.last_where(y => earned.has(y)).map(y => "earnings in {y} are after retirement"),
    retired.last_where(y => cared.has(y)).map(y => "care in {y} is after retirement"),
    arrived.map(at => "a stay from {at} is after retirement"),
    left.map(at => "a stay to {at} ends after retirement"),
    childhood.first_where(y => earned.has(y)).map(y => "earnings in {y} are {too_young}"),
    childhood.first_where(y => cared.has(y)).map(y => "care in {y} is {too_young}"),
    old_age.last_where(y => starts.has(y)).map(y => "expected earnings from {y} are {too_old}"),
  ]
  lines.filter_map(line => line.map(words => "Check the record: {words}."))
}

fn model(scheme: Scheme, record: Record) -> Estimate {
  g = g_in(scheme, scheme.valuation.year)
  born = record.born.year
  ends = record.earnings.map(row => row.year) + record.caregiving.map(care => care.to)
  last = max(ends.max() else 0, record.retires.year)
  life = List.filled_by(last - born + 1, age => model_year(scheme, record, born + age))
  cohort = scheme.cohorts.filter(row => row.from <= born <= row.to)[0]

  rules = scheme.residence
  lived = model_residence(scheme, record)
  full = 12 * rules.full_years
  credited_months = if lived.size >= 12 * rules.qualifying_years {
    min(lived.size, full)
  } else {
    0
  }

  full_minimum = if rules.minimum_year is some(year) {
    nearest(rules.full_minimum * g, g_in(scheme, year))
  } else {
    rules.full_minimum
  }

  minimum = (full_minimum * credited_months + full - 1) / full

  formula = scheme.old_formula
  basic_monthly = nearest(scaled(g, formula.basic_pension) * credited_months, 12 * full)
  qualifying = life.filter(each => each.value > scaled(g, formula.floor))
  best = copy qualifying.sorted_by(each => -each.value).first_items(formula.best_years)
  old_accruals =
    life.map(each => if best.has(each) { model_old_accrual(scheme, each.value) } else { 0 })
  best_years_monthly = nearest(
    old_accruals.sum() * min(qualifying.size, formula.full_years),
    max(best.size, 1) * formula.full_years * 12,
  )

  ceiling = scaled(g, scheme.new_formula.ceiling)
  new_accruals = life.map(each => scaled(min(each.value, ceiling), scheme.new_formula.rate))
  all_years_monthly = nearest(new_accruals.sum() * 10_000, cohort.divisor.units * 12)

  basic_pension = scaled(basic_monthly, 1 - cohort.new_share)
  best_years = scaled(best_years_monthly, 1 - cohort.new_share)
  all_years = scaled(all_years_monthly, cohort.new_share)
  blended = basic_pension + best_years + all_years
  age_in_months = serial(record.retires) - serial(record.born)
  age_factor = model_age_factor(scheme, age_in_months)
  adjusted = scaled(blended, age_factor)
  top_up = max(minimum - adjusted, 0)
  rounding = model_rounding(scheme, adjusted + top_up, minimum)

  from_best = model_shares(best_years, old_accruals)
  from_all = model_shares(all_years, new_accruals)
  Estimate {
    monthly: adjusted + top_up + rounding,
    warnings: model_warnings(scheme, record),
    components: Components {
      basic_pension,
      best_years,
      all_years,
      age_adjustment: adjusted - blended,
      top_up,
      rounding,
    },
    working: Working {
      base_amount: g,
      resident_months: lived.size,
      credited_months,
      basic_monthly,
      years_above_floor: qualifying.size,
      best_years_monthly,
      balance: new_accruals.sum(),
      divisor: cohort.divisor,
      all_years_monthly,
      new_share: cohort.new_share,
      blended,
      age_in_months,
      age_factor,
      adjusted,
      minimum,
    },
    years: List.filled_by(life.size, age => YearLine {
      valued: life[age],
      resident_months: lived.count(year => year == born + age),
      is_best: best.has(life[age]),
      best_years: from_best[age],
      all_years: from_all[age],
    }),
  }
}

test "every figure of an estimate matches the model, under any scheme" (seed: Int) {
  var rng = random.new(seed)
  (scheme, record) = draw_case(edit rng)
  expect estimate_pension(scheme, record) == model(scheme, record)
}

test "the report points out just the entries that the model does, under any scheme" (seed: Int) {
  var rng = random.new(seed)
  (scheme, record) = draw_case(edit rng)
  expect warnings_in(report_of(scheme, record)) == model_warnings(scheme, record)
}

test "the drawn cases bring each warning, and often don't" {
  (entry, when) = each(
    ("earnings in", "after"),
    ("care in", "after"),
    ("a stay from", "after"),
    ("a stay to", "after"),
    ("earnings in", "before"),
    ("care in", "before"),
    ("expected earnings from", "after"),
  )

  warned = List.filled_by(200, seed => {
    var rng = random.new(seed)
    (scheme, record) = draw_case(edit rng)
    model_warnings(scheme, record).any(line => line.contains(entry) and line.contains(when))
  })

  expect 5 <= warned.count(is_warned => is_warned) <= 180
}
