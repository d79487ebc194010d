import random
import ./drawn { draw_case }
import ./fixtures { month, person, toy_scheme }
import ./scheme { AgeFactor, Cohort }

fn catches_up(earlier: (Size, Kroner), later: (Size, Kroner)) -> Size? {
  break_even(
    Payments { from: earlier.0, monthly: earlier.1 },
    Payments { from: later.0, monthly: later.1 },
  )
}

test "waiting has paid once the two sums are equal" {
  expect catches_up((800, 100), (810, 200)) == 820
  expect catches_up((800, 101), (810, 200)) == 821
  expect catches_up((800, 100), (810, each(0, 99, 100))) is none
}

test "waiting pays at once if only the earlier date pays nothing" {
  expect catches_up((800, 0), (810, 1)) == 810
  expect catches_up((800, 0), (each(810, 1_200), 0)) is none
}

test "the last age that's tried is 100 years 0 months" {
  expect catches_up((800, 399), (801, 400)) == 1_200
  expect catches_up((800, 400), (801, 401)) is none
  expect catches_up((800, 0), (1_200, 1)) == 1_200
  expect catches_up((800, 0), (each(1_201, 1_800), 1)) is none
}

test "the largest pensions are compared exactly" {
  expect catches_up((0, 500_000_000_000_000_001), (500, 1_000_000_000_000_000_000)) == 1_001
}

fn with_ages(ages: [Int]) -> Scheme {
  Scheme { ..toy_scheme(), age_factors: ages.map(age => AgeFactor { age, factor: 1 }) }
}

test "each date comes once and in order, and a repeated age is refused by itself" {
  choices = compare_dates(with_ages([70, 62, 67, 0, 62]), person([]))
  expect choices.map(choice => "{choice.retires}") == ["1958-04", "2020-04", "2025-04", "2028-04"]
  expect choices[1].outcome == :refused(:repeated(:age_factor(62)))
  expect choices[each(0, 2, 3)].outcome is :paid(_)
}

test "the comparison is refused if the record's own date is" {
  expect compare_dates(with_ages([]), person([])) fails Problem.missing(:age_factor(67))
  expect compare_dates(with_ages([66, 68]), person([])) fails Problem.missing(:age_factor(67))
}

test "dates past 9999 are left out" {
  var scheme = toy_scheme()
  scheme.cohorts.push(Cohort { from: 9936, to: 9936, new_share: 1, divisor: 20 })
  record = Record { born: month("9936-12"), retires: month("9999-01"), earnings: [], residence: [] }
  expect compare_dates(scheme, record).map(choice => "{choice.retires}")
    == ["9998-12", "9999-01", "9999-12"]
}

// Pays both pensions month by month. Each is an age and a monthly amount.
fn model_break_even(one: (Int, Int), other: (Int, Int)) -> Int? {
  if one.0 == other.0 or (one.1 == 0 and other.1 == 0) { return none }
  (earlier, later) = if one.0 < other.0 { (one, other) } else { (other, one) }
  var ahead = 0
  for age in 0..=1_200 {
    if age >= later.0 and ahead >= 0 { return age }
    if age >= earlier.0 { ahead -= earlier.1 }
    if age >= later.0 { ahead += later.1 }
  }

  none
}

test "each line is what the record gets with that date, under any scheme" (seed: Int) {
  var rng = random.new(seed)
  (drawn, record) = draw_case(edit rng)
  own_age = record.born.months_until(record.retires)
  var scheme = copy drawn
  scheme.age_factors.retain(row => (12 * row.age - own_age).abs() < 12 or rng.below(8) == 0)
  own = estimate_pension(scheme, record).monthly

  choices = compare_dates(scheme, record)
  birthdays =
    scheme.age_factors.map(row => YearMonth { ..record.born, year: record.born.year + row.age })
  expect choices.map(choice => choice.retires)
    == (birthdays.filter(date => date != record.retires) + [record.retires]).sorted()

  for choice in choices {
    age = record.born.months_until(choice.retires)
    expect choice.age_in_months == age
    dated = Record { ..record, retires: choice.retires }
    estimate = estimate_pension(scheme, dated) catch problem {
      expect choice.outcome == :refused(problem)
      continue
    }

    expect choice.outcome == :paid(Pension {
      expected_years: estimate.years.count(line => line.valued.expected != 0),
      monthly: estimate.monthly,
      top_up: estimate.components.top_up,
      change: estimate.monthly - own,
      break_even_months: model_break_even((age, estimate.monthly), (own_age, own)),
    })
  }
}
