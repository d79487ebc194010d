// Lives under the sample scheme, which Stet generates from the type `Life`. Unlike the cases in
// drawn.tests, they meet the limits of a realistic scheme, and one that fails is shrunk to a few
// jobs and stays. They have no expected earnings, and the scheme never varies.
import time { YearMonth }
import ./estimate { Components, Estimate, estimate_pension }
import ./fixtures { sample_scheme }
import ./record { CareKind, Caregiving, Earnings, Record, Stay }
import ./scheme { Scheme }
import ./valuation { BaseAmountRow }

type BirthYear = Int where 1952 <= it <= 1964
type MonthOfYear = Int where 0 <= it <= 11
type MonthsPast62 = Int where 0 <= it <= 156
pub type AgeInYears = Int where 0 <= it <= 79
pub type AgeInMonths = Int where 0 <= it <= 959
pub type Wage = Int where 0 <= it <= 130

// A wage is in tenths of that year's G, so that years often tie, and land on the formulas' bounds.
pub data Life {
  born: BirthYear,
  birth_month: MonthOfYear,
  retires_at: MonthsPast62,
  jobs: List<(AgeInYears, AgeInYears, Wage)>,
  care: List<(CareKind, AgeInYears, AgeInYears)>,
  stays: List<(AgeInMonths, AgeInMonths?)>,
}

fn base_amount(year: Int) -> Int { 3_000 + 25 * (year - 1950) * (year - 1950) }

// The sample scheme, with base amounts for every year that a Life can have.
pub fn wide_scheme() -> Scheme {
  var scheme = Scheme.from_json(sample_scheme)
  scheme.valuation.base_amounts =
    List.filled_by(100, i => BaseAmountRow { year: 1950 + i, amount: base_amount(1950 + i) })
  scheme
}

fn is_between(n: Int, a: Int, b: Int) -> Bool { min(a, b) <= n <= max(a, b) }

fn Life.earned(self, age: Int) -> Int {
  wage = @jobs.filter(job => is_between(age, job.0, job.1)).map(job => job.2).max() else 0
  wage * base_amount(@born + age) / 10
}

fn Life.month(self, age_in_months: Int) -> YearMonth {
  months = @birth_month + age_in_months
  YearMonth { year: @born + months / 12, month: months % 12 + 1 }
}

pub fn Life.record(self) -> Record {
  Record {
    born: @month(0),
    retires: @month(62 * 12 + @retires_at),
    earnings: List
      .filled_by(80, age => Earnings { year: @born + age, amount: @earned(age) })
      .filter(row => row.amount > 0),
    caregiving: @care.map(((kind, a, b)) => Caregiving {
      kind,
      from: @born + min(a, b),
      to: @born + max(a, b),
    }),
    residence: @stays.map(((a, b)) => Stay {
      from: @month(min(a, b else a)),
      to: b.map(end => @month(max(a, end))),
    }),
  }
}

pub fn Life.estimate(self) -> Estimate { estimate_pension(wide_scheme(), @record()) }

// This model has the sample scheme's figures written into it, and calls nothing in the library. So
// unlike the one in model.tests, it notices a figure of scheme.json that's read into the wrong
// field.
fn nearest(a: Int, b: Int) -> Int { (2 * a + b) / (2 * b) }

const g = base_amount(2025)

fn Life.model_values(self) -> List<Int> {
  var values = List<Int>()
  for age in 13..=75 {
    year = @born + age
    if year >= @month(62 * 12 + @retires_at).year { break }
    if year < 1967 { continue }
    var value = nearest(@earned(age) * g, base_amount(year))
    for (kind, a, b) in @care {
      if is_between(age, a, b) and (kind == :child or year >= 1992) {
        value = max(value, if year < 2010 { 4 * g } else { nearest(9 * g, 2) })
      }
    }

    values.push(value)
  }

  values
}

fn Life.model_residence(self) -> Int {
  var lived = Set<Int>()
  for (a, b) in @stays {
    for month in 0..62 * 12 + @retires_at {
      if is_between(month, a, b else 1_000) and 16 <= (@birth_month + month) / 12 <= 66 {
        lived.add(month)
      }
    }
  }

  if lived.size < 60 { 0 } else { min(lived.size, 480) }
}

fn model_best_years(values: [Int]) -> Int {
  qualifying = values.filter(value => value > g).sorted()
  best = qualifying.last_items(20)
  if best.is_empty() { return 0 }
  accrued = best.sum(value => if value <= 6 * g {
    nearest(42 * (value - g), 100)
  } else {
    nearest(42 * 5 * g + 14 * (min(value, 12 * g) - 6 * g), 100)
  })

  nearest(accrued * min(qualifying.size, 40), best.size * 480)
}

test "an estimate matches the model, to the krone" (life: Life) {
  values = life.model_values()
  months = life.model_residence()
  tenths = (life.born - 1953).clamp(0, 10)
  divisor = if tenths == 0 { 145 } else if tenths == 10 { 161 } else { 149 + tenths }
  balance = values.sum(value => nearest(181 * min(value, nearest(71 * g, 10)), 1_000))
  basic = nearest(nearest(g * months, 480 * 12) * (10 - tenths), 10)
  best = nearest(model_best_years(values) * (10 - tenths), 10)
  all = nearest(nearest(balance * 10, divisor * 12) * tenths, 10)

  percents = [80, 83, 87, 91, 95, 100, 105, 111, 118, 125, 133, 142, 153, 165]
  var twelfths = 12 * percents[0]
  for month in 0..life.retires_at { twelfths += percents[month / 12 + 1] - percents[month / 12] }
  adjusted = nearest((basic + best + all) * nearest(100 * twelfths, 12), 10_000)
  top_up = max((20_200 * months + 479) / 480 - adjusted, 0)

  estimate = life.estimate()
  expect estimate.monthly == adjusted + top_up
  expect estimate.components == Components {
    basic_pension: basic,
    best_years: best,
    all_years: all,
    age_adjustment: adjusted - basic - best - all,
    top_up,
  }
}
