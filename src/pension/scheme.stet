// The scheme's tables.
import json { Json }
import time { Year }
import ./all_years { Divisor, NewFormula }
import ./best_years { OldFormula }
import ./problem { Problem, required_row }
import ./record { Record }
import ./residence { ResidenceRules }
import ./units { Age, FourPlaces, Kroner, Rate, divide, nearest, nearest_multiple, ordinal }
import ./valuation { Valuation }

pub data Scheme {
  name: Text,
  round_to: RoundingStep? = none,
  valuation: Valuation,
  old_formula: OldFormula,
  new_formula: NewFormula,
  cohorts: List<Cohort>,
  age_factors: List<AgeFactor>,
  residence: ResidenceRules,
}

// Pensions are paid in multiples of this many kroner.
pub type RoundingStep = Int where 1 <= it <= 1_000

pub Scheme is Json

// An unknown name is refused, since a misspelled one would otherwise be left out without a word.
pub fn Scheme.from_json(source: [u8]) -> Scheme { json.decode_strict<Scheme>(source) }

// People born in these years get `new_share` of the new formula, and the rest from the old one.
pub data Cohort { from: Year, to: Year, new_share: Rate, divisor: Divisor }
  where from <= to, "`from` is after `to`"

// What the pension is multiplied by for someone who retires at exactly this age.
pub data AgeFactor { age: Age, factor: Factor }
pub type Factor = FourPlaces where 0 <= it <= 10

// Every reason that there is to refuse an estimate.
pub spec fn Scheme.has_problem(self, record: Record, problem: Problem) -> Bool {
  match problem {
    :missing(:cohort(year)) | :repeated(:cohort(year)) =>
      year == record.born.year and problem.is_about(:cohort(year), @cohort_rows(year))

    // It takes a factor for each birthday that's less than a year from the retirement.
    :missing(:age_factor(age)) | :repeated(:age_factor(age)) => {
      months_past = ordinal(record.retires) - ordinal(record.born) - 12 * age
      -12 < months_past < 12 and problem.is_about(:age_factor(age), @factor_rows(age))
    }

    // G in the minimum's year is needed whatever the record says.
    :missing(:base_amount(year)) | :repeated(:base_amount(year))
      if @residence.minimum_year == year =>
        problem.is_about(:base_amount(year), @valuation.g_rows(year))

    else => @valuation.has_problem(record, problem)
  }
}

pub spec fn Scheme.cohort_of(self, born: Int) -> Cohort? {
  @cohorts.first_where(row => row.from <= born <= row.to)
}

pub spec fn Scheme.cohort_rows(self, born: Int) -> Int {
  @cohorts.count(row => row.from <= born <= row.to)
}

pub spec fn Scheme.factor_rows(self, age: Int) -> Int { @age_factors.count(row => row.age == age) }

pub fn Scheme.cohort(self, born: Year) -> Cohort {
  claim if succeeds { @cohorts.has(result) and result.from <= born <= result.to }
  claim if succeeds { @cohort_rows(born) == 1 and @cohort_of(born) == result }
  claim if fails problem { problem.is_about(:cohort(born), @cohort_rows(born)) }

  required_row(@cohorts, :cohort(born), row => row.from <= born <= row.to)
}

// The factor for an age in months, in ten-thousandths.
pub spec fn Scheme.factor_units(self, age_in_months: Int) -> Int {
  opaque

  age = age_in_months / 12
  last = @age_factors.first_where(row => row.age == age)?.factor.units else 0
  next = @age_factors.first_where(row => row.age == age + 1)?.factor.units else 0
  nearest(12 * last + (next - last) * (age_in_months - 12 * age), 12)
}

// Between two birthdays, the factor moves from one row to the next in equal monthly steps.
pub fn Scheme.age_factor(self, age_in_months: Size) -> Factor {
  claim if succeeds { result.units == @factor_units(age_in_months) }

  age = age_in_months / 12
  months = age_in_months % 12
  last = @factor_at(age)
  if months == 0 { return last }
  next = @factor_at(age + 1)
  FourPlaces.units(divide(last.units * (12 - months) + next.units * months, 12))
}

fn Scheme.factor_at(self, age: Int) -> Factor {
  claim if succeeds { @factor_rows(age) == 1 }
  claim if fails problem { problem.is_about(:age_factor(age), @factor_rows(age)) }

  required_row(@age_factors, :age_factor(age), row => row.age == age).factor
}

pub spec fn Scheme.due_as_full_minimum(self) -> Int {
  opaque

  year = @residence.minimum_year else return @residence.full_minimum
  nearest(@residence.full_minimum * @valuation.g(@valuation.year), @valuation.g(year))
}

// An amount in kroner of the valuation year is no less than the minimum that these months earn.
pub spec fn Scheme.meets_minimum(self, amount: Int, months: Int) -> Bool {
  @residence.is_met_by(amount, months, @due_as_full_minimum())
}

// The year whose kroner `full_minimum` is given in.
pub fn Scheme.minimum_year(self) -> Year { @residence.minimum_year else @valuation.year }

// The full minimum, in kroner of the valuation year.
pub fn Scheme.revalued_minimum(self) -> Kroner {
  claim if succeeds { result == @due_as_full_minimum() }
  claim if succeeds and @residence.minimum_year is some(year) { @valuation.g_rows(year) == 1 }

  @valuation.revalue(@residence.full_minimum, @minimum_year())
}

pub spec fn Scheme.due_after_rounding(self, amount: Int, minimum: Int) -> Int {
  opaque

  step = @round_to else return amount
  closest = nearest(amount, step) * step
  if closest < minimum { closest + step } else { closest }
}

// Rounds a pension to the nearest multiple of `round_to` that isn't below the person's minimum.
pub fn Scheme.round_pension(self, amount: Kroner, minimum: Kroner) -> Kroner {
  require amount >= minimum
  claim result == @due_after_rounding(amount, minimum)
  claim result >= minimum

  step = @round_to else return amount
  if minimum_forces_up(amount, minimum, step) {
    amount.round_up(step)
  } else {
    nearest_multiple(amount, step)
  }
}

// Whether a pension has to go up to the next multiple, since the nearest is below the minimum.
pub fn minimum_forces_up(amount: Kroner, minimum: Kroner, step: RoundingStep) -> Bool {
  nearest_multiple(amount, step) < minimum
}
