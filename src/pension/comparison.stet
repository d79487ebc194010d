// Answers "When should I retire?" by estimating the same record at other dates.
import json
import time { YearMonth }
import ./estimate { estimate_pension }
import ./problem { Problem }
import ./record { Record }
import ./scheme { Scheme }
import ./units { Kroner }

// One date that a person could retire at.
pub data Choice { retires: YearMonth, age_in_months: Size, outcome: Outcome }

pub type Outcome = paid(Pension) | refused(Problem)

// The last two compare this date with the record's own. `break_even_months` is none for that date
// itself, and if waiting hasn't paid by `last_break_even_age`.
pub data Pension {
  expected_years: Size,
  monthly: Kroner,
  top_up: Kroner,
  change: Int,
  break_even_months: Size?,
}

pub const last_break_even_age = 100

// A monthly amount that's paid from an age in months on.
data Payments { from: Size, monthly: Kroner }

// The sum for the months before this age, which may not fit in an Int.
fn Payments.total_before(self, age: Size) -> i128 { i128(age - @from) * @monthly }

// The age in months at which the later pension has caught up with the earlier.
fn break_even(earlier: Payments, later: Payments) -> Size? {
  for age in later.from..12 * last_break_even_age + 1 {
    if later.total_before(age) >= earlier.total_before(age) { return age }
  }

  none
}

// The record's own age at retirement and each of the scheme's, in months, from the lowest up.
fn ages_to_compare(scheme: Scheme, record: Record) -> List<Size> {
  var ages: List<Size> = scheme.age_factors.map(row => 12 * row.age)
  ages.push(record.born.months_until(record.retires))
  ages.sort()
  ages.dedup()
  ages
}

// `record` has the date to try, and `own` is what the person's own date pays.
fn outcome(scheme: Scheme, record: Record, own: Payments) -> Outcome {
  estimate = estimate_pension(scheme, record) catch problem { return :refused(problem) }
  other = Payments { from: estimate.working.age_in_months, monthly: estimate.monthly }
  break_even_months = if other.from < own.from {
    break_even(other, own)
  } else if other.from > own.from {
    break_even(own, other)
  } else {
    none
  }

  :paid(Pension {
    expected_years: estimate.years.count(line => line.valued.expected > 0),
    monthly: estimate.monthly,
    top_up: estimate.components.top_up,
    change: estimate.monthly - own.monthly,
    break_even_months,
  })
}

// Gives the record's own date, and the month of turning each age in `age_factors`, earliest first.
// Fails with a Problem only if the record's own date is refused.
pub fn compare_dates(scheme: Scheme, record: Record) -> List<Choice> {
  estimate = estimate_pension(scheme, record)
  own = Payments { from: estimate.working.age_in_months, monthly: estimate.monthly }
  var choices = List<Choice>(), dated = copy record
  for age_in_months in ages_to_compare(scheme, record) {
    retires = record.born.plus_months(age_in_months) else continue  // It's past 9999.
    dated.retires = retires
    choices.push(Choice { retires, age_in_months, outcome: outcome(scheme, dated, own) })
  }

  choices
}

// A list with one flat object for each choice. A refusal is written in words.
pub fn choices_json(choices: [Choice]) -> Text { json.encode(choices.map(choice_json)) }

fn choice_json(choice: Choice) -> json.RawJson {
  dated = json.object().put("retires", choice.retires).int("age_in_months", choice.age_in_months)
  match choice.outcome {
    :refused(problem) => dated.text("refused", "{problem}").finish_raw()
    :paid(pension) => dated
      .int("expected_years", pension.expected_years)
      .int("monthly", pension.monthly)
      .int("top_up", pension.top_up)
      .int("change", pension.change)
      .int("break_even_months", pension.break_even_months)
      .finish_raw()
  }
}
