// Answers "When should I retire?" by estimating the same record at other dates.
import json
import time { YearMonth }
import ./estimate { estimate_pension }
import ./problem { Problem }
import ./record { Record }
import ./scheme { Scheme }
import ./units { Kroner, ordinal }

// One date that a person could retire at.
pub data Choice { retires: YearMonth, age_in_months: Size, outcome: Outcome }

pub type Outcome = paid(Pension) | refused(Problem)

// The last two compare this date with the record's own. `break_even_months` is none for that date
// itself, and if waiting hasn't paid by `last_break_even_age`.
pub data Pension {
  expected_years: Size,
  monthly: Kroner,
  top_up: Kroner,
  change: Int,
  break_even_months: Size?,
}

pub const last_break_even_age = 100

// A monthly amount that's paid from an age in months on.
data Payments { from: Size, monthly: Kroner }

// The sum for the months before this age, which may not fit in an Int.
fn Payments.total_before(self, age: Size) -> i128 { i128(age - @from) * @monthly }

spec fn has_caught_up(earlier: Payments, later: Payments, age: Int) -> Bool {
  later.monthly > 0 and (age - later.from) * later.monthly >= (age - earlier.from) * earlier.monthly
}

// `found` is the lowest such age from the later date to 100 years 0 months, if there is one.
spec fn is_break_even(found: Size?, earlier: Payments, later: Payments) -> Bool {
  none_sooner = every age in later.from..(found else 1_201) {
    not has_caught_up(earlier, later, age)
  }

  lowest = found else return none_sooner
  none_sooner and later.from <= lowest <= 1_200 and has_caught_up(earlier, later, lowest)
}

// The age in months at which the later pension has caught up with the earlier. A pension of 0 never
// does, even with another of 0.
fn break_even(earlier: Payments, later: Payments) -> Size? {
  claim is_break_even(result, earlier, later)

  if later.monthly == 0 { return none }
  for age in later.from..12 * last_break_even_age + 1 {
    if later.total_before(age) >= earlier.total_before(age) { return age }
  }

  none
}

pub spec fn is_age_to_compare(scheme: Scheme, record: Record, age_in_months: Int) -> Bool {
  age_in_months == ordinal(record.retires) - ordinal(record.born)
    or any row in scheme.age_factors { age_in_months == 12 * row.age }
}

// The record's own age at retirement and each of the scheme's, in months, from the lowest up.
fn ages_to_compare(scheme: Scheme, record: Record) -> List<Size> {
  claim every i in 1..result.size { result[i - 1] < result[i] }
  claim every age in result { is_age_to_compare(scheme, record, age) }
  claim every row in scheme.age_factors { result.has(12 * row.age) }
  claim any age in result { age == ordinal(record.retires) - ordinal(record.born) }

  var ages: List<Size> = scheme.age_factors.map(row => 12 * row.age)
  ages.push(record.born.months_until(record.retires))
  ages.sort()
  ages.dedup()
  ages
}

// The outcome is just the pension, or the refusal, that this record gets.
pub spec fn Outcome.is_estimate_of(self, scheme: Scheme, record: Record) -> Bool {
  opaque

  match self {
    :refused(reason) => estimate_pension(scheme, record) fails problem and problem == reason
    :paid(pension) => estimate_pension(scheme, record) returns estimate
      and pension.monthly == estimate.monthly
      and pension.top_up == estimate.components.top_up
      and pension.expected_years == estimate.years.count(line => line.valued.expected > 0)
  }
}

// The change and the break-even age are right for a pension that starts at the age `from`.
spec fn Outcome.is_compared_with(self, from: Size, own: Payments) -> Bool {
  opaque

  :paid(pension) = self else return true
  other = Payments { from, monthly: pension.monthly }
  pension.change == other.monthly - own.monthly
    and if from == own.from {
      pension.break_even_months is none
    } else if from > own.from {
      is_break_even(pension.break_even_months, own, other)
    } else {
      is_break_even(pension.break_even_months, other, own)
    }
}

// `is_later` says whether the outcome's date is after the record's own.
spec fn Outcome.pays_only_if_higher(self, is_later: Bool) -> Bool {
  opaque

  :paid(pension) = self else return true
  pension.break_even_months is none
    or if is_later { pension.change > 0 } else { pension.change < 0 }
}

// `record` has the date to try, and `own` is what the person's own date pays.
fn outcome(scheme: Scheme, record: Record, own: Payments) -> Outcome {
  claim never panics
  claim result.is_estimate_of(scheme, record)
  claim result.is_compared_with(record.born.months_until(record.retires), own)
  claim result.pays_only_if_higher(record.born.months_until(record.retires) > own.from)

  estimate = estimate_pension(scheme, record) catch problem { return :refused(problem) }
  other = Payments { from: estimate.working.age_in_months, monthly: estimate.monthly }
  break_even_months = if other.from < own.from {
    break_even(other, own)
  } else if other.from > own.from {
    break_even(own, other)
  } else {
    none
  }

  :paid(Pension {
    expected_years: estimate.years.count(line => line.valued.expected > 0),
    monthly: estimate.monthly,
    top_up: estimate.components.top_up,
    change: estimate.monthly - own.monthly,
    break_even_months,
  })
}

// Gives the record's own date, and the month of turning each age in `age_factors`, earliest first.
// Fails with a Problem only if the record's own date is refused.
pub fn compare_dates(scheme: Scheme, record: Record) -> List<Choice> {
  claim never panics

  // The comparison is refused just when the record's own estimate is, and for the same reason.
  claim if fails reason {
    estimate_pension(scheme, record) fails problem and problem == reason
  }

  claim if succeeds { estimate_pension(scheme, record) succeeds }

  // Each line gives what the record would get with that date.
  claim if succeeds {
    every choice in result {
      record.born <= choice.retires
        and choice.outcome.is_estimate_of(scheme, Record { ..record, retires: choice.retires })
    }
  }

  claim if succeeds and estimate_pension(scheme, record) returns on_record {
    every choice in result {
      choice.outcome.is_compared_with(choice.age_in_months, Payments {
        from: record.born.months_until(record.retires),
        monthly: on_record.monthly,
      })
    }
  }

  // Waiting is only said to pay if the later date pays more a month, so never if it pays nothing.
  claim if succeeds {
    every choice in result {
      choice.outcome.pays_only_if_higher(choice.retires > record.retires)
    }
  }

  // Each date comes once, earliest first, with its age. None is added, and none is left out unless
  // it's past 9999.
  claim if succeeds {
    every i in 1..result.size { result[i - 1].retires < result[i].retires }
  }

  claim if succeeds {
    every choice in result {
      choice.age_in_months == ordinal(choice.retires) - ordinal(record.born)
        and is_age_to_compare(scheme, record, choice.age_in_months)
    }
  }

  claim if succeeds {
    any choice in result { choice.retires == record.retires }
  }

  claim if succeeds {
    every row in scheme.age_factors {
      record.born.year + row.age > 9999
        or any choice in result { choice.age_in_months == 12 * row.age }
    }
  }

  estimate = estimate_pension(scheme, record)
  own = Payments { from: estimate.working.age_in_months, monthly: estimate.monthly }
  ages = ages_to_compare(scheme, record)

  // One copy of the record is given each date in turn. A new Record for each date would copy all of
  // its lists, unless the optimizer left that out. The first invariant says that only the date
  // changes.
  var choices = List<Choice>(), dated = copy record
  for at, age_in_months in ages {
    invariant dated == Record { ..record, retires: dated.retires }
    invariant every choice in choices { choice.outcome.is_compared_with(choice.age_in_months, own) }
    invariant every choice in choices {
      choice.outcome.pays_only_if_higher(choice.retires > record.retires)
    }

    invariant every i in 1..choices.size { choices[i - 1].retires < choices[i].retires }
    invariant at == ages.size
      or every choice in choices { ordinal(choice.retires) < ordinal(record.born) + ages[at] }
    invariant every age in ages[..at] {
      ordinal(record.born) + age > 12 * 10_000
        or any choice in choices { choice.age_in_months == age }
    }

    retires = record.born.plus_months(age_in_months) else continue  // It's past 9999.
    dated.retires = retires
    choices.push(Choice { retires, age_in_months, outcome: outcome(scheme, dated, own) })
  }

  choices
}

// A list with one flat object for each choice. A refusal is written in words.
pub fn choices_json(choices: [Choice]) -> Text { json.encode(choices.map(choice_json)) }

fn choice_json(choice: Choice) -> json.RawJson {
  dated = json.object().put("retires", choice.retires).int("age_in_months", choice.age_in_months)
  match choice.outcome {
    :refused(problem) => dated.text("refused", "{problem}").finish_raw()
    :paid(pension) => dated
      .int("expected_years", pension.expected_years)
      .int("monthly", pension.monthly)
      .int("top_up", pension.top_up)
      .int("change", pension.change)
      .int("break_even_months", pension.break_even_months)
      .finish_raw()
  }
}
