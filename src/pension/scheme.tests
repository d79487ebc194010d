import ./fixtures { round_scheme, sample_scheme }
import ./problem { Problem }

test "a birth year finds its cohort" {
  scheme = round_scheme()
  expect scheme.cohort(each(1943, 1953)).new_share == 0
  expect scheme.cohort(each(1954, 1962)).new_share == 0.25
  expect scheme.cohort(1963).new_share == 1
}

test "a birth year has to be in exactly one cohort" {
  var scheme = round_scheme()
  scheme.cohorts.push(Cohort { from: 1962, to: 1962, new_share: 1, divisor: 10 })
  expect scheme.cohort(1942) fails Problem.missing(:cohort(1942))
  expect scheme.cohort(1962) fails Problem.repeated(:cohort(1962))
}

test "the age factor moves month by month" {
  scheme = round_scheme()
  expect scheme.age_factor(62 * 12) == 0.75
  expect scheme.age_factor(66 * 12 + 11) == 0.9958
  expect scheme.age_factor(67 * 12) == 1
  expect scheme.age_factor(67 * 12 + 1) == 1.0042
  expect scheme.age_factor(70 * 12) == 1.15
}

test "an age outside the table is refused" {
  expect round_scheme().age_factor(62 * 12 - 1) fails Problem.missing(:age_factor(61))
  expect round_scheme().age_factor(70 * 12 + 1) fails Problem.missing(:age_factor(71))
}

fn refusal(right: Str, wrong: Str) -> Text {
  _ = Scheme.from_json(sample_scheme.replace(right, wrong)) catch e { return "{e}" }
  "accepted"
}

test "a scheme is read exactly" {
  expect Scheme.from_json(sample_scheme).new_formula == NewFormula { rate: 0.181, ceiling: 7.1 }
}

test "a mistake in a scheme is refused, with its place" {
  expect refusal("0.181", "18.1") == `"new_formula.rate": must be 0 to 1`
  expect refusal(`"bend": 6`, `"bend": 13`)
    == "\"old_formula\": `bend` isn't between `floor` and `ceiling`"
  expect refusal(`"best_years": 20`, `"best_years": 41`)
    == "\"old_formula\": `best_years` is above `full_years`"
}
