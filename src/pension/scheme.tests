import ./fixtures { misspellings, mistyped_scheme, sample_rounding_to, sample_scheme, toy_scheme }
import ./helpers { refusal_of }
import ./problem { Problem }

test "a birth year finds its cohort" {
  scheme = toy_scheme()
  expect scheme.cohort(each(1943, 1953)).new_share == 0
  expect scheme.cohort(each(1954, 1962)).new_share == 0.25
  expect scheme.cohort(1963).new_share == 1
}

test "a birth year has to be in exactly one cohort" {
  var scheme = toy_scheme()
  scheme.cohorts.push(Cohort { from: 1962, to: 1962, new_share: 1, divisor: 10 })
  expect scheme.cohort(1942) fails Problem.missing(:cohort(1942))
  expect scheme.cohort(1962) fails Problem.repeated(:cohort(1962))
}

test "the age factor moves month by month" {
  scheme = toy_scheme()
  expect scheme.age_factor(62 * 12) == 0.75
  expect scheme.age_factor(66 * 12 + 11) == 0.9958
  expect scheme.age_factor(67 * 12) == 1
  expect scheme.age_factor(67 * 12 + 1) == 1.0042
  expect scheme.age_factor(70 * 12) == 1.15
}

test "an age outside the table is refused" {
  expect toy_scheme().age_factor(62 * 12 - 1) fails Problem.missing(:age_factor(61))
  expect toy_scheme().age_factor(70 * 12 + 1) fails Problem.missing(:age_factor(71))
}

test "a scheme is read exactly" {
  expect Scheme.from_json(sample_scheme).new_formula == NewFormula { rate: 0.181, ceiling: 7.1 }
}

test "a mistake in a scheme is refused, with its place" {
  expect refusal_of(() => mistyped_scheme("0.181", "18.1")) == `"new_formula.rate": must be 0 to 1`
  expect refusal_of(() => mistyped_scheme(`"bend": 6`, `"bend": 13`))
    == "\"old_formula\": `bend` isn't between `floor` and `ceiling`"
  expect refusal_of(() => mistyped_scheme(`"best_years": 20`, `"best_years": 41`))
    == "\"old_formula\": `best_years` is above `full_years`"
}

test "a misspelled end doesn't make a care credit apply for ever" {
  expect refusal_of(() => mistyped_scheme(`"to": 1991`, `"too": 1991`))
    == `"valuation.care_credits[2]": line 10: too isn't allowed here. Did you mean to?`
  expect refusal_of(() => mistyped_scheme(`"to": 1991`, `"to": null`))
    == `"valuation.care_credits[2].to": is null`
}

test "every name in a scheme is refused if it's misspelled" {
  for (name, source) in misspellings(sample_rounding_to("100")) {
    expect refusal_of(() => Scheme.from_json(source)).contains("{name}x isn't allowed here")
  }
}

// A lenient reader skips a misspelled name, and so sees a scheme that lacks the real one.
test "only round_to, first_year, minimum_year and the end of a care credit have defaults" {
  optional = misspellings(sample_rounding_to("100"))
    .filter(((_, source)) => { json.try_decode<Scheme>(source) is not none })

  // Three of the sample's credits have an end.
  expect optional.map(((name, _)) => name)
    == ["round_to", "first_year", "to", "to", "to", "minimum_year"]
}

test "a figure that's given twice, or too finely, is refused" {
  expect refusal_of(() => mistyped_scheme("0.181", `0.181, "rate": 0.2`))
    == `"new_formula.rate": appears twice`
  expect refusal_of(() => mistyped_scheme("0.181", "0.18151"))
    == `"new_formula.rate": must have at most 4 digits after the point`
}

test "a range that's backward is refused" {
  expect refusal_of(() => mistyped_scheme(`"from": 13`, `"from": 76`))
    == "\"valuation.earning_ages\": `from` is above `to`"
  expect refusal_of(() => mistyped_scheme(`"from": 1943`, `"from": 1954`))
    == "\"cohorts[0]\": `from` is after `to`"
  expect refusal_of(() => mistyped_scheme(`"to": 1991`, `"to": 1966`))
    == "\"valuation.care_credits[2]\": `from` is after `to`"
  expect refusal_of(() => mistyped_scheme(`"floor": 1`, `"floor": 7`))
    == "\"old_formula\": `bend` isn't between `floor` and `ceiling`"
  expect refusal_of(() => mistyped_scheme(`"qualifying_years": 5`, `"qualifying_years": 41`))
    == "\"residence\": `qualifying_years` is above `full_years`"
}
