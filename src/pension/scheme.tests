import ./fixtures { round_scheme }
import ./problem { Problem }

test "a birth year finds its cohort" {
  scheme = round_scheme()
  expect scheme.cohort(each(1943, 1953)).new_share == 0
  expect scheme.cohort(each(1954, 1962)).new_share == 0.25
  expect scheme.cohort(1963).new_share == 1
}

test "a birth year has to be in exactly one cohort" {
  var scheme = round_scheme()
  scheme.cohorts.push(Cohort { from: 1962, to: 1962, new_share: 1, divisor: 10 })
  expect scheme.cohort(1942) fails Problem.missing(:cohort(1942))
  expect scheme.cohort(1962) fails Problem.repeated(:cohort(1962))
}

test "the age factor moves month by month" {
  scheme = round_scheme()
  expect scheme.age_factor(62 * 12) == 0.75
  expect scheme.age_factor(66 * 12 + 11) == 0.9958
  expect scheme.age_factor(67 * 12) == 1
  expect scheme.age_factor(67 * 12 + 1) == 1.0042
  expect scheme.age_factor(70 * 12) == 1.15
}

test "an age outside the table is refused" {
  expect round_scheme().age_factor(62 * 12 - 1) fails Problem.missing(:age_factor(61))
  expect round_scheme().age_factor(70 * 12 + 1) fails Problem.missing(:age_factor(71))
}
