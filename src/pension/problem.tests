test "a refusal says which row to mend, and where it is" {
  expect "{Problem.missing(:base_amount(1980))}"
    == "there is no row for 1980 in the scheme's base_amounts"
  expect "{Problem.repeated(:care_credit(:adult, 1991))}"
    == "there is more than one row for adult care in 1991 in the scheme's care_credits"
  expect "{Problem.missing(:cohort(1942))}"
    == "there is no row for birth year 1942 in the scheme's cohorts"
  expect "{Problem.before_birth(1957)}"
    == "the record has an entry in 1957, before the person was born"
}
