import ./helpers { icu_months, months, status_of }

test "a job on an unknown ward and a known one is shared" {
  text = "I worked in the COVID ward and the ICU from January 2020 to December 2022."
  expect months(text) == (36, 36)
  expect icu_months(text) == (0, 36)
  expect status_of(text, "three years in intensive care") == :undecided
}

const five_years = "from January 2018 to December 2022"

test "neither occasional cover nor a step-down unit is sure to be intensive care" {
  text = each(
    "I worked as a staff nurse {five_years}, and sometimes covered the ICU.",
    "I worked as a staff nurse on the neuro ward {five_years}, and occasionally floated to the ICU.",
    "I worked in the ICU step-down unit {five_years}.",
  )
  expect months(text) == (60, 60)
  expect icu_months(text).0 == 0
}
