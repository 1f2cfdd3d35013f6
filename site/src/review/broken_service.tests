// Jobs that weren't worked for all the months that their dates span.
import ./helpers { icu_months }

test "a job that was worked on and off adds only to the highest totals" {
  expect icu_months("I worked in the ICU on and off from January 2019 to December 2022.") == (0, 48)
}

test "so does a contract that was left early" {
  text = "In January 2019 I began a two-year contract in the ICU, but I left early."
  expect icu_months(text) == (0, 24)
}

test "throughout one year or another is one year" {
  expect icu_months("I worked in the ICU throughout 2019 or 2020.") == (12, 12)
}
