// Personal time whose dates fall inside a job.
import ./helpers { icu_months, months, status_of }

const job = "I worked in the ICU from January 2019 to December 2022."
const four_years = "four years of ICU experience"

test "a year at home isn't sure to be practice" {
  text = "{job}\n\nFrom March 2020 to February 2021 I stayed at home to care for my mother."
  expect icu_months(text) == (36, 48) and months(text) == (36, 48)
  expect status_of(text, four_years) == :undecided
}

test "nothing comes off if the nurse kept working, or was looking for a job" {
  did = each("cared for my mother while working", "was looking for a job abroad")
  text = "{job}\n\nFrom March 2020 to February 2021 I {did}."
  expect icu_months(text) == (48, 48) and months(text) == (48, 48)
  expect status_of(text, four_years) == :supported
}
