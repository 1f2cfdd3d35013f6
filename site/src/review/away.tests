// Time away from nursing, told in words that name a job or a hospital.
import ./helpers { icu_months, labels, months }

test "looking for a nursing job isn't one" {
  text = "From January 2019 to December 2022 I was looking for a nursing job."
  expect months(text) == (0, 0)
}

test "a college that's named for its hospital is still a college" {
  text = "From June 2011 to April 2015 I attended Chinese General Hospital College of Nursing."
  expect labels(text) == ["Study"]
}

test "months that a job's dates leave out aren't worked" {
  text = "I worked in the ICU from January 2019 to December 2022, except from March to August 2020."
  expect icu_months(text) == (42, 42)
}
