import ./helpers { check_of, status_of }

const icu = "I worked in the ICU from January 2012 to March 2016."

test "a claim with a condition isn't checked, and is quoted whole" {
  (jobs, words) = each(
    (icu, "two years of ICU experience in the last five years"),
    (icu, "three years of recent ICU experience"),
    (icu, "been an ICU nurse for the past four years"),
    (
      "I worked in the ICU from January 2012 to March 2014. I worked in the ICU from January 2018 to March 2020.",
      "four years of continuous ICU experience",
    ),
    (
      "I was a volunteer nurse in the ICU from January 2012 to March 2016.",
      "four years of paid ICU experience",
    ),
    ("I was a school nurse from January 2012 to March 2016.", "four years of hospital experience"),
    (
      "I worked in the ICU from January 2019 to March 2023. I was licensed in June 2021.",
      "four years of post-registration experience",
    ),
  )
  expect status_of(jobs, words) == :unchecked
  expect check_of(jobs, words).quote == words
}

test "'each' needs every ward to meet the amount" {
  jobs = "I worked in the ICU from January 2019 to March 2023.\n\nI worked in the ER from April 2023 to March 2024."
  expect status_of(jobs, "two years each in ICU and ER") == :unsupported
  expect status_of(jobs, "one year each in ICU and ER") == :supported
  expect status_of(jobs, "five years in ICU and ER") == :supported
}
