import ./helpers { icu_months, status_of }

const job = "I worked in the ICU from January 2019 to March 2023"

test "six months of leave take six months off the job" {
  text = job + each(
    ". During that time I took six months of maternity leave.",
    ", with a six-month leave in 2021.",
  )
  expect icu_months(text) == (45, 45)
  expect status_of(text, "over four years in intensive care") == :unsupported
  expect status_of(text, "three years in intensive care") == :supported
}

test "leave with no dates and no length leaves the job only its highest total" {
  text = "{job}. During that time I took maternity leave."
  expect icu_months(text) == (0, 51)
  expect status_of(text, "over four years in intensive care") == :undecided
}

test "a break after the job takes nothing off it" {
  text = "{job}. After that I took a career break."
  expect icu_months(text) == (51, 51)
  expect status_of(text, "over four years in intensive care") == :supported
}
