// Lengths of time that are more than a whole number and a unit.
import ./helpers { check_of, icu_months, status_of }

const four_years = "I worked in the ICU from January 2019 to December 2022."

test "four years don't support a claim of more" {
  amount = each("4 1/2 years", "6 years, 3 months", "in excess of four years", "5 yrs.")
  expect status_of(four_years, "{amount} in the ICU") == :unsupported
}

test "a job of two or three years is sure of only two" {
  expect icu_months("I worked in the ICU for two or three years from January 2019.") == (24, 36)
}
