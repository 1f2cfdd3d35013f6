// Which of the lengths in a sentence is its job's.
import ./helpers { icu_months, status_of }

test "the years before a job aren't its length" {
  text = "After five years as a staff nurse, I joined the ICU in January 2019."
  expect status_of(text, "five years in the ICU") == :unsupported
}

test "six months between two dates aren't all of the time between them" {
  expect icu_months("Between 2018 and 2022 I spent six months in the ICU.") == (6, 6)
}
