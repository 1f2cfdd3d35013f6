// Leave that has no dates, and no job in its paragraph.
import ./helpers { icu_months, status_of }

const job = "I worked in the ICU from January 2019 to December 2022."

test "its length comes off the lowest total" {
  text = "{job}\n\nI took six months of maternity leave."
  expect icu_months(text) == (42, 48)
  expect status_of(text, "four years of ICU experience") == :undecided
  expect status_of(text, "three years of ICU experience") == :supported
}

test "with no length, the job before it adds only to the highest total" {
  expect icu_months("{job}\n\nI took maternity leave.") == (0, 48)
}

test "'after that' puts it outside the jobs" {
  expect icu_months("{job}\n\nAfter that I took six months of maternity leave.") == (48, 48)
}
