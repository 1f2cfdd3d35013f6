// Wards that are named in a job's paragraph, but aren't where that job was.
import ./helpers { icu_months, labels }

test "a job doesn't take its ward from the next job's heading" {
  text = "Staff Nurse, PGH\nJanuary 2015 - December 2019\n"
    + "Staff Nurse, ICU, Makati Hospital\nJanuary 2020 - December 2020"
  expect icu_months(text) == (12, 12)
}

test "nor from a ward that the nurse never worked in" {
  remark = each("I never worked in the ICU", "I hold a critical care certificate")
  expect labels("I was a staff nurse from 2015 to 2019. {remark}.") == ["Nursing"]
}
