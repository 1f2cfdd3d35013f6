// A spell on another ward, which the nurse was moved to during a job.
import ./helpers { icu_months, months, status_of }

const job = "I worked in the ICU from January 2019 to December 2022."
const four_years = "four years of ICU experience"

test "a year in the ER isn't sure to be one in the ICU" {
  text = "{job}{each(" ", "\n\n")}From March 2020 to March 2021 I was assigned to the ER."
  expect icu_months(text) == (36, 48)
  expect months(text, ward: :emergency) == (13, 13) and months(text) == (48, 48)
  expect status_of(text, four_years) == :undecided
}

test "with 'also', or no word for a move, it's a second job" {
  did = each("was also assigned to", "also moved to", "worked in")
  text = "{job}{each(" ", "\n\n")}From March 2020 to March 2021 I {did} the ER."
  expect icu_months(text) == (48, 48) and status_of(text, four_years) == :supported
}

test "a move with no end runs to the end of the job" {
  text = "{job}\n\nIn January 2021 I moved to the ER."
  expect icu_months(text) == (25, 48)
  expect months(text, ward: :emergency) == (24, 24) and months(text) == (48, 48)
  expect status_of(text, four_years) == :undecided
}
