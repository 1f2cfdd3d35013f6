// Time in a hospital that wasn't spent as a nurse.
import ./helpers { labels, months }

const when = "from January 2019 to December 2022"

test "another profession is work outside nursing" {
  text = each(
    "I worked as a pharmacist at Makati Medical Center {when}.",
    "I worked as a respiratory therapist in the ICU {when}.",
    "I worked at Makati Medical Center {when}. I was a billing clerk.",
  )
  expect labels(text) == ["Work outside nursing"] and months(text) == (0, 0)
}

test "being a patient, or sending out a CV, is personal time" {
  text = each(
    "From January 2021 to March 2021 I was in the ICU with pneumonia.",
    "From January 2019 to December 2019 I sent my CV to hospitals.",
  )
  expect labels(text) == ["Personal time"] and months(text) == (0, 0)
}

test "a colleague's title changes nothing" {
  expect months("I worked in the ICU {when}. I worked closely with the pharmacist.") == (48, 48)
}
