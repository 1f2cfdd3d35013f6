// Which of the wards that are named with a job it takes, when it's given none of its own.
import ../rules/entry { Scope }
import ./helpers { counted, four_years_in_icu, on_ward, statuses_in_2027 }

const in_icu = on_ward(:intensive_care)
const heading = "Staff Nurse, January 2020 - December 2024"

test "responding to emergencies isn't working in the ER" {
  text = "{heading}\n• Responded to emergency situations"
  expect counted(text, Scope {}) == (60, 60)
  expect statuses_in_2027("{text}\n\nI have four years of ER experience.") == [:undecided]
}

test "a ward that was only dealt with, or was joined lately, supports no claim" {
  job = each(
    "I worked as a company nurse from January 2020 to December 2024. I coordinated with the ICU.",
    "I have worked at Makati Medical Center since January 2018. I recently joined the ICU.",
  )
  expect statuses_in_2027("{job}\n\n{four_years_in_icu}") == [:undecided]
}

test "the ward that she was assigned to does, and so does her patients'" {
  job = each(
    "I worked at Makati Medical Center from January 2020 to December 2024. I was assigned to the ICU.",
    "{heading}\n• Cared for ICU patients",
  )
  expect statuses_in_2027("{job}\n\n{four_years_in_icu}") == [:supported]
}
