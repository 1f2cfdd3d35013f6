// The longest run of months that count.
import ../rules/entry { Scope }
import ../rules/months { month_of }
import ./helpers { counted, er_job, icu_job }

const unbroken = Scope { is_continuous: true }
const unbroken_in_icu = Scope { wards: [:intensive_care], is_continuous: true }

const two_jobs = "{er_job}\n\nI worked in the ICU from January 2020 to December 2022."

test "a run goes on across jobs, and leave breaks it" {
  expect counted(two_jobs, unbroken) == (60, 60)
  text = "{two_jobs}\n\nI was on maternity leave from March 2021 to May 2021."
  expect counted(text, unbroken) == (38, 38) and counted(text, unbroken_in_icu) == (19, 19)
}

test "so does a month of study between jobs, but not study beside one" {
  later = "I worked in the ICU from February 2020 to December 2022."
  expect counted("{er_job}\n\nI studied in January 2020.\n\n{later}", unbroken) == (35, 35)
  expect counted("{two_jobs}\n\nI studied from 2019 to 2021.", unbroken) == (60, 60)
}

test "a vague date may or may not join two jobs" {
  text = "{er_job}\n\nI worked in the ICU from 2020 to December 2022."
  expect counted(text, unbroken) == (25, 60)
}

test "a short job can't fill the year between two others" {
  text = "{er_job}\n\nIn 2020 I spent six months in dialysis.\n\n{icu_job}"
  expect counted(text, unbroken) == (48, 54)
}

test "leave with no dates may have cut its job in half" {
  leave = "I took six months of maternity leave."
  expect counted("{icu_job} During that time {leave}", unbroken) == (21, 42)
  expect counted("{icu_job}\n\n{leave}", unbroken) == (21, 48)
  expect counted("{icu_job} I took maternity leave.", unbroken) == (0, 48)
}

test "leave in one year cuts it only there" {
  expect counted("{icu_job} I took three months of leave in 2021.", unbroken) == (36, 45)
}

test "each spell of leave may cut it again" {
  for (leave, lowest) in [
    ("I took four months of maternity leave and two months of sick leave.", 14),
    ("I took four months of maternity leave. I took two months of sick leave.", 14),
    ("I took a total of six months of sick leave.", 6),
    ("I took six months of sick leave in all.", 6),
  ] {
    expect (leave, counted("{icu_job} {leave}", unbroken)) == (leave, (lowest, 42))
    expect (leave, counted("{icu_job}\n\n{leave}", unbroken)) == (leave, (lowest, 48))
  }

  dated = "I took six months of leave in total between 2021 and 2024."
  expect counted("{icu_job} {dated}", unbroken) == (6, 42)
}

test "a move breaks the lowest run on its ward, and not that of all nursing" {
  text = "{icu_job}\n\nFrom March to August 2022 I was assigned to the ER."
  expect counted(text, unbroken_in_icu) == (28, 48) and counted(text, unbroken) == (48, 48)
}

test "a month that another option leaves out breaks it too" {
  text = "{er_job}\n\nI volunteered in the ER throughout 2020.\n\n{icu_job}"
  expect counted(text, unbroken) == (84, 84)
  expect counted(text, Scope { ..unbroken, is_paid: true }) == (48, 48)
  expect counted(text, Scope { ..unbroken, within_last: 60 }) == (33, 33)
  registered = Scope { ..unbroken, is_after_registration: true }
  expect counted(text, registered) == (0, 84)
  expect counted(text, registered, registered: month_of(2019, 1)) == (72, 72)
}
