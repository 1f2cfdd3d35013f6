// Dated sentences that tell of no job of the nurse's.
import ../rules/entry { Scope }
import ./helpers { counted, current_job, four_years_in_icu, on_ward, statuses_in_2027 }

const in_icu = on_ward(:intensive_care)

test "a membership, a wish and a sister's job add no practice" {
  aside = each(
    "I have been a member of the Critical Care Nurses Association since 2018.",
    "I have wanted to work in critical care since 2018.",
    "My sister has worked in an ICU in London since 2018.",
  )
  text = "{current_job}\n\n{aside}\n\n{four_years_in_icu}"
  expect counted(text, Scope {}) == (15, 15) and counted(text, in_icu) == (15, 15)
  expect statuses_in_2027(text) == [:unsupported]
}

test "nor does a hospital's history" {
  text = current_job + each(" ", "\n\n") + "The hospital has served Manila since 1969."
  expect counted(text, Scope {}) == (15, 15)
}

test "a member of a ward's team works there" {
  expect counted("I have been a member of the ICU team since 2018.", in_icu) == (100, 111)
}
