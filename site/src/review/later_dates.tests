// Dates that come after a job's own, in the same sentence.
import ../rules/entry { Scope }
import ./helpers { counted, four_years_in_icu, on_ward, statuses_in_2027 }

const in_icu = on_ward(:intensive_care)
const job = "I worked in the ICU from January 2020 to December 2021"

test "what she did after a job isn't more of it" {
  rest = each(
    "have been a full-time mother since January 2022",
    "have been a housewife since January 2022",
    "have lived in Manila since 2010",
  )
  text = "{job}, and {rest}.\n\n{four_years_in_icu}"
  expect counted(text, Scope {}) == (24, 24) and counted(text, in_icu) == (24, 24)
  expect statuses_in_2027(text) == [:unsupported]
}

test "a second spell in it is" {
  expect counted("{job}, and again from January 2023 to June 2023.", in_icu) == (30, 30)
}
