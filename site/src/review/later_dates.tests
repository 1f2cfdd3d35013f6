// Dates that come after a job's own, in the same sentence.
import ../rules/months { full_name }
import ./helpers {
  Dates, four_years_in_icu, from_to, hints, icu_months, nursing_months, one_of, statuses,
}

const job = "I worked in the ICU from January 2020 to December 2021"

test "what she did after a job isn't more of it" {
  rest = each(
    "have been a full-time mother since January 2022",
    "have been a housewife since January 2022",
    "have lived in Manila since 2010",
  )
  text = "{job}, and {rest}.\n\n{four_years_in_icu}"
  expect nursing_months(text) == (24, 24) and icu_months(text) == (24, 24)
  expect statuses(text) == [:unsupported]
}

test "a second spell in it is" {
  expect icu_months("{job}, and again from January 2023 to June 2023.") == (30, 30)
}

const jobs: List<Text> = [
  "I worked in the ICU WHEN",
  "I was an ICU nurse WHEN",
  "WHEN I was in the ICU",
  "ICU, WHEN",
]

const joints: List<Text> = [", and", " and", ", but", "; I", ", and I", ", then", ", and then I"]

// Most of these are in no list of the page's, and some have a word that it knows.
const other_doings: List<Text> = [
  "have been a homemaker",
  "was a full-time mother",
  "a housewife",
  "lived in Dubai",
  "have been in Canada",
  "have lived near the hospital",
  "kept bees",
  "have had no patients",
  "sang in a choir",
  "have been raising goats",
  "have missed the ICU",
]

test "later dates whose words tell of no work add nothing, and get a hint" (
  dates: Dates,
  picks: (u8, u8, u8),
) {
  (work, next) = (one_of(jobs, picks.0).replace("WHEN", dates.words()), dates.run().last + 1)
  (joint, did) = (one_of(joints, picks.1), one_of(other_doings, picks.2))
  whole = (dates.length(), dates.length())
  for when in ["since {full_name(next)}", "since 2005", from_to(next, next + 11)] {
    for remark in ["", " I cared for ICU patients."] {
      text = "{work}{joint} {did} {when}.{remark}"
      expect (text, nursing_months(text), icu_months(text)) == (text, whole, whole)
      expect (text, hints(text).size) == (text, 1)
    }
  }
}

test "those whose words tell of more work still count" (dates: Dates, pick: u8) {
  (work, next) = (one_of(jobs, pick).replace("WHEN", dates.words()), dates.run().last + 1)
  for more in [
    "and again",
    "and",
    "and then part-time",
    "and was there again",
    "and a second time",
    "and briefly",
    "and then in the ER",
    "and at Makati Medical Center",
    "and was in the ER",
    "and cared for dialysis patients",
    "and worked in the OR",
  ] {
    text = "{work}, {more} {from_to(next, next + 11)}."
    expect (text, nursing_months(text)) == (text, (dates.length() + 12, dates.length() + 12))
  }
}

test "nor does it matter where in the clause the date stands" {
  rest =
    each(", and since 2022, a housewife", "; housewife, 2022 - 2024", ", and retired since 2022")
  expect (rest, nursing_months("{job}{rest}.")) == (rest, (24, 24))
}

test "a second spell of something else isn't one of the job" {
  text = "{job}, was a housewife from 2022 to 2023, and again from 2025 to 2026."
  expect nursing_months(text) == (24, 24)
}

test "a remark after them is still about the job" {
  text = "{job}, and have been a housewife since January 2022. It was on-and-off work."
  expect nursing_months(text) == (0, 24)
}
