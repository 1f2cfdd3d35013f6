// Personal time whose dates fall inside a job.
import ../rules/months { full_name, year_of }
import ./helpers { Dates, from_to, hints, icu_months, nursing_months, one_of, status_of, statuses }

const job = "I worked in the ICU from January 2019 to December 2022."
const four_years = "four years of ICU experience"

test "a year at home isn't sure to be practice" {
  text = "{job}\n\nFrom March 2020 to February 2021 I stayed at home to care for my mother."
  expect icu_months(text) == (36, 48) and nursing_months(text) == (36, 48)
  expect status_of(text, four_years) == :undecided
}

test "nothing comes off if the nurse kept working, or was looking for a job" {
  did = each("cared for my mother while working", "was looking for a job abroad")
  text = "{job}\n\nFrom March 2020 to February 2021 I {did}."
  expect icu_months(text) == (48, 48) and nursing_months(text) == (48, 48)
  expect status_of(text, four_years) == :supported
}

const absences: List<Text> = [
  "stayed at home",
  "looked after my aunt",
  "was ill",
  "traveled",
  "cared for my son, who was also ill",
  "raised my children while my husband worked abroad",
  "was at home waiting for my visa",
]

// The dates may be vague, and may be before the job, inside it, after it or across either end.
fn datings(first: Int, last: Int) -> List<Text> {
  [
    from_to(first, last),
    "from {year_of(first)} to {year_of(last)}",
    "for {last - first + 1} months from {year_of(first)}",
    "from {full_name(first)}",
  ]
}

test "personal time lowers the lowest total as leave would, and leaves the highest" (
  dates: Dates,
  picks: (u8, u8, u8),
) {
  first = dates.run().first - 12 + picks.0 % (dates.length() + 24)
  work = "I worked in the ICU {dates.words()}."
  for when in datings(first, first + 1 + picks.1 % 12) {
    (lowest, _) = nursing_months("{work}\n\nI was on leave {when}.")
    for joint in [" ", "\n\n"] {
      text = "{work}{joint}{when} I {one_of(absences, picks.2)}."
      expect (text, nursing_months(text), icu_months(text))
        == (text, (lowest, dates.length()), (lowest, dates.length()))
    }
  }
}

test "what the nurse did beside her job changes no total" (dates: Dates, pick: u8) {
  first = dates.run().first + pick % 12
  for did in [
    "also cared for my mother",
    "looked after my father while still working",
    "cared for my son, but kept working",
    "cared for my son. I continued to work",
    "studied at home",
    "was applying for jobs to support my family",
  ] {
    text = "I worked in the ICU {dates.words()}.\n\n{from_to(first, first + 9)} I {did}."
    expect (text, nursing_months(text)) == (text, (dates.length(), dates.length()))
  }
}

test "a hint says why months came off, and is given only if some did" {
  expect hints("{job}\n\nFrom March 2020 to February 2021 I stayed at home.") == [
    "This personal time may have been taken from a job, so it comes off the lowest totals. If you kept working, write “while working”.",
  ]
  expect hints("{job}\n\nFrom December 2022 to June 2023 I stayed at home.") == []
}

test "personal time in one month takes just that month" {
  expect nursing_months("{job}\n\nIn March 2021 I was hospitalized.") == (47, 48)
}

test "personal time comes off what's said of one job" {
  text = "I worked in the ICU for four years, from January 2019 to December 2022.\n\n"
    + "From March 2020 to February 2021 I stayed at home."
  expect statuses(text) == [:undecided]
}
