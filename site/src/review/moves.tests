// A spell on another ward, which the nurse was moved to during a job.
import ../rules/entry { Scope }
import ../rules/months as calendar { full_name, year_of }
import ./helpers { Dates, from_to, icu_months, months, one_of, status_of, told }

const job = "I worked in the ICU from January 2019 to December 2022."
const four_years = "four years of ICU experience"

test "a year in the ER isn't sure to be one in the ICU" {
  text = "{job}{each(" ", "\n\n")}From March 2020 to March 2021 I was assigned to the ER."
  expect icu_months(text) == (36, 48)
  expect months(text, ward: :emergency) == (13, 13) and months(text) == (48, 48)
  expect status_of(text, four_years) == :undecided
}

test "with 'also', or no word for a move, it's a second job" {
  did = each("was also assigned to", "also moved to", "worked in")
  text = "{job}{each(" ", "\n\n")}From March 2020 to March 2021 I {did} the ER."
  expect icu_months(text) == (48, 48) and status_of(text, four_years) == :supported
}

test "a move with no end runs to the end of the job" {
  text = "{job}\n\nIn January 2021 I moved to the ER."
  expect icu_months(text) == (25, 48)
  expect months(text, ward: :emergency) == (24, 24) and months(text) == (48, 48)
  expect status_of(text, four_years) == :undecided
}

const verbs: List<Text> = [
  "was assigned", "moved", "was transferred", "was redeployed", "was reassigned",
]

// Ways to tell of a move that lasted from one month to another.
fn spells(verb: Str, first: Int, last: Int) -> List<Text> {
  [
    "{from_to(first, last)} I {verb} to the ER",
    "I {verb} to the ER {from_to(first, last)}",
    "In {full_name(first)} I {verb} to the ER for {last - first + 1} months",
    "In {full_name(first)} I {verb} to the ER until {full_name(last)}",
  ]
}

test "just the months in which the nurse was surely on a ward count toward its lowest total" (
  dates: Dates,
  picks: (u8, u8, u8),
) {
  (run, length) = (dates.run(), dates.length())
  first = run.first + picks.0 % (length - 2)
  last = first + 1 + picks.1 % (run.last - first - 1)
  work = "I worked in the ICU {dates.words()}"
  for spell in spells(one_of(verbs, picks.2), first, last) {
    for text in ["{work}.\n\n{spell}.", "{spell}.\n\n{work}.", "{work}. {spell}."] {
      expect (text, icu_months(text)) == (text, (length - (last - first), length))
      expect (text, months(text, ward: :emergency)) == (text, (last - first + 1, last - first + 1))
      expect (text, months(text)) == (text, (length, length))
      both = told(text).history.total(Scope { wards: [:intensive_care, :emergency] })
      expect (text, both.lowest, both.highest) == (text, length, length)
    }
  }
}

test "after a move with no end, the old ward is sure of no more months" (
  dates: Dates,
  picks: (u8, u8),
) {
  before = picks.0 % (dates.length() - 1)
  move = "In {full_name(dates.run().first + before)} I {one_of(verbs, picks.1)} to the ER"
  work = "I worked in the ICU {dates.words()}"
  for text in ["{work}.\n\n{move}.", "{move}.\n\n{work}.", "{work}. {move}."] {
    expect (text, icu_months(text).0) == (text, before + 1)
    expect (text, months(text, ward: :emergency).0) == (text, dates.length() - before)
  }
}

test "no move during a job changes the total for all nursing, however vague the job is" (
  dates: Dates,
  picks: (u8, u8),
) {
  (run, verb) = (dates.run(), one_of(verbs, picks.1))
  month = run.first + 1 + picks.0 % 11
  for work in [
    "I worked in the ICU {dates.words()}.",
    "I worked in the ICU from {year_of(run.first)} to {year_of(run.last) + 1}.",
    "I worked in the ICU for {dates.length() + 12} months from {year_of(run.first)}.",
    "I worked in the ICU {dates.words()}, and took maternity leave.",
    "I have worked in the ICU since {year_of(run.first)}.",
    "I worked in Dubai {dates.words()}.",
  ] {
    for text in [
      "{work}\n\nIn {full_name(month)} I moved to the ER.",
      "{work}\n\nFrom {year_of(month)} I {verb} to the ER.",
    ] {
      expect (text, months(text)) == (text, months(work))
    }
  }
}
