// A spell on another ward, which the nurse was moved to during a job.
import ../rules/entry { Scope }
import ../rules/months { full_name, year_of }
import ./helpers {
  Dates, er_months, from_to, hints, icu_months, nursing_months, one_of, status_of, statuses, told,
}

const job = "I worked in the ICU from January 2019 to December 2022."
const four_years = "four years of ICU experience"

test "a year in the ER isn't sure to be one in the ICU" {
  text = "{job}{each(" ", "\n\n")}From March 2020 to March 2021 I was assigned to the ER."
  expect icu_months(text) == (36, 48)
  expect er_months(text) == (13, 13) and nursing_months(text) == (48, 48)
  expect status_of(text, four_years) == :undecided
}

test "with 'also', or no word for a move, it's a second job" {
  did = each("was also assigned to", "also moved to", "worked in")
  text = "{job}{each(" ", "\n\n")}From March 2020 to March 2021 I {did} the ER."
  expect icu_months(text) == (48, 48) and status_of(text, four_years) == :supported
}

test "a move with no end runs to the end of the job" {
  text = "{job}\n\nIn January 2021 I moved to the ER."
  expect icu_months(text) == (25, 48)
  expect er_months(text) == (24, 24) and nursing_months(text) == (48, 48)
  expect status_of(text, four_years) == :undecided
}

const verbs: List<Text> = [
  "was assigned", "moved", "was transferred", "was redeployed", "was reassigned",
]

// Ways to tell of a move that lasted from one month to another.
fn spells(verb: Str, first: Int, last: Int) -> List<Text> {
  [
    "{from_to(first, last)} I {verb} to the ER",
    "I {verb} to the ER {from_to(first, last)}",
    "In {full_name(first)} I {verb} to the ER for {last - first + 1} months",
    "In {full_name(first)} I {verb} to the ER until {full_name(last)}",
  ]
}

test "just the months in which the nurse was surely on a ward count toward its lowest total" (
  dates: Dates,
  picks: (u8, u8, u8),
) {
  (run, length) = (dates.run(), dates.length())
  first = run.first + picks.0 % (length - 2)
  last = first + 1 + picks.1 % (run.last - first - 1)
  work = "I worked in the ICU {dates.words()}"
  for spell in spells(one_of(verbs, picks.2), first, last) {
    for text in ["{work}.\n\n{spell}.", "{spell}.\n\n{work}.", "{work}. {spell}."] {
      expect (text, icu_months(text)) == (text, (length - (last - first), length))
      expect (text, er_months(text)) == (text, (last - first + 1, last - first + 1))
      expect (text, nursing_months(text)) == (text, (length, length))
      both = told(text).history.total(Scope { wards: [:intensive_care, :emergency] })
      expect (text, both.lowest, both.highest) == (text, length, length)
    }
  }
}

test "after a move with no end, the old ward is sure of no more months" (
  dates: Dates,
  picks: (u8, u8),
) {
  before = picks.0 % (dates.length() - 1)
  move = "In {full_name(dates.run().first + before)} I {one_of(verbs, picks.1)} to the ER"
  work = "I worked in the ICU {dates.words()}"
  for text in ["{work}.\n\n{move}.", "{move}.\n\n{work}.", "{work}. {move}."] {
    expect (text, icu_months(text).0) == (text, before + 1)
    expect (text, er_months(text).0) == (text, dates.length() - before)
  }
}

test "no move during a job changes the total for all nursing, however vague the job is" (
  dates: Dates,
  picks: (u8, u8),
) {
  (run, verb) = (dates.run(), one_of(verbs, picks.1))
  month = run.first + 1 + picks.0 % 11
  for work in [
    "I worked in the ICU {dates.words()}.",
    "I worked in the ICU from {year_of(run.first)} to {year_of(run.last) + 1}.",
    "I worked in the ICU for {dates.length() + 12} months from {year_of(run.first)}.",
    "I worked in the ICU {dates.words()}, and took maternity leave.",
    "I have worked in the ICU since {year_of(run.first)}.",
    "I worked in Dubai {dates.words()}.",
  ] {
    for text in [
      "{work}\n\nIn {full_name(month)} I moved to the ER.",
      "{work}\n\nFrom {year_of(month)} I {verb} to the ER.",
    ] {
      expect (text, nursing_months(text)) == (text, nursing_months(work))
    }
  }
}

test "a hint says why months came off, and is given only if some did" {
  expect hints("{job}\n\nFrom March 2020 to March 2021 I was assigned to the ER.") == [
    "The months after the move in “March 2020” come off the lowest total for intensive care. If this was a second job, write “also”.",
  ]
  expect hints("{job}\n\nIn January 2021 I moved to the ER.") is [open, _]
    and open.starts_with("The move in “January 2021” has no end")
  expect hints("I joined the ICU in 2015, moved to the ER in 2018 and left in 2021.") == []
}

test "a move takes nothing from a job that had ended, came later or was on the same ward" {
  move = each(
    "From December 2022 to June 2023 I was assigned to the ER",
    "From March 2018 to March 2020 I was assigned to the ER",
    "From March 2020 to March 2021 I was assigned to the ICU",
    "From March 2020 to March 2021 I was sometimes assigned to the ER",
    "From March 2020 to March 2021 I worked in the ER, where I was assigned to triage",
  )
  expect (move, icu_months("{job}\n\n{move}.")) == (move, (48, 48))
}

test "a move that follows its job still needs an end" {
  text = "{job}\n\nIn {each("December 2022", "March 2023")} I moved to the ER."
  expect er_months(text) == (0, 0)
  expect hints(text) is [hint] and hint.contains("When did it end?")
}

test "a move may be told in other words, or with a vague date" {
  (move, lowest) = each(
    ("I was transferred to the ER. I stayed there from March 2020 to March 2021", 36),
    ("From March 2020 to March 2021 I was moved from the ICU to the COVID ward", 36),
    ("From March 2020 to March 2021 I was assigned to the ER and the ICU", 36),
    ("From March 2020 to March 2021 I was transferred, at short notice, to the ER", 36),
    ("I was assigned to the ER from March to June 2020, and again from March to June 2021", 42),
    ("I was assigned to the ER from March to June 2020 and to the OR from March to June 2021", 42),
    ("During 2021 I was assigned to the ER", 37),
    ("In 2021 I spent six months assigned to the ER", 43),
    ("In 2021 I moved to the ER", 25),
  )
  expect (move, icu_months("{job}\n\n{move}.")) == (move, (lowest, 48))
}

test "coming back to the old ward ends the move" {
  text = "{job}{each(" ", "\n\n")}In January 2021 I {each("moved", "was assigned")} to the ER. "
    + "In January 2022 I returned to the ICU."
  expect er_months(text) == (13, 13) and nursing_months(text) == (48, 48)
  expect 36 <= icu_months(text).0 <= 37
}

test "a move with no date may have taken any month of its paragraph's job" {
  expect icu_months("{job} I {one_of(verbs, each(0, 1, 2, 3))} to the ER.") == (0, 48)
  expect icu_months("{job} I was also assigned to the ER.") == (48, 48)
  expect icu_months(
    "I was a staff nurse from January 2019 to December 2022. I was assigned to the ICU."
  ) == (48, 48)
}

test "a move comes off what's said of one job" {
  text = "I worked in the ICU for four years, from January 2019 to December 2022.\n\n"
    + "From March 2020 to March 2021 I was assigned to the ER."
  expect statuses(text) == [:undecided]
}
