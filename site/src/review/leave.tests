import ./helpers { Dates, er_months, hints, icu_months, nursing_months, one_of, status_of }

const job = "I worked in the ICU from January 2019 to March 2023"

test "six months of leave take six months off the job" {
  text = job + each(
    ". During that time I took six months of maternity leave.",
    ", with a six-month leave in 2021.",
  )
  expect icu_months(text) == (45, 45)
  expect status_of(text, "over four years in intensive care") == :unsupported
  expect status_of(text, "three years in intensive care") == :supported
}

test "leave with no dates and no length leaves the job only its highest total" {
  text = "{job}. During that time I took maternity leave."
  expect icu_months(text) == (0, 51)
  expect status_of(text, "over four years in intensive care") == :undecided
}

test "a break after the job takes nothing off it" {
  text = "{job}. After that I took a career break."
  expect icu_months(text) == (51, 51)
  expect status_of(text, "over four years in intensive care") == :supported
}

type Away = Int where 1 <= it <= 12

// Ways to say that some leave fell inside a job.
fn with_leave(work: Str, leave: Str) -> List<Text> {
  [
    "{work}. During that time I took {leave}.",
    "{work}. I took {leave}.",
    "{work}. After my son was born I took {leave}.",
    "{work}. After two years I took {leave}.",
    "{work}. I took {leave} before returning to the ward.",
    "{work}. While there I fell ill, and then took {leave}.",
    "{work}, and took {leave}.",
    "{work}, and came back after {leave}.",
    "{work}, including {leave}.",
    "{work} with {leave}.",
    "{work} apart from {leave}.",
    "I had {leave} in this job. {work}.",
  ]
}

const kinds: List<Text> = ["leave", "maternity leave", "unpaid sick leave", "time off", "furlough"]

test "leave inside a job takes off just its length, however it's put" (
  dates: Dates,
  away: Away,
  pick: u8,
) {
  kind = one_of(kinds, pick)
  left = dates.length() - away
  for leave in ["{away} months of {kind}", "{kind} for {away} months", "a {away}-month break"] {
    for text in with_leave("I worked in the ICU {dates.words()}", leave) {
      expect (text, icu_months(text)) == (text, (left, left))
    }
  }
}

test "it comes off both totals of a job with vague dates" (away: Away) {
  for text in with_leave("I worked in the ICU from 2019 to 2023", "{away} months of leave") {
    expect (text, icu_months(text)) == (text, (38 - away, 60 - away))
  }
}

test "leave of unknown length takes its own job out of the lowest totals" (dates: Dates, pick: u8) {
  for text in with_leave("I worked in the ICU {dates.words()}", one_of(kinds, pick)) {
    career = "{text}\n\nI worked in the ER throughout 2024."
    expect (text, nursing_months(career)) == (text, (12, 12 + dates.length()))
  }
}

test "leave that the words put before or after the job takes nothing off it" {
  leave = each("a career break", "six months of leave")
  text = each(
    "{job}. Before that I took {leave}.",
    "{job}. Then I took {leave}.",
    "{job}. I am now on {leave}.",
    "{job}. I took {leave} afterwards.",
    "{job}. I took {leave} after resigning.",
    "{job}. During the pandemic I resigned to take {leave}.",
    "{job}. Before joining, I took {leave}.",
    "{job}, and then took {leave}.",
    "{job}, followed by {leave}.",
    "{job}, after {leave}.",
    "After {leave}, {job}.",
    "I took {leave}. Then {job}.",
    "I married in 2017 and took {leave}. {job}.",
    "{job}.\n\nAfter that I took {leave}.",
  )
  expect icu_months(text) == (51, 51)
}

test "nor does leave that the nurse didn't take" {
  remark = each(
    "I never took sick leave",
    "I covered for colleagues on maternity leave",
    "I didn't work weekends",
    "I approved leave requests",
    "I was unemployed for six months",
  )
  expect icu_months("{job}. {remark}.") == (51, 51)
}

test "two spells of leave both come off, and one that's mentioned twice comes off once" {
  remarks = each(
    "I took four months of maternity leave and two months of sick leave",
    "I took maternity leave, which lasted six months",
    "I took maternity leave. The leave ran from March to August 2021",
    "I was on maternity leave from March to August 2021. After my leave I worked nights",
    "I took six months of leave. The leave ran from March to August 2021",
    "My son was born in 2021, and I took six months off",
  )
  expect icu_months("{job}. {remarks}.") == (45, 45)
}

test "a length that can't be all of the leave isn't trusted" {
  remarks = each(
    "I took three months of maternity leave twice",
    "I took two maternity leaves of three months",
    "I took five years of leave",
    "I was on maternity leave in March 2021. I took sick leave",
  )
  expect icu_months("{job}. {remarks}.").0 == 0
}

test "leave that's said to be in a job comes off it, even in the year that the job ended" {
  expect icu_months("{job}, with a two-month leave in 2023.") == (49, 49)
}

test "leave comes off the job that it's told with" {
  text = "{job}. I took six months of leave. Throughout 2024 I worked in the ER, with a month off."
  expect icu_months(text) == (45, 45)
  expect er_months(text) == (11, 11)
  named = "{job}. Throughout 2024 I worked in the ER. While in the ICU I took six months of leave."
  expect icu_months(named) == (45, 45)
  expect icu_months("ICU, January 2019 – March 2023, including a year of leave") == (39, 39)
}

test "leave in days or weeks is rounded both ways" {
  leave = each("105 days of maternity leave", "a 105-day leave", "leave for fourteen weeks")
  expect icu_months("{job}. I took {leave}.") == (47, 48)
}

test "'after that' is inside a job that hasn't ended yet" {
  leave = "After that I took six months of leave."
  expect icu_months("I joined the ICU in January 2019. {leave} I left in March 2023.") == (45, 45)
  expect icu_months("I have worked in the ICU since January 2019. {leave}") == (93, 93)
}

test "leave in a year that two jobs fill between them comes off" {
  jobs = "I worked in the ICU from January 2019 to June 2021. "
    + "I worked in another ICU from July 2021 to March 2023."
  text = "{jobs}\n\nI took six months of maternity leave in 2021."
  expect icu_months(text) == (45, 45)
  expect status_of(text, "over four years in intensive care") == :unsupported
  expect icu_months("{jobs}\n\nI took maternity leave in 2021.") == (39, 50)
}

test "leave may be between two jobs only if it fits there" {
  // The jobs have 49 months. From June to September is four, with each job's own month.
  jobs = "I worked in the ICU from January 2019 to June 2021. "
    + "I worked in another ICU from September 2021 to March 2023."
  expect icu_months("{jobs}\n\nI took four months of leave in 2021.") == (45, 49)
  expect icu_months("{jobs}\n\nI took four months of leave in June 2021.") == (49, 49)
  expect icu_months("{jobs}\n\nI took five months of leave in 2021.") == (44, 46)
}

test "leave in the month that one job ended and the month that the next began is between them" {
  text = "{job}.\n\nI was on leave from March to April 2023.\n\nI have worked in the ER since April 2023."
  expect nursing_months(text) == (99, 99)
}

test "leave in this year can't have followed a job that's still going on" {
  text = "I have worked in the ICU since March 2023.{each(" ", "\n\n")}"
    + "I took three months of maternity leave in 2027."
  expect icu_months(text) == (46, 49)
  expect status_of(text, "over four years in intensive care") == :undecided
}

test "leave in the year that a job ended may have been taken from it" {
  text =
    "I worked in the ICU from January 2019 to June 2023.\n\nI took six months of leave in 2023."
  expect icu_months(text) == (48, 54)
  expect status_of(text, "over four years in intensive care") == :undecided
}

test "a length that opens its sentence is still the leave's" {
  work = "I worked in the ICU from January 2019 to December 2022"
  expect icu_months("{work}. For three months I was on maternity leave.") == (45, 45)
}

test "leave reads the same with its length at either end of the sentence" (
  dates: Dates,
  away: Away,
  pick: u8,
) {
  did = "I {one_of(["was on", "took"], pick / 8)} {one_of(kinds, pick)}"
  for length in ["{away} months", "about {away} months", "{away} weeks", "{away * 15} days"] {
    for lead in [". ", ".\n\n", ", and ", ". Then ", ". My son was born, and "] {
      work = "I worked in the ICU {dates.words()}{lead}"
      at_end = "{work}{did} for {length}."
      for text in ["{work}for {length} {did}.", "{work}for {length}, {did}."] {
        expect (text, icu_months(text), hints(text)) == (text, icu_months(at_end), hints(at_end))
      }
    }
  }
}
