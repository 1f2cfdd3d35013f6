import ./helpers { Dates, icu_months, months, one_of, status_of }

const job = "I worked in the ICU from January 2019 to March 2023"

test "six months of leave take six months off the job" {
  text = job + each(
    ". During that time I took six months of maternity leave.",
    ", with a six-month leave in 2021.",
  )
  expect icu_months(text) == (45, 45)
  expect status_of(text, "over four years in intensive care") == :unsupported
  expect status_of(text, "three years in intensive care") == :supported
}

test "leave with no dates and no length leaves the job only its highest total" {
  text = "{job}. During that time I took maternity leave."
  expect icu_months(text) == (0, 51)
  expect status_of(text, "over four years in intensive care") == :undecided
}

test "a break after the job takes nothing off it" {
  text = "{job}. After that I took a career break."
  expect icu_months(text) == (51, 51)
  expect status_of(text, "over four years in intensive care") == :supported
}

type Away = Int where 1 <= it <= 12

// Ways to say that some leave fell inside a job.
fn with_leave(work: Str, leave: Str) -> List<Text> {
  [
    "{work}. During that time I took {leave}.",
    "{work}. I took {leave}.",
    "{work}. After my son was born I took {leave}.",
    "{work}. After two years I took {leave}.",
    "{work}. I took {leave} before returning to the ward.",
    "{work}. While there I fell ill, and then took {leave}.",
    "{work}, and took {leave}.",
    "{work}, and came back after {leave}.",
    "{work}, including {leave}.",
    "{work} with {leave}.",
    "{work} apart from {leave}.",
    "I had {leave} in this job. {work}.",
  ]
}

const kinds: List<Text> = ["leave", "maternity leave", "unpaid sick leave", "time off", "furlough"]

test "leave inside a job takes off just its length, however it's put" (
  dates: Dates,
  away: Away,
  pick: u8,
) {
  kind = one_of(kinds, pick)
  left = dates.length() - away
  for leave in ["{away} months of {kind}", "{kind} for {away} months", "a {away}-month break"] {
    for text in with_leave("I worked in the ICU {dates.words()}", leave) {
      expect (text, icu_months(text)) == (text, (left, left))
    }
  }
}

test "it comes off both totals of a job with vague dates" (away: Away) {
  for text in with_leave("I worked in the ICU from 2019 to 2023", "{away} months of leave") {
    expect (text, icu_months(text)) == (text, (38 - away, 60 - away))
  }
}

test "leave of unknown length takes its own job out of the lowest totals" (dates: Dates, pick: u8) {
  for text in with_leave("I worked in the ICU {dates.words()}", one_of(kinds, pick)) {
    career = "{text}\n\nI worked in the ER throughout 2024."
    expect (text, months(career)) == (text, (12, 12 + dates.length()))
  }
}
