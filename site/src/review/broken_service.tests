// Jobs that weren't worked for all the months that their dates span.
import ../rules/months { full_name, year_of }
import ./doubts { doubts_of }
import ./helpers { Dates, hints, icu_months, nursing_months, told }

test "a job that was worked on and off adds only to the highest totals" {
  expect icu_months("I worked in the ICU on and off from January 2019 to December 2022.") == (0, 48)
}

test "so does a contract that was left early" {
  text = "In January 2019 I began a two-year contract in the ICU, but I left early."
  expect icu_months(text) == (0, 24)
}

test "throughout one year or another is one year" {
  expect icu_months("I worked in the ICU throughout 2019 or 2020.") == (12, 12)
}

fn asks_for_dates(text: Str) -> Bool { hints(text) is [hint] and hint.contains("dates") }

test "a job whose months aren't all known to be worked is sure of none" (dates: Dates) {
  (when, start, length) = (dates.words(), full_name(dates.run().first), dates.length())
  contract = "In {start} I began a {length}-month contract in the ICU"
  for text in [
    "I worked on and off in the ICU {when}.",
    "{when} I worked in the ICU, off and on.",
    "I worked intermittently in the ICU {when}.",
    "I worked in the ICU {when}. It was on-and-off work.",
    "{contract}. I resigned early.",
    "{contract}, but I did not finish it.",
    "{contract}, which was cut short.",
    "{contract}, but left before it ended.",
    "{contract}, and left after six months.",
    "{contract}. I left after six months.",
    "My ICU contract ran {when}, but I left early.",
  ] {
    expect (text, icu_months(text), nursing_months(text)) == (text, (0, length), (0, length))
    expect (text, asks_for_dates(text)) == (text, true)
  }
}

test "a job that was served, or whose real end is given, counts in full" (dates: Dates) {
  (when, start, length) = (dates.words(), full_name(dates.run().first), dates.length())
  end = full_name(dates.run().last)
  for text in [
    "I worked in the ICU {when}, and studied German on and off.",
    "I worked in the ICU {when}, weaning patients on and off ventilators.",
    "I worked in the ICU {when}. I also worked in the ER on and off.",
    "I worked in the ICU {when}, but left early.",
    "In {start} I began a ten-year contract in the ICU, but I left early, in {end}.",
    "In {start} I began a ten-year contract in the ICU, but I left early. I resigned in {end}.",
    "In {start} I began a {length}-month contract in the ICU, and left after {length} months.",
    "In {start} I began a {length}-month contract in the ICU. I never left early.",
    "In {start} I began a {length}-month contract in the ICU. I did not finish my degree.",
  ] {
    expect (text, icu_months(text)) == (text, (length, length))
  }
}

test "throughout a date that may be one of several lasts as long as one of them" (dates: Dates) {
  (month, year) = (dates.run().first, year_of(dates.run().first))
  for (when, length) in [
    ("throughout {year} or {year_of(dates.run().last)}", 12),
    ("for all of {year} or {year + 1}", 12),
    ("throughout around {year}", 12),
    ("throughout {full_name(month)} or {full_name(dates.run().last)}", 1),
  ] {
    text = "I worked in the ICU {when}."
    expect (text, icu_months(text)) == (text, (length, length))

    // No month could be written in its place.
    expect doubts_of(told(text), []) == []
  }
}
