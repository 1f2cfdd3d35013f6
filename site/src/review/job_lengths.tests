// Which of the lengths in a sentence is its job's.
import ../rules/months { full_name, year_of }
import ./doubts { doubts_of }
import ./helpers { Dates, hints, icu_months, status_of, told }

test "the years before a job aren't its length" {
  text = "After five years as a staff nurse, I joined the ICU in January 2019."
  expect status_of(text, "five years in the ICU") == :unsupported
}

test "six months between two dates aren't all of the time between them" {
  expect icu_months("Between 2018 and 2022 I spent six months in the ICU.") == (6, 6)
}

test "a job with a start and the length of something else still needs an end" (dates: Dates) {
  (month, length) = (full_name(dates.run().first), "{dates.length()} months")
  for text in [
    "After {length} in Dubai, I joined the ICU in {month}.",
    "I moved to the ICU in {month} after {length} in the ER.",
    "I joined the ICU in {month}, {length} after graduating.",
    "I joined the ICU in {month}, having worked {length} as a staff nurse.",
    "I was a staff nurse for {length} before moving to the ICU in {month}.",
    "I worked at PGH for {length}, and in {month} I joined the ICU.",
  ] {
    asks_for_end = hints(text).any(hint => hint.contains("When did it end?"))
    expect (text, icu_months(text), asks_for_end) == (text, (0, 0), true)
  }
}

test "a job's own length stands in for either date" (dates: Dates) {
  (first, last) = (full_name(dates.run().first), full_name(dates.run().last))
  length = "{dates.length()} months"
  for text in [
    "I joined the ICU in {first} and left after {length}.",
    "I joined the ICU in {first}, and after {length} I resigned.",
    "I worked in the ICU for {length}, starting in {first}.",
    "After two years in Dubai, I joined the ICU in {first} and stayed for {length}.",
    "I worked in the ICU for {length}, having started in {first}.",
    "For {length}, I worked in the ICU, which I joined in {first}.",
    "I have {length} in the ICU, starting in {first}.",
    "After {length} in the ICU, I resigned in {last}.",
    "From {first} I worked in the ICU for {length} before moving abroad.",
    "I joined the ICU in {first} and stayed {length} before moving abroad.",
  ] {
    expect (text, icu_months(text)) == (text, (dates.length(), dates.length()))
  }
}

test "a short job between two dates lasts just its length" (dates: Dates, pick: u8) {
  (run, length) = (dates.run(), 1 + Int(pick) % 20)
  for when in [
    "between {full_name(run.first)} and {full_name(run.last)}",
    "between {year_of(run.first)} and {year_of(run.last) + 2}",
  ] {
    text = "I worked in the ICU for {length} months {when}."
    expect (text, icu_months(text)) == (text, (length, length))

    // Neither date is the job's own, so no answer could be written in its place.
    expect doubts_of(told(text), []) == []
  }
}

test "the length of something else leaves a job all the time between its dates" {
  rest = each(
    ", with six months as charge nurse",
    ", and was on nights for six months",
    " on six-month contracts",
    " with children under two years",
  )
  expect icu_months("I worked in the ICU between January 2018 and December 2022{rest}.") == (60, 60)
}
