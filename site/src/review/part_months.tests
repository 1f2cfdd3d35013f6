// Dates that name a part of a month, or of something else, as "the end of June 2024" does.
import ../rules/months { full_name, year_of }
import ../statement { Statement }
import ./checks { checks_of }
import ./doubts { doubts_of, pin }
import ./helpers { Dates, four_years_in_icu, icu_months, one_of, statuses, told }

test "a job that ran to the end of June has all of its months, and no date to pin down" {
  text = "I worked in the ICU from January 2020 to the end of June 2024.\n\n{four_years_in_icu}"
  story = told(text)
  expect story.history.entries.size == 1 and icu_months(text) == (54, 54)
  expect statuses(text) == [:supported]
  expect doubts_of(story, checks_of(story)) == []
}

test "a job since late January goes on from January" {
  text = "I have worked in the ICU since {each("late January", "mid-January")} 2020."
  expect icu_months(text) == (87, 87)
}

test "the end of March isn't the end of the year" {
  text = "I worked in the ICU from January 2020 until the end of March 2020."
  expect icu_months(text) == (3, 3)
  expect statuses("{text}\n\nI have nine months of ICU experience.") == [:unsupported]
}

test "two parts of a month aren't a range" {
  expect icu_months("I have worked in the ICU since mid-to-late January 2020.") == (87, 87)
}

test "a part of a year is still vague" {
  expect icu_months("From early 2020 to the end of 2021 I worked in the ICU.") == (19, 24)
}

const parts: List<Text> = [
  "early ", "mid-", "mid ", "late ", "late in ", "the start of ", "the beginning of ",
  "the middle of ", "the end of ", "end of ", "the second half of ",
]

const sentences: List<Text> = [
  "I worked in the ICU from FIRST to LAST.",
  "Between FIRST and LAST I worked in the ICU.",
  "ICU Nurse, FIRST - LAST",
  "I have worked in the ICU since FIRST.",
  "I joined the ICU in FIRST and stayed until LAST.",
  "I have worked in the ICU since 2009. I was on leave from FIRST until LAST.",
  "I have worked in the ICU since 2009.\n\nI went on leave in FIRST.",
]

test "any part of a month is read just as that month is" (dates: Dates, picks: (u8, u8)) {
  (first, last) = (full_name(dates.run().first), full_name(dates.run().last))
  for sentence in sentences {
    plain = sentence.replace("FIRST", first).replace("LAST", last)
    text = sentence
      .replace("FIRST", one_of(parts, picks.0) + first)
      .replace("LAST", one_of(parts, picks.1) + last)
    expect (text, told(text).history) == (text, told(plain).history)
  }
}

// What a part may be of. The page can't read them all.
const wholes: List<Text> = [
  "YEAR", "June YEAR", "summer YEAR", "the first quarter of YEAR", "06/YEAR", "the year",
  "that year", "last year", "the following year", "my contract", "the pandemic",
]

test "an answer replaces the whole of its date, and nothing else" (dates: Dates, picks: (u8, u8)) {
  end = one_of(parts, picks.0)
    + one_of(wholes, picks.1).replace("YEAR", "{year_of(dates.run().last)}")
  for rest in [".", ", 40 hours a week.", " at Makati Medical Center."] {
    lead = "I worked in the ICU from {full_name(dates.run().first)} until "
    text = lead + end + rest
    for doubt in doubts_of(told(text), []) {
      var statement = Statement(1, "", text)
      pin(edit statement, doubt, doubt.window.last)
      expect (text, statement.text()) == (text, lead + full_name(doubt.window.last) + rest)
    }
  }
}
