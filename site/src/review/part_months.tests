// Dates that name a part of a month, or of something else, as "the end of June 2024" does.
import ./checks { checks_of }
import ./doubts { doubts_of }
import ./helpers { counted, four_years_in_icu, on_ward, statuses_in_2027, told_in_2027 }

const in_icu = on_ward(:intensive_care)

test "a job that ran to the end of June has all of its months, and no date to pin down" {
  text = "I worked in the ICU from January 2020 to the end of June 2024.\n\n{four_years_in_icu}"
  story = told_in_2027(text)
  expect story.history.entries.size == 1 and counted(text, in_icu) == (54, 54)
  expect statuses_in_2027(text) == [:supported]
  expect doubts_of(story, checks_of(story)) == []
}

test "a job since late January goes on from January" {
  text = "I have worked in the ICU since {each("late January", "mid-January")} 2020."
  expect counted(text, in_icu) == (87, 87)
}

test "the end of March isn't the end of the year" {
  text = "I worked in the ICU from January 2020 until the end of March 2020."
  expect counted(text, in_icu) == (3, 3)
  expect statuses_in_2027("{text}\n\nI have nine months of ICU experience.") == [:unsupported]
}

test "a part of a year is still vague" {
  expect counted("From early 2020 to the end of 2021 I worked in the ICU.", in_icu) == (19, 24)
}
