import test_tabs { css, open_tab }
import ../helpers { place_of, tab_with }

with test_tabs

test "the example's main figures" {
  // January to March 2020 and February to September 2024 are in doubt.
  expect open_tab("/").texts(css(".overview dd"))
    == ["9 yr 5 mo to 10 yr 7 mo", "6 mo", "11 mo", "9 mo"]
}

test "an empty statement says how to begin" {
  tab = tab_with([])
  expect tab.texts(css(".overview dd")) == ["0 mo", "None", "None", "None"]
  expect tab.has_text(css(".invitation"), "The timeline appears as you write.")
}

test "the ribbon puts each kind of month in its place" {
  // The axis has the 75 months from January 2021, so a year is 16%.
  tab = tab_with([
    "I worked in dialysis from January to June 2022.",
    "I worked in the ER from January 2021 to December 2022.",
    "I have worked in the ICU since early 2024.",
  ])
  expect place_of(tab, ".ribbon .doubled") == "16+8"
  expect place_of(tab, ".ribbon .unexplained") == "32+16"
  expect place_of(tab, ".ribbon .doubtful") == "48+4"
  expect place_of(tab, ".years.wide-only span:nth-child(3)") == "32"
  expect tab.texts(css(".years.wide-only span"))[2] == "2023"

  // The side job is in the second lane, though it's told first.
  expect [4, 5, 6].map(n => place_of(tab, ".segment:nth-child({n})")) == ["1", "0", "0"]
}

test "the ribbon leads to a job's paragraph, and to a gap's menu" {
  tab = open_tab("/")
  tab.click("Intensive care, early 2020 – 2024")
  expect tab.is_focused("Paragraph 4")
  tab.click("Unexplained, Jul – Dec 2019")
  expect tab.is_focused("Explain Jul – Dec 2019")
}

test "study beside a job isn't a second job" {
  tab = tab_with(["I have worked in the ER since April 2025.", "I studied throughout 2026."])
  expect tab.texts(css(".overview dd")) == ["2 yr", "None", "None", "None"]
}
