import test_tabs { css, open_tab }
import ../helpers { tab_with }
import ../review/helpers as review { current_job }
import ../sample

with test_tabs

test "the prompt asks for the date that decides the claim, and writes the answer in" {
  tab = open_tab("/")
  expect tab.texts(css(".doubt q")) == ["2024", "early 2020"]
  expect tab.texts(css(".question"))
    == ["Which month did it end? The claim of “over four years in intensive care” depends on it."]

  // From April 2020, March 2024 makes 48 months and April 49.
  tab.click("March 2024")
  expect tab.texts(css(".verdict"))[1] == "Not yet supported"
  tab.click("Undo")
  tab.click("April 2024")
  expect tab.texts(css(".verdict"))[1] == "Supported"
  expect tab.value("Paragraph 4").starts_with("From early 2020 to April 2024 I worked")
  expect tab.texts(css(".question"))
    == ["Which month did it start? It moves the total by up to 3 months."]
}

test "another date can be answered first, with only the months that fit its words" {
  tab = open_tab("/")
  expect tab.texts(css("mark.asked")) == ["2024"]
  tab.click(css(".doubt:not(.asked) > button"))
  expect tab.texts(css("mark.asked")) == ["early 2020"]
  expect tab.texts(css(".months button:enabled")) == ["Jan", "Feb", "Mar", "Apr"]
  tab.click("February 2020")
  tab.click("September 2024")
  expect tab.value("Paragraph 4").starts_with("From February 2020 to September 2024 I")
  expect tab.count(css(".doubt")) == 0
}

test "a long list of dates is folded" {
  tab = tab_with(["I worked in the ER from 2015 to 2018, and in the ICU from 2019 to 2022."])
  expect tab.count(css(".doubt")) == 3
  tab.click("Show all 4")
  expect tab.texts(css(".doubt q")) == ["2015", "2018", "2019", "2022"]
}

test "a double click answers only one question" {
  tab = tab_with(["I worked in the ER from 2015 to 2018."])
  tab.double_click("June 2015")
  expect tab.value("Paragraph 1") == "I worked in the ER from June 2015 to 2018."
}

test "the prompt names a requirement that's waiting for a date" {
  tab = tab_with(["I worked in the ICU from January 2021 to 2024."])
  tab.type("Employer", sample.employer_name)
  expect tab.texts(css(".question")) == [
    "Which month did it end? The requirement “2 years: Intensive care, within the last 5 years” depends on it.",
  ]
  tab.click("March 2024")
  expect tab.texts(css(".result"))[1] == "Met"
}

test "a resignation in its own paragraph ends the job's timeline, and is asked about there" {
  tab = tab_with([current_job, "I resigned in late 2026."])
  expect tab.texts(css(".strip .when")) == ["Jan 2026 – late 2026"]
  expect tab.texts(css("mark.asked")) == ["late 2026"] and tab.count(css(".hint")) == 0
  tab.click("October 2026")
  expect tab.value("Paragraph 1") == current_job
  expect tab.value("Paragraph 2") == "I resigned in October 2026."
  expect tab.texts(css(".strip .length")) == ["10 mo"]
}
