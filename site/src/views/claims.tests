import test_tabs { css, open_tab }
import ../helpers { place_of, tab_with }
import ../review/helpers as review { current_job }

with test_tabs

test "the example has a claim with each verdict" {
  tab = open_tab("/")
  expect tab.texts(css(".verdict")) == ["Supported", "Not yet supported", "Not supported"]
  expect tab.texts(css(".subject")) == ["All nursing", "Intensive care", "Emergency"]

  // There are 42 months up to June 2019, 46 to 60 in the ICU, and 25 since March 2025.
  expect tab.texts(css(".claim .note")) == [
    "It needs 7 yr 1 mo. The dates give 9 yr 5 mo to 10 yr 7 mo.",
    "It needs 4 yr 1 mo. The dates give 3 yr 10 mo to 5 yr.",
    "It needs 3 yr. The dates give 2 yr 4 mo, 8 months short.",
  ]

  // At 1.5% a month, these are 46, 49 and 60 months.
  expect [".lowest", ".needed", ".highest"].map(part => place_of(tab, ".claim.is-undecided {part}"))
    == ["69", "73.5", "90"]
}

test "exactly four years isn't over four years" {
  tab = tab_with([
    "I have four years in the ICU. I have over four years in the ICU.",
    "I worked in the ICU from January 2020 to December 2023.",
  ])
  expect tab.texts(css(".verdict")) == ["Supported", "Not supported"]
}

test "neither a second job nor study nor leave pads a claim" {
  tab = tab_with([
    "I have three years of nursing experience.",
    "I worked in the ICU from January 2020 to December 2021.",
    "I worked in another ICU from January 2021 to June 2022.",
    "I studied critical care from July 2022 to June 2023, and was on leave from July 2023 to May 2024.",
  ])
  expect tab.texts(css(".claim .note"))
    == ["It needs 3 yr. The dates give 2 yr 6 mo, 6 months short."]
}

test "other jobs don't support what's said of one job" {
  tab = tab_with([
    "I worked in the ICU from January 2005 to December 2015.",
    "From January 2020 to December 2021 I worked in the ICU. I stayed three years.",
  ])
  expect tab.texts(css(".subject")) == ["This job alone"]
  expect tab.texts(css(".claim .note")) == ["It needs 3 yr. The dates give 2 yr, 1 year short."]
}

test "a claim that can't be tested says so, and leads back to its words" {
  tab = tab_with(["I worked in the ER from 2010 to 2020.", "I have two years in wound care."])
  expect tab.texts(css(".verdict")) == ["Not checked"]
  tab.click("“two years in wound care”")
  expect tab.is_focused("Paragraph 2")
}

test "with vague dates, a shortfall is measured from the highest total" {
  tab = tab_with(["I have five years in the ER.", "I worked in the ER from 2015 to 2018."])
  expect tab.texts(css(".claim .note"))
    == ["It needs 5 yr. The dates give 2 yr 2 mo to 4 yr, at least 1 year short."]
}

test "a claim with conditions is quoted whole, and its note names them" {
  tab = tab_with([
    "I worked in the ICU from January 2012 to March 2016.",
    "I have two years of paid ICU experience in the last five years.",
    "I have two years of unpaid ICU experience since 2020.",
  ])
  expect tab.texts(css(".verdict")) == ["Not supported", "Not checked"]
  expect tab.texts(css(".claim .quote")) == [
    "“two years of paid ICU experience in the last five years”",
    "“two years of unpaid ICU experience since 2020”",
  ]
  expect tab.texts(css(".claim .note")) == [
    "No job with dates counts toward this. Counted: paid, within the last 5 years.",
    "The page doesn't test when it was (“2020”) or pay (“unpaid”). Check this one by hand.",
  ]
}

test "a claim for each of two wards shows the one that falls short" {
  tab = tab_with([
    "I worked in the ICU from January 2019 to March 2023.",
    "I worked in the ER from April 2023 to March 2024.",
    "I have two years each in ICU and ER.",
  ])
  expect tab.texts(css(".verdict")) == ["Not supported"]
  expect tab.texts(css(".subject")) == ["Emergency, the least of its wards"]
  expect tab.texts(css(".claim .note")) == ["It needs 2 yr. The dates give 1 yr, 1 year short."]
}

test "a bare number and an opening amount each get a card" {
  tab = tab_with([
    "I worked in the ICU from January 2019 to March 2023.",
    "I worked in the ER from April 2023 to March 2024.",
    "I have three years in ICU and two in ER.",
    "For six years I have been an ICU nurse.",
    "For the past four years I have been an ICU nurse.",
  ])
  expect tab.texts(css(".verdict"))
    == ["Supported", "Not supported", "Not supported", "Not checked"]
  expect tab.texts(css(".claim .note")) == [
    "It needs 3 yr. The dates give 4 yr 3 mo.",
    "It needs 2 yr. The dates give 1 yr, 1 year short.",
    "It needs 6 yr. The dates give 4 yr 3 mo, 1 year 9 months short.",
    "The page doesn't test when it was (“past four years”). Check this one by hand.",
  ]
}

test "a claim is still drawn halfway through typing 'at my last hospital'" {
  tab = tab_with(["Two years I worked in the ICU at my last"])
  expect tab.texts(css(".claim .verdict")) == ["Not checked"]
}

test "a claim of two wards names the one that has no month" {
  tab = tab_with([
    "I worked in the ER from January 2019 to December 2022.",
    "I have four years in the ICU and the ER.",
  ])
  expect tab.texts(css(".verdict")) == ["Not supported"]
  expect tab.texts(css(".claim .note")) == [
    "It needs 4 yr. The dates give 4 yr. Each ward needs a month, and there's none in intensive care.",
  ]
}

test "a membership gets a hint and no timeline, and a claim about 'here' is listed" {
  tab = tab_with([
    current_job,
    "I have been a member of the Critical Care Nurses Association since 2018.",
    "I have four years of ICU experience. I have been an ICU nurse here for six years.",
  ])
  expect tab.texts(css(".strip .length")) == ["1 yr 3 mo"]
  expect tab.texts(css(".hint")) == [
    "“2018” isn't counted yet. If it was a job of yours, give it a sentence that says “I worked”.",
  ]
  expect tab.texts(css(".verdict")) == ["Not supported", "Not checked"]
  expect tab.texts(css(".claim .note"))[1]
    == "The page doesn't test the setting (“here”). Check this one by hand."
}
