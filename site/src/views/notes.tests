import test_tabs { css, open_tab }
import ../helpers { tab_with }

with test_tabs

test "the example's gap and overlaps are spelled out" {
  tab = open_tab("/")
  expect tab.texts(css(".gap p")) == ["6 months unexplained: Jul – Dec 2019"]
  expect tab.texts(css(".overlap")) == [
    "Emergency overlaps Medical-surgical in Mar 2017 (1 month), which is counted once.",
    "Dialysis overlaps Intensive care in Aug 2022 – Mar 2023 (8 months), which is counted once.",
  ]
}

test "every reason closes the gap, and only a nursing job adds to the total" {
  reason = Reason.all[each(0..Reason.all.size)]
  tab = open_tab("/")
  tab.click("Explain Jul – Dec 2019")
  tab.click(reason.label)
  expect tab.value("Paragraph 4") == "From July 2019 to December 2019 {reason.words}."
  expect tab.is_focused("Paragraph 4") and tab.count(css(".gap")) == 0
  total = if reason == :nursing { "9 yr 11 mo to 11 yr 1 mo" } else { "9 yr 5 mo to 10 yr 7 mo" }
  expect tab.texts(css(".claim .note"))[0] == "It needs 7 yr 1 mo. The dates give {total}."
}

test "in a statement that runs backward, an explanation still goes between its two jobs" {
  tab = tab_with([
    "I have worked in the ICU since March 2020.",
    "I worked in the ER from May 2015 to January 2020.",
  ])
  tab.click("Explain Feb 2020")
  tab.click("Leave")
  expect tab.value("Paragraph 2") == "In February 2020 I was on leave."
  expect tab.count(css(".gap")) == 0
}

test "dates alone explain nothing" {
  tab = tab_with([
    "I worked in the ER from May 2015 to January 2026.",
    "From February 2026 to now I was",
  ])
  expect tab.texts(css(".gap p")) == ["1 year 2 months unexplained: Feb 2026 – Mar 2027"]
}

test "leave during a job is pointed out, and comes off the total" {
  tab = tab_with([
    "I have two years in the ER. I worked in the ER from January 2020 to December 2021.",
    "I took maternity leave from March to May 2021.",
  ])
  expect tab.texts(css(".overlap"))
    == ["Leave overlaps Emergency in Mar – May 2021 (3 months), which isn't counted as practice."]
  expect tab.texts(css(".claim .note"))
    == ["It needs 2 yr. The dates give 1 yr 9 mo, 3 months short."]
}

test "leave that may have been in either of two jobs is pointed out for both" {
  tab = tab_with([
    "I worked in the ER from January 2020 to June 2021.",
    "I worked in the ICU from July 2021 to December 2022.",
    "I took six months of maternity leave in 2021.",
  ])
  expect tab.texts(css(".overlap")) == [
    "Leave overlaps Emergency at some time in Jan – Jun 2021, which isn't counted as practice.",
    "Leave overlaps Intensive care at some time in Jul – Dec 2021, which isn't counted as practice.",
  ]
  expect tab.texts(css(".overview dd"))[0] == "2 yr 6 mo"
}

test "leave with no dates is asked about, and is drawn once it has a length" {
  job = "I worked in the ICU from January 2019 to March 2023. During that time I took"
  tab = tab_with(["{job} maternity leave.", "I have over four years in intensive care."])
  expect tab.has_text(css(".hint"), "When was this leave? Give its dates")
  expect tab.texts(css(".verdict")) == ["Not yet supported"]

  tab.type("Paragraph 1", "{job} six months of maternity leave.")
  expect tab.count(css(".hint")) == 0 and tab.texts(css(".verdict")) == ["Not supported"]
  expect tab.texts(css(".strip .when")) == ["Jan 2019 – Mar 2023", "during the job"]
  expect tab.texts(css(".strip .length")) == ["4 yr 3 mo", "6 mo"]
  expect tab.texts(css(".overview dd"))[0] == "3 yr 9 mo"
}

test "the page asks when leave ended, until it's told" {
  tab = tab_with([
    "I have worked in the ICU since January 2023.",
    "I went on maternity leave in June 2026.",
    "I have four years in intensive care.",
  ])
  expect tab.texts(css(".hint")) == [
    "When did the leave that began in “June 2026” end? Give its last month or its length, or the rest of the job counts only toward the highest totals.",
  ]
  expect tab.texts(css(".verdict")) == ["Not yet supported"]
  expect tab.texts(css(".claim .note")) == ["It needs 4 yr. The dates give 3 yr 5 mo to 4 yr 2 mo."]
  expect tab.texts(css(".strip .when")) == ["Jan 2023 – now", "from Jun 2026"]
  expect tab.texts(css(".strip .length")) == ["4 yr 3 mo", "1 mo to 10 mo"]

  tab.type("Paragraph 2", "I went on maternity leave in June 2026, until August 2026.")
  expect tab.count(css(".hint")) == 0 and tab.texts(css(".verdict")) == ["Supported"]
}

test "105 days of leave between two jobs are drawn as three to four months" {
  tab = tab_with([
    "I worked in the ICU from January 2019 to March 2023.",
    "I took 105 days of maternity leave from April 2023.",
    "I have worked in the ER since August 2023.",
  ])
  expect tab.texts(css(".strip .length")) == ["4 yr 3 mo", "3 mo to 4 mo", "3 yr 8 mo"]
  expect tab.texts(css(".overview dd")) == ["7 yr 11 mo", "None", "1 mo", "None"]
  expect tab.count(css(".hint")) == 0 and tab.count(css(".gap")) == 0
}

test "a move, time at home and undated leave each say why the lowest total fell" {
  tab = tab_with([
    "I worked in the ICU from January 2019 to December 2022.",
    "From March 2020 to March 2021 I was assigned to the ER.",
    "From January to June 2022 I stayed at home.",
    "I took three months of maternity leave.",
    "I have four years of ICU experience.",
  ])
  expect tab.texts(css(".hint")) == [
    "The months after the move in “March 2020” come off the lowest total for intensive care. If this was a second job, write “also”.",
    "This personal time may have been taken from a job, so it comes off the lowest totals. If you kept working, write “while working”.",
    "This leave has no dates, so its length comes off every lowest total. Give its dates.",
  ]

  // Of 48 months, 12 were in the ER, 6 at home and 3 on leave.
  expect tab.texts(css(".claim .note")) == ["It needs 4 yr. The dates give 2 yr 3 mo to 4 yr."]
  expect tab.texts(css(".overview dd"))[0] == "3 yr 3 mo to 4 yr"
}

test "a move with no end is drawn to the end of its job" {
  tab = tab_with([
    "I worked in the ICU from January 2019 to December 2022.",
    "In January 2021 I moved to the ER.",
  ])
  expect tab.texts(css(".strip .when")) == ["Jan 2019 – Dec 2022", "Jan 2021 – Dec 2022"]
  expect tab.texts(css(".overview dd"))[0] == "4 yr"
}
