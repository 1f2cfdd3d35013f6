import test_tabs { css, open_blank_tab, open_tab, wait }
import ../helpers { place_of, tab_with }

with test_tabs

test "each period of the example is read out beside its paragraph" {
  tab = open_tab("/")
  columns = [".what", ".when", ".length", ".hours"].map(part => tab.texts(css(".strip {part}")))
  expect List.filled_by(columns[0].size, at => columns.map(column => column[at]).join(" | ")) == [
    "Study | Jun 2011 – Apr 2015 | 3 yr 11 mo | not practice",
    "Study | May 2015 – Dec 2015 | 8 mo | not practice",
    "Medical-surgical | Jan 2016 – Mar 2017 | 1 yr 3 mo | 48 h a week",
    "Emergency | Mar 2017 – Jun 2019 | 2 yr 4 mo | 40 h a week",
    "Intensive care | early 2020 – 2024 | 3 yr 10 mo to 5 yr | 40 h a week",
    "Dialysis | Aug 2022 – Mar 2023 | 8 mo | 16 h a week",
    "Leave | Oct 2024 – Feb 2025 | 5 mo | not practice",
    "Cardiac care | Mar 2025 – now | 2 yr 1 mo | 40 h a week",
  ]
  expect tab.count(css(".hint")) == 0
}

test "a bar is solid where it's sure and hatched where it's possible, with the gap after it" {
  // The axis has the 75 months from January 2021, so three months are 4%.
  tab = tab_with(["I worked in the ER from April 2021 to the last quarter of 2023."])
  expect place_of(tab, ".strip .reach") == "4+44"
  expect place_of(tab, ".strip .core") == "4+41.33"
  expect place_of(tab, ".strip .hole") == "48+52"
}

test "a job that's half described asks for the rest, and is drawn once it has it" {
  tab = tab_with(["I joined the ER in May 2021."])
  expect tab.has_text(css(".hint"), "“May 2021” isn't counted yet. When did it end?")
  expect tab.count(css(".strip")) == 0
  tab.type("Paragraph 1", "I joined the ER in May 2021. I left in 2022.")
  expect tab.count(css(".hint")) == 0 and tab.texts(css(".length")) == ["9 mo to 1 yr 8 mo"]
}

test "a current job grows when the month turns" {
  tab = tab_with(["I have worked in the ER since January 2027."])
  expect tab.texts(css(".length")) == ["3 mo"]
  wait(24h * 32)
  expect tab.texts(css(".length")) == ["4 mo"]
}

test "the month turns at midnight in Manila" {
  tab = open_blank_tab()
  tab.set_time_zone("Asia/Manila")
  tab.visit("/")
  tab.click("New statement")
  tab.type("Paragraph 1", "I have worked in the ER since January 2027.")

  // This reaches 19:00 on March 31 in UTC.
  wait(24h * 30 + 10h)
  expect tab.texts(css(".length")) == ["4 mo"]
}

test "a contract that may not have ended is counted only up to now" {
  tab = tab_with(["My ICU contract runs from January 2026 to {each("2027", "May 2029")}."])
  expect tab.texts(css(".length")) == ["counted up to now"]
  expect tab.texts(css(".overview dd"))[0].ends_with("1 yr 3 mo")
}

test "a timeline says if its job was unpaid" {
  tab = tab_with([
    "I was a volunteer nurse in the ER from January 2018 to December 2018, 40 hours a week.",
    "I worked in the ICU from 2019 to 2020. I started as a volunteer and was later hired.",
    "I worked in the ICU from 2021 to 2022, 40 hours a week.",
  ])
  expect tab.texts(css(".hours"))
    == ["40 h a week, unpaid", "hours not given, partly unpaid", "40 h a week"]
  expect tab.texts(css(".hint")) is [hint]
    and hint.starts_with("Which months of this job were paid?")
}
