// Short statements, with all that the page says about each: totals, timelines, hints and results.
import test_tabs { BrowserTab, css }
import ../helpers { add_employer, experience_rows, tab_with }
import ../review/helpers as review { current_job }

with test_tabs

// The employer wants 24 months of intensive care.
fn tab_for_employer(texts: [Str]) -> BrowserTab {
  tab = tab_with(texts)
  add_employer(tab, "Al Noor", months: 24)
  tab.type("Employer", "Al Noor")
  tab
}

fn hints(tab: BrowserTab) -> List<Text> { tab.texts(css(".hint")) }

fn note(tab: BrowserTab) -> Text { tab.texts(css(".requirement .note")).join("\n") }

// A job that gives no hours may have been full-time.
const ten_months_in_icu: List<Text> = [
  "All nursing | 10 mo | 10 mo",
  "All nursing, full-time | 0 mo | 10 mo",
  "Intensive care | 10 mo | 10 mo",
]

const ten_months_and_no_month = "It needs 2 yr. The dates give 10 mo, 1 year 2 months short."

test "the example in README.md gets the totals and verdicts that it gives" {
  tab = tab_with([])
  tab.paste(
    "Paragraph 1",
    """
      I worked in the ICU from January 2018 to December 2021.

      I was on maternity leave from March to August 2020.

      From July 2021 to 2023 I worked in the ER.

      I have three years of ICU experience. I have two years in the ER. I have six years of experience.
      """,
  )
  expect tab.texts(css(".subject")) == ["Intensive care", "Emergency", "All nursing"]
  expect tab.texts(css(".claim .note")) == [
    "It needs 3 yr. The dates give 3 yr 6 mo.",
    "It needs 2 yr. The dates give 1 yr 7 mo to 2 yr 6 mo.",
    "It needs 6 yr. The dates give 4 yr 7 mo to 5 yr 6 mo, at least 6 months short.",
  ]
  expect tab.texts(css(".verdict")) == ["Supported", "Not yet supported", "Not supported"]

  tab.click("December 2023")
  expect tab.texts(css(".verdict")) == ["Supported", "Supported", "Not supported"]
}

test "being laid off or retiring ends the current job" {
  tab = tab_for_employer([current_job, "I {each("was laid off", "retired")} in October 2026."])
  expect experience_rows(tab) == ten_months_in_icu
  expect tab.texts(css(".gap p")) == ["5 months unexplained: Nov 2026 – Mar 2027"]
  expect hints(tab) == [] and note(tab) == ten_months_and_no_month
}

test "a contract's later end doesn't undo a resignation" {
  tab = tab_for_employer([
    current_job,
    "I resigned in October 2026.",
    "My contract ends in June 2027.",
  ])
  expect experience_rows(tab) == ten_months_in_icu and note(tab) == ten_months_and_no_month
}

test "resigning from one ward leaves a second job going on" {
  tab = tab_for_employer([
    current_job,
    "I have also worked in the ER since May 2026.",
    "I resigned from the ICU in October 2026.",
  ])
  expect experience_rows(tab) == [
    "All nursing | 1 yr 3 mo | 1 yr 3 mo",
    "All nursing, full-time | 0 mo | 1 yr 3 mo",
    "Emergency | 11 mo | 11 mo",
    "Intensive care | 10 mo | 10 mo",
  ]
  expect tab.texts(css(".strip .when")) == ["Jan 2026 – Oct 2026", "May 2026 – now"]
  expect note(tab) == ten_months_and_no_month
}

test "leave that she's on now, with a length, puts the month off by that much" {
  tab = tab_for_employer([current_job, "I am currently on three months of maternity leave."])
  expect experience_rows(tab).has("Intensive care | 1 yr | 1 yr 3 mo")
  expect note(tab)
    == "It needs 2 yr. The dates give 1 yr to 1 yr 3 mo, at least 9 months short. "
      + "If the current work goes on, it will be met in March 2028."
  expect hints(tab)
    == ["This leave has no dates, so its length comes off every lowest total. Give its dates."]
}

test "a job with no ward may have been on one that's mentioned, but not where patients went" {
  cases: List<(Text, Text, List<Text>, Text)> = [
    (
      "as a company nurse",
      "I coordinated with the ICU.",
      ["Intensive care | 0 mo | 5 yr"],
      "Not yet met",
    ),
    ("as a company nurse", "I took patients to the ICU.", [], "Not met"),
    ("in the ER", "I coordinated with the ICU.", ["Emergency | 5 yr | 5 yr"], "Not met"),
  ]
  (post, remark, wards, result) = each(cases)
  tab = tab_for_employer(["I worked {post} from January 2020 to December 2024. {remark}"])
  expect experience_rows(tab)[0] == "All nursing | 5 yr | 5 yr"
  expect experience_rows(tab)[2..] == wards and tab.texts(css(".result")) == [result]
}

test "the NICU, the PICU and coronary care aren't intensive care" {
  tab = tab_with([
    "I worked in the NICU from January 2018 to December 2019.",
    "I worked in the PICU from January 2020 to December 2021.",
    "I worked in coronary care from January 2022 to December 2023.",
    "I have one year of intensive care experience.",
  ])
  expect experience_rows(tab) == [
    "All nursing | 6 yr | 6 yr",
    "All nursing, full-time | 0 mo | 6 yr",
    "Neonatal ICU | 2 yr | 2 yr",
    "Pediatric ICU | 2 yr | 2 yr",
    "Cardiac care | 2 yr | 2 yr",
  ]
  expect tab.texts(css(".verdict")) == ["Not supported"]
}

test "dates that are out of order, or in the future, get a hint and no timeline" {
  (did, dates, reason) = each(
    ("worked", "January 2020 to December 2018", "It ends before it starts."),
    ("am on a contract", "June 2027 to June 2028", "It's in the future."),
  )
  tab = tab_with(["I {did} in the ER from {dates}."])
  expect tab.count(css(".strip")) == 0 and hints(tab) == ["“{dates}” isn't counted yet. {reason}"]
}
