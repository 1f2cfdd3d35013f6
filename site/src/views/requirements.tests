import test_tabs { css, open_blank_tab, open_tab }
import ../helpers { add_employer, paragraphs, tab_with }
import ../review/helpers as review { current_job }
import ../sample

with test_tabs

test "the example's employer has a requirement with each result" {
  tab = open_tab("/")
  expect tab.texts(css(".requirement h3")) == [
    "5 years: All nursing, full-time, paid, after registration",
    "2 years: Intensive care, within the last 5 years",
    "No gap over 3 months",
  ]
  expect tab.texts(css(".result")) == ["Met", "Not yet met", "Not met"]

  // From April 2022, the ICU job ran to January 2024 at the least, and to December at the most.
  expect tab.texts(css(".requirement .note")) == [
    "It needs 5 yr. The dates give 9 yr 5 mo to 10 yr 7 mo.",
    "It needs 2 yr. The dates give 1 yr 10 mo to 2 yr 9 mo.",
    "The longest gap is 6 mo to 9 mo. Jul – Dec 2019 is unexplained, 3 months too long.",
  ]
}

test "results follow the text as it's typed" {
  tab = open_tab("/")
  tab.type("Paragraph 4", "From July 2019 to September 2024 I worked in the ICU.")
  expect tab.texts(css(".result")) == ["Met", "Met", "Met"]
}

test "each statement has its own employer and month of registration, which Undo leaves alone" {
  tab = open_tab("/")
  tab.click("New statement")
  expect tab.count(css(".requirement")) == 0 and tab.value("Month of registration") == ""
  tab.type("Paragraph 1", "I worked full-time in the ER from January 2018 to December 2023.")
  tab.type("Employer", sample.employer_name)
  expect tab.texts(css(".requirement .note"))[0]
    == "It needs 5 yr. The dates give 0 mo to 6 yr. Give the month of registration."

  tab.type("Month of registration", "jan 2019")
  tab.click("Undo")
  tab.click("Redo")
  tab.reload()
  expect tab.value("Month of registration") == "January 2019"
  expect tab.texts(css(".result"))[0] == "Met"

  tab.type("Employer", "None")
  expect tab.count(css(".requirement")) == 0
}

test "a month of registration after this one is refused" {
  tab = open_tab("/")
  tab.type("Month of registration", "April 2027")
  expect tab.texts(css(".refusal"))
    == ["It can't be later than this month. It's still counted from January 2016."]
  tab.reload()
  expect tab.value("Month of registration") == "January 2016"
  tab.type("Month of registration", "")
  expect tab.texts(css(".result"))[0] == "Not yet met"
}

test "a statement that was saved before there were employers still opens" {
  tab = open_tab("/")
  tab.store(
    :unsent,
    "statements",
    `{"statements":[{"id":4,"name":"Ana","paragraphs":[{"id":0,"text":"Mabuhay!"}]}],"used_below":5}`,
  )
  tab.reload()
  expect paragraphs(tab) == ["Mabuhay!"] and tab.texts(css("option")) == ["None"]

  // A fresh example brings its employer, just once.
  for _ in 0..2 {
    tab.click("Statements")
    tab.click("Open a fresh example")
  }

  expect tab.texts(css("option")) == ["None", sample.employer_name]
  expect tab.count(css(".requirement")) == 3
}

test "a printout has the results, and a copy doesn't" {
  tab = open_tab("/")
  tab.click("Copy the statement")
  expect tab.copied() == sample.text
  tab.set_printing(true)
  expect ["Not yet met", "Registered in January 2016."].all(it => tab.is_visible(it))
  expect tab.is_visible(css("h2 small", text: sample.employer_name))
  expect not tab.is_visible(css("select"))
}

test "the month in which it will be met follows the text, and is printed but not copied" {
  (job, claimed) = (current_job, "I have two years in the ICU.")
  tab = tab_with([job.replace("January", "March"), claimed])
  add_employer(tab, "Al Noor", months: 24)
  tab.type("Employer", "Al Noor")
  expect tab.texts(css(".requirement .note"))[0].ends_with("it will be met in February 2028.")

  tab.type("Paragraph 1", job)
  figures = "It needs 2 yr. The dates give 1 yr 3 mo, 9 months short."
  note = "{figures} If the current work goes on, it will be met in December 2027."
  expect tab.texts(css(".requirement .note")) == [note]
  expect tab.texts(css(".claim .note")) == [figures]

  tab.click("Copy the statement")
  expect tab.copied() == "{job}\n\n{claimed}"
  tab.set_printing(true)
  expect tab.is_visible(note)
}
