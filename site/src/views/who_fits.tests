import test_tabs { BrowserTab, css, open_tab }
import ../helpers { add_employer, paragraphs }
import ../review/helpers as review { current_job, er_job }
import ../sample

with test_tabs

fn add_nurse(tab: BrowserTab, name: Str, text: Str) {
  tab.click("New statement")
  tab.type("Nurse's name", name)
  tab.type("Paragraph 1", text)
}

fn lines(tab: BrowserTab) -> List<Text> {
  tab.texts(css("dialog td")).chunks(3).list().map(cells => cells.join(" | "))
}

const bea = "I worked in the ICU from 2020 to December 2021."

test "those who meet all come first, then those who may, and choosing one opens it" {
  tab = open_tab("/")
  tab.click("Statements")
  tab.click("Delete this statement…")
  tab.click("Delete")
  add_employer(tab, "Al Noor", months: 24)
  for (name, text) in [
    ("Bea", bea),
    ("Cora", "I worked in the ICU from January 2020 to December 2021."),
    ("Ana", er_job),
  ] {
    add_nurse(tab, name, text)
    tab.type("Employer", "Al Noor")
  }

  for _ in 0..2 {
    tab.reload()
    tab.click("Who fits")
    expect lines(tab)
      == ["Cora | 1 of 1 | Met", "Bea | 0 of 1 | Not yet met", "Ana | 0 of 1 | Not met"]
  }

  tab.click("Bea")
  expect paragraphs(tab) == [bea] and tab.count(css("dialog")) == 0

  tab.click("Employers")
  tab.click("Delete Al Noor")
  tab.click("Delete")
  tab.click("Close")
  for name in ["Ana", "Bea", "Cora"] {
    tab.click("Statements")
    tab.click(name)
    expect (tab.value("Nurse's name"), tab.value("Employer")) == (name, "")
  }
}

test "each group is by name, however many it meets, and each nurse has her own registration" {
  tab = open_tab("/")
  career = "I have worked full-time in the ICU since January 2018."
  for (name, text, registered) in [
    ("Zeny", career, "January 2018"),
    ("Mae", career, ""),
    ("élla", career, "March 2018"),
    ("Ana", er_job, ""),
  ] {
    add_nurse(tab, name, text)
    tab.type("Month of registration", registered)
  }

  tab.click("Who fits")
  expect lines(tab) == [
    "élla | 3 of 3 | Met",
    "Zeny | 3 of 3 | Met",
    "Mae | 2 of 3 | Not yet met",
    "Ana | 0 of 3 | Not met",
    "{sample.name} | 1 of 3 | Not met",
  ]
}

test "a nurse who'll meet them all gets the month, and keeps her place" {
  tab = open_tab("/")
  tab.click("Statements")
  tab.click("Delete this statement…")
  tab.click("Delete")
  add_employer(tab, "Al Noor", months: 18)
  for (name, text) in [("Cora", er_job), ("Bea", current_job), ("Ana", er_job)] {
    add_nurse(tab, name, text)
    if name == "Cora" {
      tab.click("Add a paragraph")
      tab.type("Paragraph 2", current_job)
    }
  }

  tab.type("Employer", "Al Noor")
  tab.click("Who fits")
  tab.click("Edit its requirements")
  tab.click("Add experience")
  tab.type(css("#months-1"), "24")
  tab.click("Save")
  expect lines(tab) == [
    "Ana | 1 of 2 | Not met",
    "Bea | 0 of 2 | Not met Ready in December 2027",
    "Cora | 1 of 2 | Not met Ready in June 2027",
  ]

  tab.click("Edit its requirements")
  tab.click("Add a gap limit")
  tab.type("Longest gap, in months", "6")
  tab.click("Save")
  expect lines(tab) == [
    "Ana | 1 of 3 | Not met",
    "Bea | 1 of 3 | Not met Ready in December 2027",
    "Cora | 1 of 3 | Not met",
  ]
}

test "with no requirements, it asks for some" {
  tab = open_tab("/")
  add_employer(tab, "Al Noor")
  tab.click("Who fits")
  tab.type("Employer to fit", "Al Noor")
  expect lines(tab) == []
  expect tab.is_visible("This employer has no requirements yet. Add some to see who fits.")

  tab.click("Edit its requirements")
  tab.click("Add a gap limit")
  tab.type("Longest gap, in months", "9")
  tab.click("Save")
  expect lines(tab) == ["{sample.name} | 1 of 1 | Met"]
}

test "a statement with no name and no gap meets a gap limit of 0" {
  tab = open_tab("/")
  add_employer(tab, "Al Noor")
  add_nurse(tab, "", current_job)
  tab.type("Employer", "Al Noor")
  tab.click("Who fits")
  tab.click("Edit its requirements")
  tab.click("Add a gap limit")
  tab.type("Longest gap, in months", "0")
  tab.click("Save")
  expect lines(tab) == ["Unnamed statement | 1 of 1 | Met", "{sample.name} | 0 of 1 | Not met"]

  tab.click("Close")
  expect ["h3", ".result", ".note"].flat_map(part => tab.texts(css(".requirement {part}")))
    == ["No gaps", "Met", "There's no gap."]
}

test "the list and the form fit a phone" {
  tab = open_tab("/")
  tab.resize(360, 780)
  tab.click("Who fits")
  (dialog, result) = (tab.bounding_box(css("dialog")), tab.bounding_box(css("dialog .result")))
  expect result.x + result.width <= dialog.x + dialog.width <= 360.0
  tab.click("Edit its requirements")
  expect not tab.overflows_horizontally(css("dialog:has(form)"))
}

test "and so does the longest month, beside a long name" {
  tab = open_tab("/")
  add_employer(tab, "Al Noor", months: 21)
  add_nurse(tab, "Maria Concepcion Dimaculangan-Villareal", current_job)
  tab.type("Employer", "Al Noor")
  tab.resize(320, 700)
  tab.click("Who fits")
  expect tab.texts(css(".ready")) == ["Ready in September 2027"]
  (dialog, ready) = (tab.bounding_box(css("dialog")), tab.bounding_box(css(".ready")))
  expect ready.x + ready.width <= dialog.x + dialog.width <= 320.0
  expect not tab.overflows_horizontally(css(".ready"))
  expect not tab.overflows_horizontally(css("dialog :has(> table)"))
}
