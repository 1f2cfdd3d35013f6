import test_tabs { BrowserTab, css, open_tab, role }
import ../helpers { add_employer, paragraphs, tab_with }
import ../sample

with test_tabs

fn begin_employer(tab: BrowserTab) {
  tab.click("Employers")
  tab.click("Add an employer")
  tab.type("Employer's name", "Al Noor")
}

fn refusals(tab: BrowserTab) -> List<Text> { tab.texts(css("form .refusal:not(:empty)")) }

test "an employer's requirements are entered, saved and edited" {
  tab = tab_with(["I worked in the ICU from January 2021 to December 2024, 40 hours a week."])
  begin_employer(tab)
  tab.click("Add experience")
  tab.type("Months needed", "36")
  tab.type("Within the last … months", "60")
  for ward in ["Intensive care", "Emergency"] {
    tab.type("Wards, added together", ward)
    tab.click(role(:option, ward))
  }

  for option in ["Full-time", "Paid", "After registration", "Continuous"] { tab.click(option) }
  tab.click("Add a gap limit")
  tab.type("Longest gap, in months", "27")
  tab.click("Save")
  tab.reload()
  tab.type("Employer", "Al Noor")
  expect tab.texts(css(".requirement h3")) == [
    "3 years: Intensive care + Emergency, full-time, paid, continuous, after registration, within the last 5 years",
    "No gap over 2 years 3 months",
  ]
  expect tab.texts(css(".result")) == ["Not met", "Met"]

  tab.click("Employers")
  tab.click("Edit Al Noor")
  tab.type("Months needed", "33")
  tab.click("Remove requirement 2")
  tab.click("Save")
  tab.click("Close")
  expect tab.texts(css(".requirement .note"))
    == ["It needs 2 yr 9 mo in a row. The dates give 2 yr 9 mo."]
}

test "a bad number or no name is refused, with the reason, and Cancel saves nothing" {
  tab = open_tab("/")
  begin_employer(tab)
  tab.click("Add experience")
  tab.type("Months needed", "0")
  expect refusals(tab) == []
  tab.click("Save")
  expect refusals(tab) == ["The amount has to be a whole number of months, from 1 to 600."]

  tab.type("Months needed", "24")
  tab.type("Within the last … months", "12")
  tab.click("Save")
  expect refusals(tab)
    == ["“Within the last” has to be a whole number of months, from the amount to 600."]
  expect tab.is_focused("Within the last … months")

  tab.type("Within the last … months", "24")
  tab.type("Employer's name", " ")
  tab.click("Save")
  expect refusals(tab) == ["Give the employer a name."]
  tab.click("Cancel")
  expect tab.count(css("dialog li")) == 1
}

test "deleting an employer asks first, and keeps its statements" {
  tab = open_tab("/")
  tab.click("Employers")
  tab.click("Delete {sample.employer_name}")
  tab.press("escape")
  expect tab.count(css(".requirement")) == 3

  tab.click("Delete {sample.employer_name}")
  tab.click("Delete")
  tab.reload()
  expect paragraphs(tab).size == 6 and tab.value("Employer") == ""

  // The next employer doesn't take its place.
  add_employer(tab, "Al Noor")
  expect tab.value("Employer") == "" and tab.texts(css("option")) == ["None", "Al Noor"]
}

test "two tabs that add, edit and delete at once lose nothing that was saved" {
  (first, second) = (open_tab("/"), open_tab("/"))
  begin_employer(first)
  add_employer(second, "Bayview")
  second.type("Paragraph 1", "Mabuhay!")
  first.click("Save")
  first.click("Edit Bayview")

  second.click("Employers")
  second.click("Delete Bayview")
  second.click("Delete")
  first.type("Employer's name", "Bayview East")
  first.click("Save")
  second.reload()
  expect second.texts(css("option")) == ["None", sample.employer_name, "Al Noor", "Bayview East"]
  expect paragraphs(second)[0] == "Mabuhay!"
}
