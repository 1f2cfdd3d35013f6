import test_tabs { css, open_tab }
import ../helpers { tab_with }

with test_tabs

test "a copy has the words alone, without the empty paragraphs" {
  tab = tab_with(["I worked in the ER in 2019.", "", "Thank you."])
  tab.click("Copy the statement")
  expect tab.copied() == "I worked in the ER in 2019.\n\nThank you."
}

test "a printout has the checks and none of the controls" {
  tab = open_tab("/")
  controls = ["New statement", "Add a paragraph", "Explain Jul – Dec 2019", "June 2024"]
  expect controls.all(control => tab.is_visible(control))
  tab.set_printing(true)
  expect not controls.any(control => tab.is_visible(control))
  expect tab.is_visible("Not yet supported") and tab.is_visible(css(".gap"))
}
