import test_tabs { BrowserTab, open_tab }
import ../helpers { paragraphs }
import ../sample

with test_tabs

test "each nurse has a statement, and Undo doesn't cross between them" {
  tab = open_tab("/")
  tab.click("New statement")
  expect paragraphs(tab) == [""] and tab.is_focused("Nurse's name")
  tab.type("Nurse's name", "Ana Reyes")
  tab.type("Paragraph 1", "Mabuhay!")

  tab.click("Statements")
  tab.click(sample.name)
  expect tab.is_disabled("Undo")
  tab.reload()
  expect paragraphs(tab).size == 6

  tab.click("Statements")
  tab.click("Ana Reyes")
  expect paragraphs(tab) == ["Mabuhay!"]
}

test "a statement that's begun in another tab doesn't take over this one" {
  (first, second) = (open_tab("/"), open_tab("/"))
  second.click("New statement")
  expect first.value("Nurse's name") == sample.name
}

test "deleting asks first, and the last one leaves a blank page that saves" {
  tab = open_tab("/")
  tab.click("Statements")
  tab.click("Delete this statement…")
  tab.press("escape")
  expect paragraphs(tab).size == 6

  tab.click("Statements")
  tab.click("Delete this statement…")
  tab.click("Delete")
  tab.type("Paragraph 1", "A new start")
  tab.reload()
  expect paragraphs(tab) == ["A new start"]
}

fn ask_to_delete_in(tab: BrowserTab) {
  tab.click("Statements")
  tab.click("Delete this statement…")
}

test "a yes to deleting a statement that has already gone deletes no other" {
  (first, second) = (open_tab("/"), open_tab("/"))
  ask_to_delete_in(first)
  ask_to_delete_in(second)
  second.click("Delete")
  second.type("Paragraph 1", "Bea's career")
  first.click("Delete")
  expect paragraphs(second) == ["Bea's career"]
}
