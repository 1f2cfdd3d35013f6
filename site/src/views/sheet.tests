import test_tabs { css, open_tab, wait }
import ../helpers { paragraphs, tab_with }
import ../review/helpers as review { current_job }

with test_tabs

test "what's typed is there after a reload" {
  tab = open_tab("/")
  tab.type("Nurse's name", "Ana Reyes")
  tab.type("Paragraph 1", "Mabuhay!")
  tab.reload()
  expect tab.value("Nurse's name") == "Ana Reyes"
  expect paragraphs(tab).size == 6 and tab.value("Paragraph 1") == "Mabuhay!"
}

test "Enter starts a paragraph, and Backspace takes it back" {
  tab = open_tab("/")
  tab.type("Paragraph 1", "Parañaque")
  tab.press("enter")
  expect paragraphs(tab)[..2] == ["Parañaque", ""] and tab.is_focused("Paragraph 2")
  tab.press("up")
  expect tab.is_focused("Paragraph 1")
  tab.press("down")
  tab.press("backspace")
  expect paragraphs(tab).size == 6 and tab.is_focused("Paragraph 1")
}

test "a pasted statement becomes paragraphs" {
  tab = open_tab("/")
  tab.click("Add a paragraph")
  tab.paste("Paragraph 7", "One.\n\nTwo.\nThree.")
  expect paragraphs(tab)[6..] == ["One.", "Two.", "Three."]
}

test "Undo takes back a removal, and then each burst of typing" {
  tab = open_tab("/")
  tab.type("Paragraph 1", "First")
  wait(5s)
  tab.type("Paragraph 1", "Sec")
  tab.type("Paragraph 1", "Second")
  tab.click("Remove paragraph 1")
  expect paragraphs(tab).size == 5
  tab.click("Undo")
  expect tab.value("Paragraph 1") == "Second"
  tab.press_in("Paragraph 1", "ctrl+z")
  expect tab.value("Paragraph 1") == "First"
  tab.click("Redo")
  expect tab.value("Paragraph 1") == "Second"
}

test "Ctrl+Z empties a new paragraph, and either key for Redo brings it back" {
  tab = open_tab("/")
  tab.click("New statement")
  tab.type("Paragraph 1", current_job)
  for redo in ["ctrl+y", "ctrl+shift+z"] {
    tab.press_in("Paragraph 1", "ctrl+z")
    expect paragraphs(tab) == [""]
    tab.press_in("Paragraph 1", redo)
    expect paragraphs(tab) == [current_job]
  }
}

test "two tabs keep each other's writing, and neither can undo the other's" {
  (first, second) = (open_tab("/"), open_tab("/"))
  first.type("Paragraph 1", "From the first")
  second.type("Paragraph 2", "From the second")
  expect paragraphs(first)[..2] == ["From the first", "From the second"]
  expect first.is_disabled("Undo")
}

test "a pasted résumé stays in one paragraph, and each job keeps its dates" {
  resume = "ER Nurse\nAsian Hospital, Inc.\nJanuary 2020 - December 2024\n"
    + "ICU Nurse\nManila Doctors, Inc.\nJanuary 2025 - June 2025"
  tab = tab_with([])
  tab.paste("Paragraph 1", resume)
  expect tab.value("Paragraph 1") == resume
  expect tab.texts(css(".strip .what")) == ["Emergency", "Intensive care"]
  expect tab.texts(css(".strip .length")) == ["5 yr", "6 mo"]
}
