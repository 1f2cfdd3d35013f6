import test_tabs { css, open_tab }
import ./helpers { paragraphs }

with test_tabs

test "the page fits its window, and each field fits its text" {
  tab = open_tab("/")
  for width in [360, 800, 1030, 1440] {
    tab.resize(width, 800)
    expect not tab.overflows_horizontally(css("html"))
    expect tab.bounding_boxes(css("textarea")) == tab.bounding_boxes(css(".backdrop"))
  }
}

test "moving a paragraph changes no figure" {
  tab = open_tab("/")
  (texts, figures) = (paragraphs(tab), tab.texts(css(".overview dd")))
  tab.press_in("Move paragraph 3", "space")
  tab.press("down")
  tab.press("space")
  expect paragraphs(tab)[2..4] == [texts[3], texts[2]]
  expect tab.texts(css(".overview dd")) == figures
}

test "keys typed in the middle of a paragraph stay there, even across a split" {
  tab = open_tab("/")
  tab.click("Intensive care, early 2020 – 2024")
  for key in ["a", "b", "enter", "c", "d"] { tab.press(key) }
  expect tab.value("Paragraph 4") == "From early 2020ab"
  expect tab.value("Paragraph 5").starts_with("cd to 2024 I worked")
}

test "random use never breaks the page" {
  set_time_limit(120s)
  open_tab("/").run_random_steps(120)
}
