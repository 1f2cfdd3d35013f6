import test_tabs { css, open_tab }

test "the sentences that the help offers are understood" with test_tabs {
  tab = open_tab("/")
  tab.click("How it counts")
  offered = tab.texts(css(".examples li"))
  tab.click("Close")
  tab.click("New statement")
  tab.paste("Paragraph 1", offered.join("\n"))
  expect tab.texts(css(".what"))
    == ["Intensive care", "Emergency", "Dialysis", "Operating room", "Leave"]
  expect tab.texts(css(".subject")) == ["Intensive care, full-time"]
  expect tab.texts(css(".verdict")) == ["Supported"] and tab.count(css(".hint")) == 0
}
