import test_tabs { css }
import ../helpers { tab_with }

test "the words that were picked out are highlighted" with test_tabs {
  tab = tab_with([
    "I have two years in the ER. I worked in the ER from May 2019 to 2022, 40 hours a week.",
  ])
  expect tab.texts(css("mark.is-supported")) == ["two years in the ER"]
  expect tab.texts(css("mark.date")) == ["May 2019"]
  expect tab.texts(css("mark.vague")) == ["2022"]
  expect tab.texts(css("mark.detail")) == ["ER", "40 hours a week"]
}
