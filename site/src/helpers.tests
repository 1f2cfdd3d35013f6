// In a page test, it's March 2027.
import test_tabs { BrowserTab, css, open_tab, role }

pub fn paragraphs(tab: BrowserTab) -> List<Text> {
  List.filled_by(tab.count(css("textarea")), at => tab.value("Paragraph {at + 1}"))
}

// Opens the page, and types these paragraphs over the example's six, with no employer picked.
pub fn tab_with(texts: [Str]) -> BrowserTab {
  tab = open_tab("/")
  tab.type("Employer", "None")
  for at in 0..6 { tab.type("Paragraph {at + 1}", texts.get(at) else "") }
  tab
}

// Adds an employer, which may want this many months in intensive care.
pub fn add_employer(tab: BrowserTab, name: Str, months: Int? = none) {
  tab.click("Employers")
  tab.click("Add an employer")
  tab.type("Employer's name", name)
  if months is some(needed) {
    tab.click("Add experience")
    tab.type("Months needed", "{needed}")
    tab.type("Wards, added together", "intensive")
    tab.click(role(:option, "Intensive care"))
  }

  tab.click("Save")
  tab.click("Close")
}

// Each row of the Experience table, as "kind | lowest | highest".
pub fn experience_rows(tab: BrowserTab) -> List<Text> {
  tab.texts(css(".experience tbody td")).chunks(3).list().map(cells => cells.join(" | "))
}

// Where a part of a drawing is, as "left+width" in percent.
pub fn place_of(tab: BrowserTab, selector: Str) -> Text {
  style = tab.attribute(css(selector), "style") else return "nowhere"
  figures = style.split(';').list().filter_map(rule => rule.cut(':').1)
  figures.map(figure => figure.trim().trim_suffix("%")).join("+")
}
