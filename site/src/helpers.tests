// In a page test, it's March 2027.
import test_tabs { BrowserTab, css, open_tab }

pub fn paragraphs(tab: BrowserTab) -> List<Text> {
  List.filled_by(tab.count(css("textarea")), at => tab.value("Paragraph {at + 1}"))
}

// Opens the page, and types these paragraphs over the example's six.
pub fn tab_with(texts: [Str]) -> BrowserTab {
  tab = open_tab("/")
  for at in 0..6 { tab.type("Paragraph {at + 1}", texts.get(at) else "") }
  tab
}

// Where a part of a drawing is, as "left+width" in percent.
pub fn place_of(tab: BrowserTab, selector: Str) -> Text {
  style = tab.attribute(css(selector), "style") else return "nowhere"
  figures = style.split(';').list().filter_map(rule => rule.cut(':').1)
  figures.map(figure => figure.trim().trim_suffix("%")).join("+")
}
