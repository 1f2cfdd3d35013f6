import test_tabs { BrowserTab, css }

pub fn paragraphs(tab: BrowserTab) -> List<Text> {
  List.filled_by(tab.count(css("textarea")), at => tab.value("Paragraph {at + 1}"))
}
