// A whole statement as the page reads it. This ties each entry of the history to its words.
import ../reading/paragraph { Reading, read_paragraph }
import ../reading/stints { Stint }
import ../reading/tokens { Span }
import ../rules/history { History }
import ../rules/months { Month }
import ../statement { Paragraph }

pub data Passage { key id: Int, text: Text, reading: Reading }

pub fn Passage.quote(self, span: Span) -> Text { @text[span.from..span.to] }

// `sources` has an item for each of the history's entries, in the same order.
pub data Story { passages: List<Passage>, history: History, sources: List<Source> }

pub data Source { paragraph: Int, stint: Stint }

pub fn Story.new(paragraphs: [Paragraph], today: Month) -> Story {
  var passages = paragraphs.map(it => Passage {
    id: it.id,
    text: it.text,
    reading: read_paragraph(it.text, today),
  })

  jobs = passages
    .flat_map(passage => passage.reading.stints.map(stint => stint.entry))
    .filter(entry => entry.may_be_practice())
  for edit passage in passages { passage.reading.settle_open_leave(jobs, today) }

  sources = passages.flat_map(passage => {
    passage.reading.stints.map(stint => Source { paragraph: passage.id, stint })
  })

  Story {
    passages,
    history: History { entries: sources.map(it => it.stint.entry), today },
    sources,
  }
}

pub fn Story.passage(self, id: Int) -> read Passage? { @passages.first_where(it => it.id == id) }
