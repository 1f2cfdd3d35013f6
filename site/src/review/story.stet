// A whole statement as the page reads it. This ties each entry of the history to its words.
import ../reading/asides { is_in_first_person }
import ../reading/paragraph { Reading, read_paragraph, settling_keeps, stretched }
import ../reading/stints { Stint }
import ../reading/tokens { Span }
import ../rules/entry { Entry }
import ../rules/history { History }
import ../rules/months { Month }
import ../statement { Paragraph }
import ./pay_of_moves { share_pay_with_moves }
import ./resigning { place_resignations }
import ./undated_leave { place_undated_leave }

pub data Passage { key id: Int, text: Text, reading: Reading }

pub fn Passage.quote(self, span: Span) -> Text { @text[span.from..span.to] }

// `sources` has an item for each of the history's entries, in the same order.
pub type Story {
  pub readonly passages: List<Passage>,
  pub readonly history: History,
  pub readonly sources: List<Source>,
}
  // The history that's counted is just what's drawn beside the paragraphs.
  claim @history.entries == entries_in(@passages)
  claim @history.entries == @sources.map(it => it.stint.entry)
  claim @history.undated_leave == @passages.flat_map(it => it.reading.spells_off_any_job)

pub spec fn entries_in(passages: [Passage]) -> [Entry] {
  passages.flat_map(passage => passage.reading.stints.map(stint => stint.entry))
}

pub data Source { paragraph: Int, stint: Stint }

// Where a passage's entries begin in the history.
pub spec fn first_entry_of(passages: [Passage], at: Int) -> Int {
  require 0 <= at <= passages.size

  passages[..at].sum(passage => passage.reading.stints.size)
}

// So the job that a claim is tested against is the one that it was written about.
pub proof fn entries_are_in_order(passages: [Passage]) {
  claim entries_in(passages).size == first_entry_of(passages, passages.size)
  claim every at, passage in passages {
    every i, stint in passage.reading.stints {
      entries_in(passages).get(first_entry_of(passages, at) + i) == stint.entry
    }
  }

  if passages.size > 0 { entries_are_in_order(passages[..passages.size - 1]) }
}

pub fn Story.new(paragraphs: [Paragraph], today: Month, registered: Month? = none) -> Story {
  var passages = passages_of(paragraphs, today)
  share_pay_with_moves(edit passages)
  joined(passages, today, registered)
}

pub fn passages_of(paragraphs: [Paragraph], today: Month) -> List<Passage> {
  is_first_person = paragraphs.any(it => is_in_first_person(it.text))
  var passages = paragraphs.map(it => Passage {
    id: it.id,
    text: it.text,
    reading: read_paragraph(it.text, today, is_first_person: is_first_person),
  })

  // Leave that the nurse is on now comes off a current job, so those that she has left end first.
  place_resignations(edit passages, today)
  place_undated_leave(edit passages, today)
  passages
}

// Takes the paragraphs as they were read, with their undated leave and their pay placed. The proofs
// begin here.
pub fn joined(take passages: List<Passage>, today: Month, registered: Month?) -> Story {
  spec told = old passages
  spec every_job = entries_in(told).filter(entry => entry.may_be_practice())
  claim result.history.today == today and result.history.registered == registered

  // Each paragraph's open leave and moves are set against the jobs of the whole statement.
  claim result.passages.size == told.size and every at, passage in result.passages {
    passage.id == told[at].id
      and passage.reading.is_settled_from(told[at].reading, every_job, today)
  }

  jobs = passages
    .flat_map(passage => passage.reading.stints.map(stint => stint.entry))
    .filter(entry => entry.may_be_practice())
  for edit passage in passages { passage.reading.settle_open_ends(jobs, today) }

  sources = passages.flat_map(passage => {
    passage.reading.stints.map(stint => Source { paragraph: passage.id, stint })
  })

  proof sources_have_entries(passages)
  Story {
    passages,
    history: History {
      entries: sources.map(it => it.stint.entry),
      today,
      undated_leave: passages.flat_map(it => it.reading.spells_off_any_job),
      registered,
    },
    sources,
  }
}

// So the history has all that a paragraph told, and what was open is there as it was stretched.
pub proof fn history_has_stint(story: Story, at: Int, told: Reading, stint: Stint, jobs: [Entry]) {
  spec today = story.history.today

  require 0 <= at < story.passages.size, told.stints.has(stint)
  require story.passages[at].reading.is_settled_from(told, jobs, today)

  claim if not stint.is_open { story.history.entries.has(stint.entry) }
  claim if stint.is_open and stretched(stint.entry, jobs, today) is some(entry) {
    story.history.entries.has(entry)
  }

  settling_keeps(story.passages[at].reading, told, stint, jobs, today)
}

proof fn sources_have_entries(passages: [Passage]) {
  spec sources = passages.flat_map(passage => {
    passage.reading.stints.map(stint => Source { paragraph: passage.id, stint })
  })

  claim sources.map(it => it.stint.entry) == entries_in(passages)

  if passages.size > 0 { sources_have_entries(passages[..passages.size - 1]) }
}

pub fn Story.passage(self, id: Int) -> read Passage? { @passages.first_where(it => it.id == id) }
