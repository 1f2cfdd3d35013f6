// Carries a statement's current work on, to find when it will meet some requirements.
import ../reading/paragraph { Reading }
import ../reading/stints { Stint }
import ../rules/history { History }
import ../rules/months { Month, Run }
import ../rules/period { between }
import ../rules/requirement { Requirement }
import ../statement { Paragraph }
import ./pay_of_moves { share_pay_with_moves }
import ./story { Passage, Story, joined, passages_of }

const months_ahead = 24

// The first coming month in which they'll all be met at once.
pub fn month_of_meeting(story: Story, requirements: [Requirement]) -> Month? {
  claim if result is some(month) { 1 <= month - story.history.today <= 24 }

  if not story.sources.any(it => may_be_current_work(it.stint, story.history.today)) { return none }
  Outlook(story).first_month_meeting(requirements)
}

fn may_be_current_work(stint: Stint, today: Month) -> Bool {
  stint.entry.may_be_practice() and (stint.carries_on or today < stint.entry.period.end.last)
}

// The paragraphs as they're read today, with their open leave and moves not yet given an end. To
// read them in a later month would count jobs that haven't begun, and let vague dates slide into
// the future.
type Outlook { passages: List<Passage>, today: Month, registered: Month? }

fn Outlook.new(story: Story) -> Outlook {
  today = story.history.today
  paragraphs = story.passages.map(it => Paragraph { id: it.id, text: it.text })
  var passages = passages_of(paragraphs, today)

  // A move in this month is a part of a job only once that job goes on.
  carry_on(edit passages, today + months_ahead)
  share_pay_with_moves(edit passages)
  Outlook { passages: passages.map(without_words), today, registered: story.history.registered }
}

// It's copied for each month, and the words are most of it.
fn without_words(passage: Passage) -> Passage {
  (stints, spells_off_any_job) = (passage.reading.stints, passage.reading.spells_off_any_job)
  Passage { id: passage.id, text: "", reading: Reading { pieces: [], stints, spells_off_any_job } }
}

// A total can fall as well as rise, and a gap can open, so each month is tried in turn.
fn Outlook.first_month_meeting(self, requirements: [Requirement]) -> Month? {
  for month in @today + 1..=@today + months_ahead {
    history = @history_in(month)
    if requirements.all(asked => asked.result_in(history) == :met) { return month }
  }

  none
}

fn Outlook.history_in(self, month: Month) -> History {
  var passages = copy @passages
  carry_on(edit passages, month)
  joined(passages, month, @registered).history
}

fn carry_on(edit passages: List<Passage>, month: Month) {
  for edit passage in passages {
    for edit stint in passage.reading.stints {
      if not stint.carries_on { continue }
      stint.entry.period =
        between(stint.entry.period.start, Run(month, month)) else panic("it began by today")
    }
  }
}
