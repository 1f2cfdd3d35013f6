// Carries a statement's current work on, to find when it will meet some requirements.
import ../reading/paragraph { Reading }
import ../reading/plans { plans_in }
import ../reading/stints { Stint }
import ../rules/history { History }
import ../rules/months { Month, Run }
import ../rules/period { between }
import ../rules/requirement { Requirement }
import ../statement { Paragraph }
import ./pay_of_moves { share_pay_with_moves }
import ./story { Passage, Story, joined, passages_of }

const months_ahead = 24

// The first coming month in which they'll all be met at once.
pub fn month_of_meeting(story: Story, requirements: [Requirement]) -> Month? {
  claim if result is some(month) { 1 <= month - story.history.today <= 24 }

  if not story.sources.any(it => may_be_current_work(it.stint, story.history.today)) { return none }
  Outlook(story).first_month_meeting(requirements)
}

fn may_be_current_work(stint: Stint, today: Month) -> Bool {
  stint.entry.may_be_practice() and (stint.carries_on or today < stint.entry.period.end.last)
}

// The paragraphs as they're read today, with their open leave and moves not yet given an end. To
// read them in a later month would count jobs that haven't begun, and let vague dates slide into
// the future.
type Outlook { passages: List<Passage>, today: Month, registered: Month? }

fn Outlook.new(story: Story) -> Outlook {
  today = story.history.today
  paragraphs = story.passages.map(it => Paragraph { id: it.id, text: it.text })
  var passages = passages_of(paragraphs, today)

  // A move in this month is a part of a job only once that job goes on.
  carry_on(edit passages, today + months_ahead)
  share_pay_with_moves(edit passages)
  for at in 0..passages.size { follow_plans(edit passages, at, today) }
  Outlook { passages: passages.map(without_words), today, registered: story.history.registered }
}

// An end is that of its own paragraph's current jobs, or with none there, of them all.
fn follow_plans(edit passages: List<Passage>, at: Int, today: Month) {
  if not passages[at].reading.pieces.any(it => it.meaning is :date(run) and today <= run.last) {
    return
  }

  told = copy passages[at].reading.stints
  plans = plans_in(passages[at].text, today, today + months_ahead)
  passages[at].reading.stints.extend(plans.away)

  unread = plans.ends.filter(date => not told.any(stint => stint.end == date.span))
  end = unread.map(date => date.months).min_by(months => months.first) else return
  has_own_job = told.any(stint => may_be_current_work(stint, today))
  for other in 0..passages.size {
    if has_own_job and other != at { continue }
    for edit stint in passages[other].reading.stints {
      if not (stint.carries_on and stint.entry.is_job()) { continue }
      set_end(edit stint, Run(max(end.first, today), end.last))
      stint.carries_on = false
    }
  }
}

// It's copied for each month, and the words are most of it.
fn without_words(passage: Passage) -> Passage {
  (stints, spells_off_any_job) = (passage.reading.stints, passage.reading.spells_off_any_job)
  Passage { id: passage.id, text: "", reading: Reading { pieces: [], stints, spells_off_any_job } }
}

// A total can fall as well as rise, and a gap can open, so each month is tried in turn.
fn Outlook.first_month_meeting(self, requirements: [Requirement]) -> Month? {
  for month in @today + 1..=@today + months_ahead {
    history = @history_in(month)
    if requirements.all(asked => asked.result_in(history) == :met) { return month }
  }

  none
}

fn Outlook.history_in(self, month: Month) -> History {
  var passages = copy @passages
  carry_on(edit passages, month)
  joined(passages, month, @registered).history
}

fn carry_on(edit passages: List<Passage>, month: Month) {
  for edit passage in passages {
    for edit stint in passage.reading.stints {
      if stint.carries_on { set_end(edit stint, Run(month, month)) }
    }
  }
}

fn set_end(edit stint: Stint, end: Run) {
  stint.entry.period = between(stint.entry.period.start, end) else panic("it began by today")
}
