// Carries a statement's current work on, to find when it will meet some requirements.
import ../reading/paragraph { Reading }
import ../reading/plans { plans_in }
import ../reading/stints { Stint }
import ../reading/tokens { Span }
import ../rules/entry { Entry }
import ../rules/history { History }
import ../rules/months { Month, Run }
import ../rules/requirement { Requirement }
import ../statement { Paragraph }
import ./pay_of_moves { share_pay_with_moves }
import ./story { Passage, Story, joined, passages_of }

const months_ahead = 24

// The first coming month in which they'll all be met at once.
pub fn month_of_meeting(story: Story, requirements: [Requirement]) -> Month? {
  spec today = story.history.today
  claim if result is some(month) { 1 <= month - today <= 24 }
  claim if story.sources.any(it => it.stint.may_be_current_work(today)) {
    is_first_month(result, story, requirements)
  } else {
    result is none
  }

  if not story.sources.any(it => it.stint.may_be_current_work(story.history.today)) { return none }
  Outlook(story).first_month_meeting(requirements)
}

// They're all met in that month and in no earlier one, or if it's none, in none of the next 24.
pub spec fn is_first_month(found: Month?, story: Story, requirements: [Requirement]) -> Bool {
  (outlook, today) = (Outlook(story), story.history.today)
  (if found is some(month) { are_met(outlook.history_in(month), requirements) })
    and every month in today + 1..(found else (today + 25)) {
      not are_met(outlook.history_in(month), requirements)
    }
}

pub proof fn order_makes_no_difference(
  found: Month?,
  story: Story,
  some_order: [Requirement],
  other_order: [Requirement],
) {
  require is_permutation(some_order, other_order)
  claim is_first_month(found, story, some_order) == is_first_month(found, story, other_order)

  prove every history: History {
    are_met(history, some_order) == are_met(history, other_order)
  }
}

spec fn are_met(history: History, requirements: [Requirement]) -> Bool {
  every asked in requirements { asked.result_in(history) == :met }
}

// The paragraphs as they're read today, with their open leave and moves not yet given an end. To
// read them in a later month would count jobs that haven't begun, and let vague dates slide into
// the future.
type Outlook { passages: List<Passage>, today: Month, registered: Month? }

fn Outlook.new(story: Story) -> Outlook {
  claim result.today == story.history.today and result.registered == story.history.registered

  today = story.history.today
  paragraphs = story.passages.map(it => Paragraph { id: it.id, text: it.text })
  var passages = passages_of(paragraphs, today)

  // A move in this month is a part of a job only once that job goes on.
  carry_on(edit passages, today + months_ahead)
  share_pay_with_moves(edit passages)
  for at in 0..passages.size { follow_plans(edit passages, at, today) }
  Outlook { passages: passages.map(without_words), today, registered: story.history.registered }
}

// An end is that of its own paragraph's current jobs, or with none there, of them all.
fn follow_plans(edit passages: List<Passage>, at: Int, today: Month) {
  if not passages[at].reading.pieces.any(it => it.meaning is :date(run) and today <= run.last) {
    return
  }

  id = passages[at].id
  plans = plans_in(passages[at].text, today, today + months_ahead)
  unread = plans.ends.filter(date => not is_an_end(passages, id, date.span))
  has_own_job = passages[at].reading.stints.any(stint => stint.may_be_current_work(today))
  passages[at].reading.stints.extend(plans.away)

  end = unread.map(date => date.months).min_by(months => months.first) else return
  for other in 0..passages.size {
    if has_own_job and other != at { continue }
    for edit stint in passages[other].reading.stints {
      if stint.end.carries_on() and stint.entry.is_job() {
        stint.end_in(Run(max(end.first, today), end.last), :worked_out)
      }
    }
  }
}

// Whether the date in this paragraph has already been taken as the end of some period.
fn is_an_end(passages: [Passage], paragraph: Int, date: Span) -> Bool {
  passages.any(it => it.reading.stints.any(stint => stint.end.place(it.id) == (paragraph, date)))
}

// It's copied for each month, and the words are most of it.
fn without_words(passage: Passage) -> Passage {
  (stints, spells_off_any_job) = (passage.reading.stints, passage.reading.spells_off_any_job)
  Passage { id: passage.id, text: "", reading: Reading { pieces: [], stints, spells_off_any_job } }
}

// A total can fall as well as rise, and a gap can open, so each month is tried in turn.
fn Outlook.first_month_meeting(self, requirements: [Requirement]) -> Month? {
  claim if result is some(month) {
    @today < month <= @today + 24 and are_met(@history_in(month), requirements)
  }

  claim every month in @today + 1..(result else (@today + 25)) {
    not are_met(@history_in(month), requirements)
  }

  for month in @today + 1..=@today + months_ahead {
    history = @history_in(month)
    if requirements.all(asked => asked.result_in(history) == :met) { return month }
  }

  none
}

fn Outlook.history_in(self, month: Month) -> History {
  claim result.today == month and result.registered == @registered

  var passages = copy @passages
  carry_on(edit passages, month)
  joined(passages, month, @registered).history
}

fn carry_on(edit passages: List<Passage>, month: Month) {
  claim passages.size == old passages.size and every at, before in old passages {
    passages[at].reading.stints == before.reading.stints.map(stint => carried_on(stint, month))
      and passages[at].reading.spells_off_any_job == before.reading.spells_off_any_job
  }

  for edit passage in passages {
    passage.reading.stints = passage.reading.stints.map(stint => carried_on(stint, month))
  }
}

fn carried_on(stint: Stint, month: Month) -> Stint {
  spec start = stint.entry.period.start

  // No job runs past a stated end.
  claim if not stint.end.carries_on() { result == stint }

  // One that's still going on keeps its wards, hours and pay, and its start never slides later.
  claim if stint.end.carries_on() {
    result == Stint { ..stint, entry: Entry { ..stint.entry, period: result.entry.period } }
      and result.entry.period.start == Run(start.first, min(start.last, month))
      and result.entry.period.end == Run(month, month)
  }

  var carried = copy stint
  if stint.end.carries_on() { carried.end_in(Run(month, month), stint.end) }
  carried
}
