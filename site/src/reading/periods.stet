// Makes a stint of each of a paragraph's drafts that can be counted, and a hint of each that can't.
import ../rules/months { Month }
import ./drafts { Draft }
import ./hints { Hint, hints_for }
import ./pieces { Piece, has_amount }
import ./stints { Stint, phrases_on_length, stint_of }
import ./tokens { Span }

pub data Periods { stints: List<Stint> = [], hints: List<Hint> = [], lengths: Lengths = Lengths {} }

// What the periods made of the amounts beside their dates.
pub data Lengths {
  // These may give the length of a job, or of any other period.
  of_jobs: List<Piece> = [],
  of_others: List<Piece> = [],
  // With both of a job's dates given, its stated length is something to check. Each of these has
  // the position of the job's stint, and the phrase with that length.
  to_check: List<(Int, List<Piece>)> = [],
}

pub fn periods_of(drafts: [Draft], today: Month) -> Periods {
  var periods = Periods {}
  for draft in drafts { periods.add(draft, today) }
  periods
}

fn Periods.add(edit self, draft: Draft, today: Month) {
  phrases = phrases_on_length(draft).into_filtered(phrase => has_amount(phrase))
  amounts = phrases.flat_map(phrase => phrase.filter(piece => piece.amount() is not none))
  stint = stint_of(draft, today) catch unread {
    @hints.push(:unread(unread, dates_of(draft)))
    if unread == :in_future { @lengths.of_jobs.extend(amounts) }
    return
  }

  if stint.entry.is_job() {
    @lengths.of_jobs.extend(amounts)
  } else {
    @lengths.of_others.extend(amounts)
  }

  has_both_dates = stint.start is not none and stint.end is not :worked_out
  if has_both_dates and not stint.is_bounded and stint.entry.may_be_practice() {
    for phrase in phrases { @lengths.to_check.push((@stints.size, phrase)) }
  }

  for hint in hints_for(stint) { @hints.push_unique(hint) }
  @stints.push(stint)
}

fn dates_of(draft: Draft) -> Span {
  first = draft.start else draft.end else panic("a draft has a date")
  last = draft.end else first
  first.span.through(last.span)
}
