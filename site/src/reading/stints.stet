// Settles what a draft means, or says why it can't be counted.
import ../rules/entry { Activity, Entry, Ward }
import ../rules/months { Month, Run }
import ../rules/period { Length, Period, between, ending, fitted, starting }
import ./activity { implied_activity, kind_of_work, may_be_nursing, stated_activity }
import ./broken_service { is_broken }
import ./dates { length_of_one }
import ./drafts { Draft }
import ./hours { Hours }
import ./job_hours { hours_of }
import ./lengths { is_extended, time_away, time_in_job }
import ./open_leave { gives_first_month }
import ./personal { is_beside_work }
import ./pieces {
  Piece, has_cue, has_date, has_word, phrase_around, phrases_of, wards_in, word_at, wording_at,
}
import ./titles { gives_other_title, has_nursing_title }
import ./tokens { Span, word_set }
import ./wards { covered_by, wards_of }

// An entry, with where its dates are written. A start that was worked out has no span.
pub data Stint {
  entry: Entry,
  hours: Hours?,
  start: Span?,
  end: End,
  // The whole period lies within `start`, as for "in 2019".
  is_during: Bool,
  // This is time away with a first month, or a move, that has no end and no whole length.
  is_open: Bool = false,
  // Its two dates aren't its own start and end, but it lies somewhere between them.
  is_bounded: Bool = false,
  // This is leave or study whose length is stated.
  is_measured: Bool = false,
  // Its words say whether it was paid.
  gives_pay: Bool = false,
}

// How a stint's end was told. The months in which it may fall are in the entry's period.
pub type End =
  | written(Span)
  // "To the present"
  | present(Span)
  // It has no end, and is told as still going on, as with "since 2020".
  | ongoing
  // The date of a resignation that's told apart from the job, in any paragraph.
  | resigned(paragraph: Int, span: Span, quote: Text)
  // No date stands for it. It follows from a length or another period, or from a forecast.
  | worked_out

// Whether it ends this month only as yet, so that a forecast moves it on.
pub fn End.carries_on(self) -> Bool { self is :present(_) | :ongoing }

// Where it's written among the stint's own words. A resignation isn't among those.
pub fn End.span(self) -> Span? {
  match self {
    :written(span) | :present(span) => span
    else => none
  }
}

// The paragraph that it's written in, and where. `own` is the stint's paragraph.
pub fn End.place(self, own: Int) -> (Int, Span)? {
  if self is :resigned(paragraph, span, _) { (paragraph, span) } else { (own, try @span()) }
}

// Gives it another end, which falls in these months. They can't all come before its start.
pub fn Stint.end_in(edit self, months: Run, take end: End) {
  @entry.period = between(@entry.period.start, months) else panic("it had begun by then")
  @end = end
}

// "I worked there in 2019" could be one month or twelve, and no single month would settle it.
pub fn Stint.has_no_length(self) -> Bool {
  @is_during
    and not @is_measured
    and @entry.period.length.least == 1
    and 1 < @entry.period.length.most
}

fn Stint.may_go_past(self, today: Month) -> Bool {
  @end.carries_on() or today < @entry.period.end.last
}

// A job that the nurse is known to hold, so that she can resign from it or be on leave from it. It
// needn't be nursing. One that's only somewhere "in 2027" may already be over, so it isn't one.
pub fn Stint.is_current_job(self, today: Month) -> Bool {
  @entry.is_job() and @may_go_past(today) and not @is_during and not @is_bounded
}

// Work that may add practice after today, which is all that a forecast needs. So this leaves out
// work outside nursing, and takes in a job that's somewhere "in 2027".
pub fn Stint.may_be_current_work(self, today: Month) -> Bool {
  @entry.may_be_practice() and @may_go_past(today)
}

// This nursing job was worked on and off, or was left early with no date.
pub fn Stint.is_broken(self) -> Bool { @entry.may_hide_gap and @entry.may_be_practice() }

// A broken job has an unmeasured break too, so only in any other does that show leave.
pub fn Stint.has_leave_of_unknown_length(self) -> Bool {
  @entry.has_unmeasured_break and not @is_broken()
}

// Where its first date is written.
pub fn Stint.date_span(self) -> Span? { @start else @end.span() }

// The offset of that date, or else of the paragraph.
pub fn Stint.position(self) -> Int { @date_span()?.from else 0 }

pub type Unread = no_start | no_end | out_of_order | no_activity | no_job | no_workplace | in_future

// "During 2021 I was assigned to the ER" ends in 2021.
const within = word_set("during month")

pub fn stint_of(draft: Draft, today: Month) -> Stint {
  activity = activity_of(draft) else fail Unread.no_activity
  if activity is :nursing | :unnamed_work {
    if draft.is_aside { fail Unread.no_job }
    if is_summary(draft) { fail Unread.no_workplace }
  }

  is_ongoing = draft.end is none and not draft.is_during and is_still_going_on(draft)
  length = stated_length(draft, activity)
  is_move = activity == :nursing and draft.is_move()
  is_beside = activity == :personal and is_beside_work(draft)
  is_open = draft.end is none and not is_ongoing and match activity {
    :leave => (length is none or is_extended(draft.own)) and gives_first_month(draft)
    :personal => length is none and not is_beside and gives_first_month(draft) and is_from(draft)
    else => is_move and length is none and not has_word(draft.own, within)
  }

  // An open period is as short as it can be until the statement's jobs are known.
  lasted = if is_open and not draft.is_during {
    some(length else Length { least: 1, most: 1 })
  } else {
    length
  }

  bounded = one_of_several(draft) else somewhere_between(draft, length)
  period = bounded else period_of(draft, lasted, is_ongoing, today) else fail Unread.out_of_order
  if period.start.first > today { fail Unread.in_future }

  hours = hours_of(draft)
  wards: List<Ward> = if activity == :nursing { wards_of(draft) } else { [] }
  covered: List<Ward> = if activity == :nursing { covered_by(draft, wards) } else { [] }
  may_hide_gap = activity is :nursing | :unnamed_work | :other_work
    and is_broken(draft, activity, max(period.length.least, period.core().length()))
  end: End = match draft.end {
    some(date) if date.is_present and bounded is none => :present(date.span)
    some(date) => :written(date.span)
    none => if is_ongoing { :ongoing } else { :worked_out }
  }

  Stint {
    entry: Entry {
      period,
      activity,
      wards,
      covered,
      load: hours?.load else :unknown,
      pay: draft.pay else :paid,
      has_unmeasured_break: may_hide_gap and activity != :other_work,
      may_hide_gap,
      is_move,
      is_beside_work: is_beside,
    },
    hours,
    start: draft.start?.span,
    end,
    is_during: draft.is_during and draft.end is none,
    is_open,
    is_bounded: bounded is not none,
    is_measured: length is not none and activity is :leave | :study,
    gives_pay: draft.pay is not none,
  }
}

// Personal time "from March 2020" goes on, but "in March 2020" it may be just an event.
fn is_from(draft: Draft) -> Bool {
  date = draft.start_position() else return false
  word_at(draft.own, date - 1) is "from" | "starting"
}

pub fn context_of(draft: Draft) -> List<Piece> { draft.leading + draft.trailing.flatten() }

pub fn may_be_practice(draft: Draft) -> Bool { may_be_nursing(activity_of(draft)) }

fn activity_of(draft: Draft) -> Activity? {
  context = context_of(draft)
  own = draft.own_activity()

  // A hospital's name alone gives way to "I was an intern there" in the next sentence.
  is_weak = draft.stated is none and wards_in(draft.own).is_empty()
  if is_weak and has_cue(context, [:study]) and not has_cue(context, [:role, :work]) {
    return :study
  }

  match own {
    none => stated_activity(context) else implied_activity(context)
    some(:unnamed_work) => kind_of_work(context)
    some(:nursing) if has_other_title(draft) => :other_work
    else => own
  }
}

// A ward or a hospital gives way to "I was a billing clerk" in a sentence beside it.
fn has_other_title(draft: Draft) -> Bool {
  if has_nursing_title(draft.own) { return false }
  for sentence in draft.trailing {
    if has_nursing_title(sentence) { return false }
    if gives_other_title(sentence) { return true }
  }

  gives_other_title(draft.leading + draft.own)
}

const employer_words = word_set("at")

pub fn names_post_or_employer(draft: Draft) -> Bool {
  has_cue(draft.own, [:role, :workplace]) or has_word(draft.own, employer_words)
}

// "I have been a nurse since 2014" describes no job, and would hide every gap if it counted.
fn is_summary(draft: Draft) -> Bool {
  draft.is_since and not names_post_or_employer(draft) and wards_of(draft).is_empty()
}

const present_words = word_set("still currently presently current now since")
const continuing_words = word_set("still where")
const onward = word_set("onward onwards")
const same_place = word_set("there here stayed remained lasted")

// After a job, "I still work there" keeps it going, but "I now work in Dubai" is another job.
fn is_still_going_on(draft: Draft) -> Bool {
  is_introduced_so =
    has_cue(draft.leading, [:work, :role]) and has_word(draft.leading, present_words)
  later = ([draft.own] + draft.trailing).flat_map(sentence => phrases_of(sentence))
  is_open_ended = draft.is_since or has_word(draft.own, onward)
  is_open_ended or is_introduced_so or later.any(phrase => {
    is_same_job = has_cue(phrase, [:work, :role]) and has_word(phrase, continuing_words)
    (is_same_job or has_word(phrase, same_place))
      and has_word(phrase, present_words)
      and not is_gone(phrase)
  })
}

// These are "I am not there now", "I have since left there" and "my sister works there now".
fn is_gone(phrase: [Piece]) -> Bool {
  lead = phrase[..(phrase.find_where(piece => same_place.has(piece.word())) else phrase.size)]
  has_cue(lead, [:end, :not_working, :relative, :personal])
    or lead.any(piece => piece.word() is "no" | "not")
}

// Whether an undated sentence such as "I stayed for two years" is about the job before it.
pub fn refers_back(sentence: [Piece]) -> Bool { has_word(sentence, same_place) }

// The phrases that may say how long it lasted.
pub fn phrases_on_length(draft: Draft) -> List<List<Piece>> {
  phrases = ([draft.own] + draft.trailing.filter(sentence => refers_back(sentence))).flat_map(
    it => phrases_of(it)
  )

  // In "…and had three months of training", the three months aren't the job's.
  phrases.filter(phrase => {
    aside = stated_activity(phrase)
    has_date(phrase) or aside == draft.stated or aside is not some(:study | :leave | :personal)
  })
}

fn stated_length(draft: Draft, activity: Activity) -> Length? {
  words = phrases_on_length(draft).flatten()
  first_amount = words.filter_map(piece => piece.amount()).first()?.length()
  match activity {
    :leave => time_away(words)
    :study => time_away(words) else first_amount
    else => if draft.start is none { first_amount } else { time_in_job(words) }
  }
}

// "Throughout 2019 or 2020" fills one of those years.
fn one_of_several(draft: Draft) -> Period? {
  date = try draft.start
  if date.span != draft.end?.span { return none }
  piece = draft.own[try draft.start_position()]
  whole = Run(date.months.first, (try draft.end).months.last)
  length = try length_of_one(piece.text)
  if length.least < whole.length() { fitted(whole, whole, length) } else { none }
}

// "Six months between 2018 and 2022" is too short to have run from the one to the other.
fn somewhere_between(draft: Draft, stated: Length?) -> Period? {
  (start, end, length) = (try draft.start, try draft.end, try stated)
  at = try draft.start_position()
  whole = try between(start.months, end.months)
  if word_at(draft.own, at - 1) != "between" or whole.core().length() <= length.most { return none }
  if says_how_long(draft.own) { fitted(whole.reach(), whole.reach(), length) } else { none }
}

// Whether the first length goes with the main verb, unlike in "…, with six months on nights".
fn says_how_long(clause: [Piece]) -> Bool {
  at = clause.find_where(piece => piece.length() is not none) else return false
  subject = clause.find_where(piece => piece.word() == "i") else return false
  phrase_around(clause, at).0 <= subject
    and wording_at(clause, at - 1) is "for" | "spent" | "worked" | "took" | "only"
}

// This is none if the dates contradict each other.
fn period_of(draft: Draft, length: Length?, is_ongoing: Bool, today: Month) -> Period? {
  last = if is_ongoing { some(Run(today, today)) } else { draft.end?.months }
  match (draft.start?.months, last, length) {
    (some(start), _, _) if start.first > today => fail Unread.in_future
    (some(start), some(end), _) => between(start, end)
    (some(start), none, some(lasted)) if draft.is_during and lasted.most < start.length() =>
      fitted(start, start, lasted)
    (some(start), none, some(lasted)) => starting(start, lasted)
    (some(start), none, none) if draft.is_during => between(start, start)
    (some(_), none, none) => fail Unread.no_end
    (none, some(end), some(lasted)) => ending(end, lasted)
    else => fail Unread.no_start
  }
}
