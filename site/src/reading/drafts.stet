// Follows a paragraph from clause to clause, and gathers what's said about each period. A job may
// start in one sentence, get its hours in the next and end in a third.
import ../rules/entry { Activity, Pay }
import ../rules/months { Month, Run }
import ./activity { implied_activity, stated_activity }
import ./clauses { Clause, Role, Written, clauses_of }
import ./doings { dated_doing, has_subject }
import ./hours { Hours }
import ./job_hours { hours_in, is_second_job }
import ./lengths { time_in_job }
import ./moves { tells_of_move }
import ./pieces {
  Piece, has_amount, has_cue, has_length, has_word, nearest_first, wards_in, word_at,
}
import ./stints { may_be_practice, refers_back }
import ./tokens { Span, word_set }

pub data Draft {
  start: Written? = none,
  end: Written? = none,
  // The whole period lies within `start`, as for "in 2019".
  is_during: Bool = false,
  is_since: Bool = false,
  stated: Activity?,
  // It has no verb of its own, and goes on from a move.
  follows_move: Bool = false,
  // It goes on from the clause before, as "and again from 2019" does.
  has_no_verb: Bool = false,
  // Its words tell of no job of the nurse's, so it's never practice.
  is_aside: Bool = false,
  // The clauses that have its dates, and the undated sentences on either side of them.
  own: List<Piece>,
  leading: List<Piece> = [],
  trailing: List<List<Piece>> = [],
  // These have dates of their own, as in "In June 2020 I went part-time".
  later_hours: List<Hours> = [],
  // pay.stet finds this, if the words give it.
  pay: Pay? = none,
}

// What its own clauses say or suggest that the nurse was doing.
pub fn Draft.own_activity(self) -> Activity? { @stated else implied_activity(@own) }

// The position of its start among its own words.
pub fn Draft.start_position(self) -> Int? { @own.find_where(piece => piece.span == @start?.span) }

// An aside may turn out to be study or leave. If it doesn't, the rest is read as though it weren't
// there, so that it takes none of a job's details, and it comes last.
pub fn drafts_of(sentences: [List<Piece>], today: Month) -> List<Draft> {
  drafts = gather(sentences, [], today)
  asides = drafts.filter(draft => draft.is_aside and may_be_practice(draft))
  if asides.is_empty() { return drafts }
  gather(sentences, asides.filter_map(it => (it.start else it.end)?.span), today)
}

// Sets aside the clauses that have these dates.
fn gather(sentences: [List<Piece>], set_aside: [Span], today: Month) -> List<Draft> {
  var drafts = List<Draft>(), asides = List<Draft>(), leading = List<Piece>()
  for sentence in sentences {
    var previous: Draft? = none
    for clause in clauses_of(sentence, today) {
      draft = Draft { ..draft_for(clause, previous), is_aside: is_aside(clause.pieces, previous) }
      add_later_hours(edit drafts, clause, today)
      match clause.mention {
        :range(start, end) if set_aside.has(start.span) =>
          asides.push(Draft { ..draft, start, end })
        :lone(_, start) if set_aside.has(start.span) => asides.push(Draft { ..draft, start })
        :range(start, end) => drafts.push(Draft { ..draft, start, end })
        :lone(:event, _) => continue
        :lone(role, date) => add_lone_date(edit drafts, draft, role, date)
        :undated if has_cue(clause.pieces, [:plan]) => continue
        :undated if drafts.is_empty() => leading.extend(clause.pieces)
        :undated => add_detail(edit drafts, clause.pieces)
      }

      previous = draft
    }
  }

  if not drafts.is_empty() { drafts[0].leading = leading }
  for at in 1..drafts.size { take_heading(edit drafts, at) }
  drafts + asides
}

// The undated lines between two dates go with the first, unless they introduce the second.
fn take_heading(edit drafts: List<Draft>, at: Int) {
  between = copy drafts[at - 1].trailing
  from = between.find_last_where(line => stated_activity(line) is not none)
    else between.find_last_where(line => implied_activity(line) is not none)
    else return

  // In a résumé, each entry is laid out as the one before it is, and as the last one is.
  ends_with_post = drafts[drafts.size - 1].trailing.first() is some(line)
    and has_cue(line, [:role, :title, :study])
  earlier = drafts[at - 1]
  is_under_heading = earlier.is_bare()
    and (stated_activity(earlier.leading) else implied_activity(earlier.leading)) is not none
    and drafts[at].is_bare()
    and not ends_with_post
  is_next_job = between[from].any(piece => piece.word() == "next") and refers_back(drafts[at].own)
  if not is_under_heading and not is_next_job { return }

  drafts[at].leading = between[from..].flatten()
  drafts[at - 1].trailing.truncate(from)
}

fn Draft.is_bare(self) -> Bool { @stated is none and wards_in(@own).is_empty() }

// Hours that name no job of their own, and begin before the last job ended, may be that job's.
fn add_later_hours(edit drafts: List<Draft>, clause: Clause, today: Month) {
  date = match clause.mention {
    :range(start, _) | :lone(_, start) => start
    :undated => return
  }

  is_job_of_its_own = implied_activity(clause.pieces) == :nursing or has_cue(clause.pieces, [:role])
  if is_job_of_its_own or is_second_job(clause.pieces) { return }
  at = drafts.find_last_where(draft => draft.may_be_job()) else return
  if date.months.first < (drafts[at].end?.months.last else today) {
    drafts[at].later_hours.append(hours_in(clause.pieces))
  }
}

const founding = word_set("founded established built opened open operating")

fn is_aside(clause: [Piece], previous: Draft?) -> Bool {
  date = clause.find_where(piece => piece.is_date()) else return false
  if clause[date].is_aside or founding.has(word_at(clause, date - 2)) { return true }

  // A résumé's line has no verb to go by.
  if previous is none and not has_subject(clause) { return false }
  doing = dated_doing(clause, previous?.may_be_job() == true)
  doing == :other or (doing == :silent and previous?.is_aside == true)
}

const exceptions = word_set("except excluding")
const new_subjects = word_set("i at as for with")

// A clause with no verb of its own goes on from the one before, as in "I worked in the ICU from
// 2015 to 2017, and again from 2019".
fn draft_for(clause: Clause, previous: Draft?) -> Draft {
  pieces = clause.pieces
  draft = Draft { stated: stated_activity(pieces), own: pieces }
  before = previous else return draft
  if draft.stated is not none or has_cue(pieces, [:start, :comeback, :move]) { return draft }

  if has_word(pieces, exceptions) and implied_activity(pieces) is none {
    return Draft { ..draft, stated: :leave }
  }

  is_elsewhere = has_word(pieces, new_subjects) or implied_activity(pieces) is not none
  carried = before.own.filter(piece => not is_elsewhere and piece.ward() is not none)
  follows_move = before.is_move() and not pieces.any(piece => piece.word() is "i" | "also")
  has_no_verb = not pieces.any(piece => piece.word() is "i" | ";")
  Draft { stated: before.stated, follows_move, has_no_verb, own: carried + pieces }
}

// A remark after some leave is still about the job that it interrupted, unless it's "It lasted…".
fn add_detail(edit drafts: List<Draft>, sentence: [Piece]) {
  gives_length = word_at(sentence, 0) is "it" | "this" and word_at(sentence, 1) == "lasted"
  at = drafts.find_last_where(
    draft => draft.stated != :leave or (gives_length and draft.end is none)
  ) else (drafts.size - 1)
  drafts[at].trailing.push(sentence)
}

fn add_lone_date(edit drafts: List<Draft>, draft: Draft, role: Role, date: Written) {
  says_something = draft.own_activity() is not none
  match role {
    :start | :since => drafts.push(Draft { ..draft, start: date, is_since: role == :since })
    // A promotion within a job changes none of its dates.
    :appointment if not drafts.any(it => it.may_be_job()) =>
      drafts.push(Draft { ..draft, start: date })
    :comeback if not draft.is_aside => add_comeback(edit drafts, draft, date)
    :move if says_something => add_move(edit drafts, draft, date)
    // With no job that needs an end, "I left for maternity leave" says when the leave began.
    :end if leaves_for_leave(draft.own) and not drafts.any(it => it.is_job_without_end()) =>
      drafts.push(Draft { ..draft, start: date })
    :until | :end | :finish => add_end(edit drafts, draft, role, date)
    :during if draft.stated is not none or (says_something and draft.gives_length()) =>
      drafts.push(Draft { ..draft, start: date, is_during: true })
    :throughout => {
      (start, end) = (only(date, date.months.first), only(date, date.months.last))
      drafts.push(Draft { ..draft, start, end })
    }
    else => return
  }
}

fn leaves_for_leave(clause: [Piece]) -> Bool {
  verb = clause.find_where(piece => piece.text is "left" | "leaving") else return false
  word_at(clause, verb + 1) is "for" | "on"
    and has_cue(clause[verb..min(verb + 5, clause.size)], [:leave])
}

fn Draft.is_job_without_end(self) -> Bool { @may_be_job() and @end is none and not @is_since }

fn only(date: Written, month: Month) -> Written { Written { ..date, months: Run(month, month) } }

// The words for a move may be in another sentence, if that's what gives the job its ward.
pub fn Draft.is_move(self) -> Bool {
  if not wards_in(@own).is_empty() { return @follows_move or tells_of_move(@own) }
  ([@leading] + @trailing).first_where(it => not wards_in(it).is_empty()) is some(words)
    and tells_of_move(words)
}

// A move ends the job before it. If that was said to go on for longer, the new one takes the rest,
// unless it has a length of its own.
fn add_move(edit drafts: List<Draft>, take next: Draft, date: Written) {
  next.start = date
  if drafts.find_last_where(draft => draft.may_be_job() and not draft.is_during) is some(at) {
    edit job = drafts[at]
    takes_rest = time_in_job(next.own) is none
    if job.end.map(end => takes_rest and date.months.last < end.months.first) else true {
      (next.end, next.is_since) = (job.end, job.is_since)
      job.end = date
    }
  }

  drafts.push(next)
}

// Its end was written before its start, for the job that it moved from.
pub fn Draft.has_taken_rest(self) -> Bool {
  (some(start), some(end)) = (@start, @end) else return false
  end.span.from < start.span.from
}

// "I returned in September" ends the time away. It only starts a job if it says where.
fn add_comeback(edit drafts: List<Draft>, draft: Draft, date: Written) {
  if drafts.last() is some(last) and last.has_taken_rest() and draft.moves_back_from(last) {
    add_move(edit drafts, draft, date)
    return
  }

  away = drafts.find_last_where(
    it => it.end is none and (not it.may_be_job() or draft.moves_back_from(it))
  )
  if away is some(at) { drafts[at].end = date }
  if away is none or implied_activity(draft.own) is not none {
    drafts.push(Draft { ..draft, start: date })
  }
}

fn Draft.moves_back_from(self, spell: Draft) -> Bool {
  spell.is_move() and wards_in(@own).any(ward => not wards_in(spell.own).has(ward))
}

// "In March 2020 I moved to the ER until June 2020" gives the rest back to the job that it left.
fn cut_move_short(edit drafts: List<Draft>, date: Written) -> Bool {
  move = drafts.last() else return false
  if not move.has_taken_rest() or date.months.last >= (move.end?.months.first else 0) {
    return false
  }

  job = drafts.find_where(it => it.end == move.start) else return false
  drafts[job].end = replace(edit drafts[drafts.size - 1].end, date)
  true
}

fn add_end(edit drafts: List<Draft>, ending: Draft, role: Role, date: Written) {
  is_own = ending.may_be_job() and not ending.is_aside
  if role == :until and is_own and cut_move_short(edit drafts, date) { return }
  is_repeated = drafts.last_where(it => it.may_be_job())?.end?.months == date.months
  if role == :end and is_repeated { return }

  // A period that was said to start is likelier to be the one that ends than one "in 2019".
  started =
    drafts.find_last_where(draft => draft.can_end_with(ending, role) and not draft.is_during)
  likeliest = started else drafts.find_last_where(draft => draft.can_end_with(ending, role))
  if (named_by(ending, role, drafts) else likeliest) is some(at) {
    drafts[at].end = date

    // What follows "I left" is about where the nurse went next, apart from how long they'd stayed.
    drafts[at].own.append(ending.own.filter(piece => role != :end or piece.length() is not none))
  } else if role != :finish or ending.gives_length() {
    drafts.push(Draft { ..ending, end: date })
  } else if ending.own_activity() == :study {
    // A graduation is a month of study, from which the wait for a first job can be seen.
    drafts.push(Draft { ..ending, start: date, end: date })
  }
}

// Where a job and some leave from it both lack an end, "I left" means the job, and "my leave ended"
// the leave.
fn named_by(ending: Draft, role: Role, drafts: [Draft]) -> Int? {
  if role != :end or ending.is_aside { return none }
  if not ending.own.any(piece => piece.text is "ended" | "ending") {
    at = try drafts.find_last_where(
      it => it.stated != :leave and it.end is none and not it.is_during
    )
    return if drafts[at].may_be_job() { at } else { none }
  }

  if not has_cue(nearest_first(ending.own)[0], [:leave]) { return none }
  drafts.find_last_where(it => it.stated == :leave and it.can_end_with(ending, role))
}

// "I left" ends whatever is open, but "I completed my degree" doesn't end a job.
fn Draft.can_end_with(self, ending: Draft, role: Role) -> Bool {
  if @end is not none or (@is_during and @gives_length()) { return false }

  // An aside gives no job the end that it lacks, but "I am bonded until June 2027" cuts one short.
  if ending.is_aside and @may_be_job() and not @is_aside {
    return @is_since and ending.is_bare() and role != :finish
  }

  if role == :end { return true }
  if ending.stated is none {
    role == :until or not @may_be_job()
  } else {
    ending.may_be_job() == @may_be_job()
  }
}

fn Draft.gives_length(self) -> Bool {
  is_away = @own_activity() is some(:study | :leave)
  if is_away { has_length(@own) } else { has_amount(@own) }
}

pub fn Draft.may_be_job(self) -> Bool { @own_activity() is not some(:study | :leave | :personal) }
