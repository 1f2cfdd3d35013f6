// Everything that the page reads in one paragraph.
import ../rules/entry { Entry }
import ../rules/months { Month }
import ./asides { with_asides_marked }
import ./assertions { Assertion, assertions_in, take_assertions }
import ./bare_numbers { with_units_carried_on }
import ./drafts { Draft, drafts_of }
import ./hints { Hint, describes_job, hint_on_leave, hints_for }
import ./including { pass_on_to_parts }
import ./leave { UndatedLeave, place_leave }
import ./leftovers { Lengths, leftover_assertions }
import ./moves { rest_of_job }
import ./open_leave { to_end_of_job }
import ./openings { with_openings_last }
import ./pay { place_pay }
import ./pieces { Piece, sentences_of }
import ./resignations { Resignation, resignations_in }
import ./stints { Stint, phrases_on_length, stint_of }
import ./tokens { Span }

pub data Reading {
  pieces: List<Piece>,
  stints: List<Stint> = [],
  assertions: List<Assertion> = [],
  // These go by the paragraph alone, and never change.
  hints: List<Hint> = [],
  undated_leave: List<UndatedLeave> = [],
  // The spells of that which may have been taken from a job, as only the whole statement shows.
  spells_off_any_job: List<Size> = [],
  resignations: List<Resignation> = [],
  // Each stage that sets the paragraph against the others adds to these.
  settlements: List<Settlement> = [],
}

// What the whole statement made of something that a paragraph left open. A span is that of a date.
pub type Settlement =
  | resignation_used(Span)
  | leave_off_every_total
  | leave_from_last_job
  | leave_stretched(Span)
  | move_stretched(Span)
  | left_out(Span)

pub fn read_paragraph(text: Str, today: Month, is_first_person: Bool = true) -> Reading {
  sentences = sentences_of(text).map(sentence => with_units_carried_on(sentence))
  var reading = Reading { pieces: sentences.flat_map(sentence => sentence) }
  var narrative = copy sentences
  for edit sentence in narrative { reading.assertions.append(take_assertions(edit sentence)) }

  narrative = narrative.map(sentence => with_asides_marked(sentence, is_first_person))
  var drafts = drafts_of(narrative, today)
  reading.resignations = resignations_in(narrative, drafts, today)
  place_pay(edit drafts, sentences, today)
  var lengths = Lengths {}
  for draft in drafts { reading.add(draft, edit lengths, today) }
  if drafts.is_empty() and reading.assertions.is_empty() and describes_job(reading.pieces) {
    reading.hints.push(:no_dates)
  }

  reading.assertions.append(leftover_assertions(narrative, lengths))
  reworded = sentences.map(sentence => with_openings_last(sentence))
  reading.undated_leave = place_leave(edit reading.stints, reworded, today)
  if hint_on_leave(reading.pieces, drafts, reading.stints) is some(hint) {
    reading.hints.push(hint)
  }

  // A claim's span begins at its amount until it's qualified.
  reading.assertions.sort_by(assertion => assertion.span.from)
  amounts = reading.assertions.map(assertion => assertion.span.from)
  for edit assertion in reading.assertions {
    sentence = sentences.last_where(it => it[0].span.from <= assertion.span.from)
      else panic("it has a sentence")
    assertion.qualify(sentence)
  }

  pass_on_to_parts(edit reading.assertions, amounts, sentences)
  for edit assertion in reading.assertions { assertion.apply_options() }
  reading.assertions.sort_by(assertion => assertion.span.from)
  reading
}

// Takes the whole statement's jobs, since leave or a move may be told in another paragraph.
pub fn Reading.settle_open_ends(edit self, jobs: [Entry], today: Month) {
  claim @is_settled_from(old self, jobs, today)

  told = replace(edit @stints, [])
  var positions = List<Int>()
  for at, stint in told {
    // Those that are done are settled, and `positions` says where each has gone.
    invariant @stints == told[..at].filter_map(it => settled(it, jobs, today))
    invariant positions.size == at
    invariant every i in 0..at { told[i].is_open or @stints.get(positions[i]) == told[i] }

    positions.push(@stints.size)
    if not stint.is_open {
      @stints.push(stint)
      continue
    }

    date = stint.start else panic("an open period has a start")
    if stretched(stint.entry, jobs, today) is some(entry) {
      @stints.push(Stint { ..stint, entry, is_during: false })
      @settlements.push(if entry.is_move { :move_stretched(date) } else { :leave_stretched(date) })
    } else if stint.is_during or stint.is_measured {
      @stints.push(stint)
    } else {
      // Outside a job, nothing bounds leave "from April 2023".
      @settlements.push(:left_out(date))
    }
  }

  // A job moves up if an open period before it was left out.
  for edit assertion in @assertions { assertion.stint = assertion.stint.map(job => positions[job]) }
}

pub fn stretched(open: Entry, jobs: [Entry], today: Month) -> Entry? {
  // The claims on settling go by this, so it has its own.
  claim if open.is_move { result == rest_of_job(open, jobs) }
  claim if not open.is_move { result == to_end_of_job(open, jobs, today) }

  if open.is_move { rest_of_job(open, jobs) } else { to_end_of_job(open, jobs, today) }
}

// Only what was open has changed, and each assertion is still about the same job.
pub spec fn Reading.is_settled_from(self, told: Reading, jobs: [Entry], today: Month) -> Bool {
  @stints == told.stints.filter_map(stint => settled(stint, jobs, today))
    and @spells_off_any_job == told.spells_off_any_job
    and @assertions.size == told.assertions.size
    and every at, before in told.assertions {
      after = @assertions[at]
      after == Assertion { ..before, stint: after.stint }
        and (after.stint is none) == (before.stint is none)
        and if before.stint is some(job)
            and told.stints.get(job) is some(stint)
            and not stint.is_open {
              after.stint is some(moved) and @stints.get(moved) == stint
            }
    }
}

pub proof fn settling_keeps(
  after: Reading,
  told: Reading,
  stint: Stint,
  jobs: [Entry],
  today: Month,
) {
  require after.is_settled_from(told, jobs, today), told.stints.has(stint)

  claim if not stint.is_open { after.stints.has(stint) }
  claim if stint.is_open and stretched(stint.entry, jobs, today) is some(entry) {
    after.stints.has(Stint { ..stint, entry, is_during: false })
  }
}

spec fn settled(stint: Stint, jobs: [Entry], today: Month) -> Stint? {
  if not stint.is_open { return stint }
  match stretched(stint.entry, jobs, today) {
    some(entry) => Stint { ..stint, entry, is_during: false }
    none => if stint.is_during or stint.is_measured { stint } else { none }
  }
}

// Also notes the amounts that the draft may take as its length.
fn Reading.add(edit self, draft: Draft, edit lengths: Lengths, today: Month) {
  amounts = phrases_on_length(draft).flat_map(it => it.filter(piece => piece.amount() is not none))
  stint = stint_of(draft, today) catch unread {
    @hints.push(:unread(unread, dates_of(draft)))
    if unread == :in_future { lengths.of_jobs.extend(amounts) }
    return
  }

  if stint.entry.is_job() {
    lengths.of_jobs.extend(amounts)
  } else {
    lengths.of_others.extend(amounts)
  }

  // With both of a job's dates given, its stated length is something to check.
  has_both_dates = stint.start is not none and stint.end is not :worked_out
  if has_both_dates and not stint.is_bounded and stint.entry.may_be_practice() {
    for phrase in phrases_on_length(draft) {
      @assertions.append(assertions_in(phrase, @stints.size))
    }
  }

  for hint in hints_for(stint) {
    if not @hints.has(hint) { @hints.push(hint) }
  }

  @stints.push(stint)
}

fn dates_of(draft: Draft) -> Span {
  first = draft.start else draft.end else panic("a draft has a date")
  last = draft.end else first
  first.span.through(last.span)
}
