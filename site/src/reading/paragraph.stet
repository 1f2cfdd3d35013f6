// Everything that the page reads in one paragraph.
import ../rules/entry { Entry }
import ../rules/months { Month }
import ./asides { with_asides_marked }
import ./assertions { Assertion, split_off_assertions }
import ./bare_numbers { with_units_carried_on }
import ./claims { assertions_of }
import ./drafts { drafts_of }
import ./hints { Hint, describes_job, hint_on_leave }
import ./leave { UndatedLeave, place_leave }
import ./moves { rest_of_job }
import ./open_leave { to_end_of_job }
import ./pay { place_pay }
import ./periods { periods_of }
import ./pieces { Piece, sentences_of }
import ./resignations { Resignation, resignations_in }
import ./stints { Stint }
import ./tokens { Span }

pub data Reading {
  pieces: List<Piece>,
  stints: List<Stint> = [],
  assertions: List<Assertion> = [],
  // These go by the paragraph alone, and never change.
  hints: List<Hint> = [],
  undated_leave: List<UndatedLeave> = [],
  // The spells of that which may have been taken from a job, as only the whole statement shows.
  spells_off_any_job: List<Size> = [],
  resignations: List<Resignation> = [],
  // Each stage that sets the paragraph against the others adds to these.
  settlements: List<Settlement> = [],
}

// What the whole statement made of something that a paragraph left open. A span is that of a date.
pub type Settlement =
  | resignation_used(Span)
  | leave_off_every_total
  | leave_from_last_job
  | leave_stretched(Span)
  | move_stretched(Span)
  | left_out(Span)

pub fn read_paragraph(text: Str, today: Month, is_first_person: Bool = true) -> Reading {
  // 1. The sentences, with every word where it was written.
  sentences = sentences_of(text).map(sentence => with_units_carried_on(sentence))
  pieces = sentences.flatten()

  // 2. The narrative, which is what's left to tell of periods. The claims about the whole career
  // come out of it first, so that none is read as a job that supports it.
  (narrative, on_career) = narrative_of(sentences, is_first_person)

  // 3. The periods. Words about pay may have gone with a claim, so those are sought in the
  //    sentences.
  var drafts = drafts_of(narrative, today)
  place_pay(edit drafts, sentences, today)
  var periods = periods_of(drafts, today)

  // 4. The leave, which can be put inside a job only once that job has its months.
  undated_leave = place_leave(edit periods.stints, sentences, today)

  // 5. The claims. Only now is it known which amounts were just the length of some period.
  assertions = assertions_of(on_career, periods.lengths, narrative, sentences)

  // 6. The hints on the paragraph as a whole, which ask for what no stage has found.
  var hints = take periods.hints
  if drafts.is_empty() and on_career.is_empty() and describes_job(pieces) { hints.push(:no_dates) }
  if hint_on_leave(pieces, drafts, periods.stints) is some(hint) { hints.push(hint) }

  resignations = resignations_in(narrative, drafts, today)
  Reading { pieces, stints: take periods.stints, assertions, hints, undated_leave, resignations }
}

// Returns it with the claims that were taken out. The asides are marked in what's left.
fn narrative_of(
  sentences: [List<Piece>],
  is_first_person: Bool,
) -> (List<List<Piece>>, List<Assertion>) {
  var narrative = List<List<Piece>>(), on_career = List<Assertion>()
  for sentence in sentences {
    (found, rest) = split_off_assertions(sentence)
    on_career.append(found)
    narrative.push(with_asides_marked(rest, is_first_person))
  }

  (narrative, on_career)
}

// Takes the whole statement's jobs, since leave or a move may be told in another paragraph.
pub fn Reading.settle_open_ends(edit self, jobs: [Entry], today: Month) {
  claim @is_settled_from(old self, jobs, today)

  told = replace(edit @stints, [])
  var positions = List<Int>()
  for at, stint in told {
    // Those that are done are settled, and `positions` says where each has gone.
    invariant @stints == told[..at].filter_map(it => settled(it, jobs, today))
    invariant positions.size == at
    invariant every i in 0..at { told[i].is_open or @stints.get(positions[i]) == told[i] }

    positions.push(@stints.size)
    if not stint.is_open {
      @stints.push(stint)
      continue
    }

    date = stint.start else panic("an open period has a start")
    if stretched(stint.entry, jobs, today) is some(entry) {
      @stints.push(Stint { ..stint, entry, is_during: false })
      @settlements.push(if entry.is_move { :move_stretched(date) } else { :leave_stretched(date) })
    } else if stint.is_during or stint.is_measured {
      @stints.push(stint)
    } else {
      // Outside a job, nothing bounds leave "from April 2023".
      @settlements.push(:left_out(date))
    }
  }

  // A job moves up if an open period before it was left out.
  for edit assertion in @assertions { assertion.stint = assertion.stint.map(job => positions[job]) }
}

pub fn stretched(open: Entry, jobs: [Entry], today: Month) -> Entry? {
  // The claims on settling go by this, so it has its own.
  claim if open.is_move { result == rest_of_job(open, jobs) }
  claim if not open.is_move { result == to_end_of_job(open, jobs, today) }

  if open.is_move { rest_of_job(open, jobs) } else { to_end_of_job(open, jobs, today) }
}

// Only what was open has changed, and each assertion is still about the same job.
pub spec fn Reading.is_settled_from(self, told: Reading, jobs: [Entry], today: Month) -> Bool {
  @stints == told.stints.filter_map(stint => settled(stint, jobs, today))
    and @spells_off_any_job == told.spells_off_any_job
    and @assertions.size == told.assertions.size
    and every at, before in told.assertions {
      after = @assertions[at]
      after == Assertion { ..before, stint: after.stint }
        and (after.stint is none) == (before.stint is none)
        and if before.stint is some(job)
            and told.stints.get(job) is some(stint)
            and not stint.is_open {
              after.stint is some(moved) and @stints.get(moved) == stint
            }
    }
}

pub proof fn settling_keeps(
  after: Reading,
  told: Reading,
  stint: Stint,
  jobs: [Entry],
  today: Month,
) {
  require after.is_settled_from(told, jobs, today), told.stints.has(stint)

  claim if not stint.is_open { after.stints.has(stint) }
  claim if stint.is_open and stretched(stint.entry, jobs, today) is some(entry) {
    after.stints.has(Stint { ..stint, entry, is_during: false })
  }
}

spec fn settled(stint: Stint, jobs: [Entry], today: Month) -> Stint? {
  if not stint.is_open { return stint }
  match stretched(stint.entry, jobs, today) {
    some(entry) => Stint { ..stint, entry, is_during: false }
    none => if stint.is_during or stint.is_measured { stint } else { none }
  }
}
