// Finds the leave that a paragraph puts inside one of its jobs.
import ../lists { positions_in }
import ../rules/entry { Entry }
import ../rules/months { Month, Run }
import ../rules/period { Length, fitted, starting }
import ./activity { stated_activity }
import ./clauses { clause_with }
import ./leave_words { Remark, remarks_on_leave }
import ./openings { with_openings_last }
import ./pieces { Piece, has_cue, has_date, nearest_first, wards_in, word_at }
import ./stints { Stint }

// Leave that has no period, and no job in its paragraph. `dates` are any that its clause has.
pub data UndatedLeave { spells: List<Size>, dates: List<Run>, is_current: Bool }

pub fn UndatedLeave.may_be_from(self, job: Stint, today: Month) -> Bool {
  is_in_time = if @is_current {
    job.is_current_job(today)
  } else {
    are_within_reach(@dates, job.entry)
  }

  job.entry.may_be_practice() and is_in_time
}

// Leave is `dated` if the stint at that position was read from its words. If it wasn't, it's
// `current` when the nurse is on it now.
type Timing = dated(Int) | current | undated

// Each is compared with all the others, so its length is read just once.
data Leave { remark: Remark, timing: Timing, length: Length? }

// Returns the leave that has to be set against another paragraph's job.
pub fn place_leave(
  edit stints: List<Stint>,
  written: [List<Piece>],
  today: Month,
) -> List<UndatedLeave> {
  if not written.any(sentence => has_cue(sentence, [:leave])) { return [] }
  sentences = written.map(sentence => with_openings_last(sentence))
  told = remarks_on_leave(sentences).map(remark => Leave {
    remark,
    timing: timing_of(remark, stints, today),
    length: remark.length(),
  })

  // Dated leave is given its length first, since that decides where in a job it can fit.
  for leave in told {
    :dated(at) = leave.timing else continue
    measure(edit stints[at], leave.remark, told)
    scatter(edit stints[at], leave.remark)
  }

  for leave in told {
    :dated(at) = leave.timing else continue
    job = job_of(leave, stints, today) else continue
    side = leave.remark.side_of(stints[job].position(), sentences)
    if side == :inside and stints[job].entry.may_be_practice() { confine(edit stints, at, job) }
  }

  fresh = told.filter(leave => leave.timing is not :dated(_) and not is_repeat(leave, told))
  place_undated(edit stints, fresh, sentences, today)
}

fn timing_of(remark: Remark, stints: [Stint], today: Month) -> Timing {
  if dated_as(remark, stints, today) is some(at) { return :dated(at) }
  if is_current(remark, today) { :current } else { :undated }
}

// Adds a stint for each job's leave, or else marks the job if that leave has no length. Returns the
// leave that has no job here.
fn place_undated(
  edit stints: List<Stint>,
  undated: [Leave],
  sentences: [List<Piece>],
  today: Month,
) -> List<UndatedLeave> {
  var by_job = Map<Int, List<Remark>>(), jobless = List<UndatedLeave>()
  for leave in undated {
    (remark, is_now) = (leave.remark, leave.timing == :current)
    match job_of(leave, stints, today) {
      some(job) => if stints[job].entry.may_be_practice()
          and (is_now or falls_inside(remark, stints[job], sentences, today)) {
        by_job.get_or_insert(job, []).push(remark)
      }
      none => if is_now or remark.may_be_from_a_job() {
        dates = dates_in(clause_of(remark, today))
        jobless.push(UndatedLeave { spells: remark.spells(), dates, is_current: is_now })
      }
    }
  }

  for job, remarks in by_job {
    match leave_within(stints[job], remarks, today) {
      some(leave) => stints.push(leave)
      none => stints[job].entry.has_unmeasured_break = true
    }
  }

  jobless
}

// Whether the nurse is on it now: she says so, or gives it only an end that hasn't passed.
fn is_current(remark: Remark, today: Month) -> Bool {
  lead = remark.sentence[remark.from..remark.at]
  if lead.any(it => it.is_cue([:plan]) and it.text is not ("will" | "i'll")) { return false }
  if remark.is_now() { return true }
  if not has_date(remark.sentence) { return false }

  clause = clause_of(remark, today)
  at = clause.find_where(piece => piece.is_date()) else return false
  [end] = dates_in(clause) else return false
  is_end = word_at(clause, at - 1) is "until" | "till" | "til" | "through" | "to"
  stated_activity(clause) == :leave and today <= end.last and is_end
}

// Gives open leave its length, if that's told apart from it, as in "The leave lasted six months".
fn measure(edit stint: Stint, remark: Remark, told: [Leave]) {
  if not stint.is_open { return }
  apart = told.first_where(it => {
    it.length is not none
      and it.timing is not :dated(_)
      and (it.remark.refers_to(remark) or remark.refers_to(it.remark))
  })

  length = apart?.length else return
  stint.entry.period = starting(stint.entry.period.start, length) else panic("any length fits")
  (stint.is_open, stint.is_measured) = (false, true)
}

// "A total of six months of leave in 2021" may have been anywhere in that year, a month at a time.
fn scatter(edit stint: Stint, remark: Remark) {
  if remark.is_a_sum() and (stint.is_during or stint.is_bounded) {
    stint.entry.spells = remark.spells()
  }
}

// It's the last job before the remark, or else the next. But one whose date or ward is in the
// remark's sentence comes first. A move with no end can't hold leave until it's been given one.
// Current leave can only be from a current job.
fn job_of(leave: Leave, stints: [Stint], today: Month) -> Int? {
  remark = leave.remark
  jobs = positions_in(stints)
    .filter(at => stints[at].entry.is_job() and not stints[at].is_open)
    .filter(at => leave.timing != :current or stints[at].is_current_job(today))

  jobs.min_by(at => {
    distance = stints[at].position() - remark.cue().span.from
    is_named = wards_in(remark.sentence).any(ward => stints[at].entry.wards.has(ward))
    (not has_date_of(remark.sentence, stints[at]), not is_named, distance > 0, distance.abs())
  })
}

fn has_date_of(pieces: [Piece], stint: Stint) -> Bool {
  pieces.any(piece => piece.span == stint.start or piece.span == stint.end.span())
}

fn clause_of(remark: Remark, today: Month) -> List<Piece> {
  clause_with(remark.cue(), remark.sentence, today).pieces
}

// The stint that was already read from these words. Other leave in that clause is part of it,
// unless it has a length of its own.
fn dated_as(remark: Remark, stints: [Stint], today: Month) -> Int? {
  if not stints.any(stint => stint.entry.activity == :leave) { return none }
  clause = clause_of(remark, today)
  nearest = try nearest_first(clause).first_where(phrase => has_cue(phrase, [:leave]))
  if not nearest.has(remark.cue()) and remark.length() is not none { return none }
  stints.find_where(stint => stint.entry.activity == :leave and has_date_of(clause, stint))
}

fn falls_inside(remark: Remark, job: Stint, sentences: [List<Piece>], today: Month) -> Bool {
  side = remark.side_of(job.position(), sentences)

  // "After that" is still inside a job that hasn't ended at that point of the story.
  offset = remark.cue().span.from
  is_open =
    job.position() < offset and (job.end is :ongoing or offset < (job.end.span()?.from else 0))
  if side == :before or (side == :after and not is_open) { return false }

  clause = clause_of(remark, today)
  has_date_of(clause, job) or are_within_reach(dates_in(clause), job.entry)
}

fn dates_in(clause: [Piece]) -> List<Run> {
  clause.filter_map(piece => if piece.meaning is :date(run) { some(run) } else { none })
}

// "I married in 2014 and took a break" is no part of a job that began in 2015.
fn are_within_reach(dates: [Run], job: Entry) -> Bool {
  dates.all(date => not date.shared_with(job.period.reach()).is_empty())
}

// Whether another remark says more about the same leave. That's so if the later one says "the
// leave", or if it gives the first facts about it.
fn is_repeat(leave: Leave, told: [Leave]) -> Bool {
  (remark, is_bare) = (leave.remark, leave.length is none)
  told.any(fuller => {
    if fuller.timing is not :dated(_) and not (is_bare and fuller.length is not none) {
      return false
    }

    other = fuller.remark
    is_later = other.cue().span.from > remark.cue().span.from
    is_linked = if is_later { is_bare or other.is_definite() } else { remark.is_definite() }
    is_linked and remark.may_be_same_as(other)
  })
}

// "With two months of leave in 2023" means the part of 2023 that was in the job.
fn confine(edit stints: List<Stint>, leave: Int, job: Int) {
  reach = stints[job].entry.period.reach()
  edit entry = stints[leave].entry
  entry.period = entry.period.within(reach) else return
  entry.is_inside_job = true
}

// One spell of leave doesn't overlap another, so their lengths add up. This is none if a length is
// missing, or the job is too short to hold them.
fn leave_within(job: Stint, remarks: [Remark], today: Month) -> Stint? {
  var total = Length { least: 0, most: 0 }
  for remark in remarks {
    length = try remark.length()
    total = Length { least: total.least + length.least, most: total.most + length.most }
  }

  spells = remarks.flat_map(remark => remark.spells())
  so_far = Run(job.entry.period.start.first, min(job.entry.period.end.last, today))
  Stint {
    entry: Entry {
      period: try fitted(so_far, so_far, total),
      activity: :leave,
      is_inside_job: true,
      spells: if spells.size > 1 { spells } else { [] },
    },
    hours: none,
    start: none,
    end: :worked_out,
    is_during: false,
  }
}

// Such leave isn't linked to its job, but it may have begun as early as the job did. So it's known
// by having no start of its own, and the job's first month as its earliest.
pub fn is_undated_leave_within(leave: Stint, job: Stint) -> Bool {
  leave.entry.is_inside_job
    and leave.start is none
    and leave.entry.period.start.first == job.entry.period.start.first
}
