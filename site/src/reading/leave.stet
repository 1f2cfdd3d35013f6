// Finds the leave that a paragraph puts inside one of its jobs.
import ../rules/entry { Entry }
import ../rules/months { Month, Run }
import ../rules/period { Length, fitted, starting }
import ./activity { stated_activity }
import ./clauses { clauses_of }
import ./leave_words { Remark, Side, remarks_on_leave }
import ./openings { with_openings_last }
import ./pieces { Piece, has_cue, has_date, nearest_first, wards_in, word_at }
import ./stints { Stint }

// Leave that has no period, and no job in its paragraph. `dates` are any that its clause has.
pub data UndatedLeave { spells: List<Size>, dates: List<Run>, is_current: Bool }

pub fn UndatedLeave.may_be_from(self, job: Stint, today: Month) -> Bool {
  is_in_time = if @is_current {
    job.is_current_job(today)
  } else {
    are_within_reach(@dates, job.entry)
  }

  job.entry.may_be_practice() and is_in_time
}

// Adds a stint for each job's undated leave, or else marks the job if that leave has no length.
// Returns the leave that has to be set against another paragraph's job.
pub fn place_leave(
  edit stints: List<Stint>,
  written: [List<Piece>],
  today: Month,
) -> List<UndatedLeave> {
  sentences = written.map(sentence => with_openings_last(sentence))
  remarks = remarks_on_leave(sentences)
  dated = remarks.filter(remark => dated_as(remark, stints, today) is not none)
  measured = remarks.filter(remark => remark.length() is not none)
  told_apart = measured.filter(remark => not dated.any(it => it.cue() == remark.cue()))
  for remark in dated {
    measure(edit stints, remark, told_apart, today)
    scatter(edit stints, remark, today)
  }

  current = remarks.filter(remark => not dated.has(remark) and is_current(remark, today))
  jobless = remarks
    .filter(remark => job_of(remark, stints, current, today) is none and not dated.has(remark))
    .filter(remark => current.has(remark) or remark.may_be_from_a_job())
    .filter(remark => not is_repeat(remark, dated, measured))
    .map(remark => UndatedLeave {
      spells: remark.spells(),
      dates: dates_in(clause_of(remark, today)),
      is_current: current.has(remark),
    })

  var undated = Map<Int, List<Remark>>()
  for remark in remarks {
    job = job_of(remark, stints, current, today) else continue
    if not stints[job].entry.may_be_practice() { continue }
    side = remark.side_of(stints[job].position(), sentences)
    if dated_as(remark, stints, today) is some(leave) {
      if side == :inside { confine(edit stints, leave, job) }
    } else if (current.has(remark) or falls_inside(remark, side, stints[job], today))
        and not is_repeat(remark, dated, measured) {
      undated.get_or_insert(job, []).push(remark)
    }
  }

  for job, told in undated {
    match leave_within(stints[job], told, today) {
      some(leave) => stints.push(leave)
      none => stints[job].entry.has_unmeasured_break = true
    }
  }

  jobless
}

// Whether the nurse is on it now: she says so, or gives it only an end that hasn't passed.
fn is_current(remark: Remark, today: Month) -> Bool {
  lead = remark.sentence[remark.from..remark.at]
  if lead.any(it => it.is_cue([:plan]) and it.text is not ("will" | "i'll")) { return false }
  if remark.is_now() { return true }
  if not has_date(remark.sentence) { return false }

  clause = clause_of(remark, today)
  at = clause.find_where(piece => piece.is_date()) else return false
  [end] = dates_in(clause) else return false
  is_end = word_at(clause, at - 1) is "until" | "till" | "til" | "through" | "to"
  stated_activity(clause) == :leave and today <= end.last and is_end
}

// Gives open leave its length, if that's told apart from it, as in "The leave lasted six months".
fn measure(edit stints: List<Stint>, remark: Remark, measured: [Remark], today: Month) {
  length =
    measured.first_where(it => it.refers_to(remark) or remark.refers_to(it))?.length() else return
  at = dated_as(remark, stints, today) else return
  edit stint = stints[at]
  if not stint.is_open { return }
  stint.entry.period = starting(stint.entry.period.start, length) else panic("any length fits")
  (stint.is_open, stint.is_measured) = (false, true)
}

// "A total of six months of leave in 2021" may have been anywhere in that year, a month at a time.
fn scatter(edit stints: List<Stint>, remark: Remark, today: Month) {
  at = dated_as(remark, stints, today) else return
  if remark.is_a_sum() and (stints[at].is_during or stints[at].is_bounded) {
    stints[at].entry.spells = remark.spells()
  }
}

// It's the last job before the remark, or else the next. But one whose date or ward is in the
// remark's sentence comes first. A move with no end can't hold leave until it's been given one.
// Leave that's `current` can only be from a current job.
fn job_of(remark: Remark, stints: [Stint], current: [Remark], today: Month) -> Int? {
  jobs = List
    .filled_by(stints.size, at => at)
    .filter(at => stints[at].entry.is_job() and not stints[at].is_open)
    .filter(at => not current.has(remark) or stints[at].is_current_job(today))

  jobs.min_by(at => {
    distance = stints[at].position() - remark.cue().span.from
    is_named = wards_in(remark.sentence).any(ward => stints[at].entry.wards.has(ward))
    (not has_date_of(remark.sentence, stints[at]), not is_named, distance > 0, distance.abs())
  })
}

fn has_date_of(pieces: [Piece], stint: Stint) -> Bool {
  pieces.any(piece => piece.span == stint.start or piece.span == stint.end.span())
}

fn clause_of(remark: Remark, today: Month) -> List<Piece> {
  clause = clauses_of(remark.sentence, today).first_where(it => it.pieces.has(remark.cue()))
    else panic("a sentence's clauses cover it")
  clause.pieces
}

// The stint that was already read from these words. Other leave in that clause is part of it,
// unless it has a length of its own.
fn dated_as(remark: Remark, stints: [Stint], today: Month) -> Int? {
  if not stints.any(stint => stint.entry.activity == :leave) { return none }
  clause = clause_of(remark, today)
  nearest = try nearest_first(clause).first_where(phrase => has_cue(phrase, [:leave]))
  if not nearest.has(remark.cue()) and remark.length() is not none { return none }
  stints.find_where(stint => stint.entry.activity == :leave and has_date_of(clause, stint))
}

fn falls_inside(remark: Remark, side: Side?, job: Stint, today: Month) -> Bool {
  // "After that" is still inside a job that hasn't ended at that point of the story.
  offset = remark.cue().span.from
  is_open =
    job.position() < offset and (job.end is :ongoing or offset < (job.end.span()?.from else 0))
  if side == :before or (side == :after and not is_open) { return false }

  clause = clause_of(remark, today)
  has_date_of(clause, job) or are_within_reach(dates_in(clause), job.entry)
}

fn dates_in(clause: [Piece]) -> List<Run> {
  clause.filter_map(piece => if piece.meaning is :date(run) { some(run) } else { none })
}

// "I married in 2014 and took a break" is no part of a job that began in 2015.
fn are_within_reach(dates: [Run], job: Entry) -> Bool {
  dates.all(date => not date.shared_with(job.period.reach()).is_empty())
}

// Whether another remark says more about the same leave. That's so if the later one says "the
// leave", or if it gives the first facts about it.
fn is_repeat(remark: Remark, dated: [Remark], measured: [Remark]) -> Bool {
  is_bare = remark.length() is none
  fuller = dated + measured.filter(_ => is_bare)
  fuller.any(other => {
    is_later = other.cue().span.from > remark.cue().span.from
    is_linked = if is_later { is_bare or other.is_definite() } else { remark.is_definite() }
    is_linked and remark.may_be_same_as(other)
  })
}

// "With two months of leave in 2023" means the part of 2023 that was in the job.
fn confine(edit stints: List<Stint>, leave: Int, job: Int) {
  reach = stints[job].entry.period.reach()
  edit entry = stints[leave].entry
  entry.period = entry.period.within(reach) else return
  entry.is_inside_job = true
}

// One spell of leave doesn't overlap another, so their lengths add up. This is none if a length is
// missing, or the job is too short to hold them.
fn leave_within(job: Stint, remarks: [Remark], today: Month) -> Stint? {
  var total = Length { least: 0, most: 0 }
  for remark in remarks {
    length = try remark.length()
    total = Length { least: total.least + length.least, most: total.most + length.most }
  }

  spells = remarks.flat_map(remark => remark.spells())
  so_far = Run(job.entry.period.start.first, min(job.entry.period.end.last, today))
  Stint {
    entry: Entry {
      period: try fitted(so_far, so_far, total),
      activity: :leave,
      is_inside_job: true,
      spells: if spells.size > 1 { spells } else { [] },
    },
    hours: none,
    start: none,
    end: :worked_out,
    is_during: false,
  }
}

// Such leave isn't linked to its job, but it may have begun as early as the job did. So it's known
// by having no start of its own, and the job's first month as its earliest.
pub fn is_undated_leave_within(leave: Stint, job: Stint) -> Bool {
  leave.entry.is_inside_job
    and leave.start is none
    and leave.entry.period.start.first == job.entry.period.start.first
}
