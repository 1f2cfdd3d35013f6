// Ends a current job at a resignation that its own dates don't show, in whichever paragraph.
import ../reading/leave { is_undated_leave_within }
import ../reading/resignations { Resignation }
import ../reading/stints { End, Stint }
import ../rules/months { Month, Run }
import ./story { Passage }

pub fn place_resignations(edit passages: List<Passage>, today: Month) {
  for at in 0..passages.size {
    for left in copy passages[at].reading.resignations {
      if end_current_job(edit passages, at, left, today) {
        passages[at].reading.settlements.push(:resignation_used(left.date.span))
      }
    }
  }
}

// Returns false if there's no such job, or it hadn't begun.
fn end_current_job(edit passages: List<Passage>, at: Int, left: Resignation, today: Month) -> Bool {
  (span, months) = (left.date.span, left.date.months)
  told = passages[..at].flat_map(passage => passage.reading.stints)
    + passages[at].reading.stints.filter(stint => stint.position() < span.from)

  // It may only repeat the end of the job just before it.
  if told.last_where(stint => stint.entry.is_job()) is some(last)
      and not last.end.carries_on()
      and last.entry.period.end == months {
    return false
  }

  job = told.last_where(it => it.is_current_job(today) and may_be_left(it, left)) else return false
  if months.last < job.entry.period.start.first { return false }

  // To resign during a move is to leave the job that it's a part of.
  ended =
    told.filter(it => it == job or (it.is_current_job(today) and job.entry.may_interrupt(it.entry)))
  end = End.resigned(passages[at].id, span, passages[at].quote(span))
  for edit passage in passages[..=at] {
    for position in 0..passage.reading.stints.size {
      if ended.has(passage.reading.stints[position]) {
        cut_short(edit passage.reading.stints, position, months, end)
      }
    }
  }

  true
}

fn may_be_left(job: Stint, left: Resignation) -> Bool {
  wards = job.entry.wards
  left.wards.is_empty() or wards.is_empty() or wards.any(ward => left.wards.has(ward))
}

fn cut_short(edit stints: List<Stint>, job: Int, months: Run, end: End) {
  whole = stints[job].entry.period.reach()
  ending = Run(months.first, min(months.last, whole.last))
  if ending.last < whole.first { return }
  stints[job].end_in(ending, end)

  // Its undated leave was taken before it ended. If that no longer fits, its length is unknown.
  reach = stints[job].entry.period.reach()
  for at in 0..stints.size {
    if not is_undated_leave_within(stints[at], stints[job]) { continue }
    match stints[at].entry.period.within(reach) {
      some(period) => stints[at].entry.period = period
      none => stints[job].entry.has_unmeasured_break = true
    }
  }
}
