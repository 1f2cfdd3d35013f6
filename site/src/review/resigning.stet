// Ends a current job at a resignation that its own dates don't show, in whichever paragraph.
import ../reading/paragraph { Hint }
import ../reading/resignations { Resignation }
import ../reading/stints { LaterEnd, Stint }
import ../rules/months { Month, Run }
import ../rules/period { between, fitted }
import ./story { Passage }

pub fn place_resignations(edit passages: List<Passage>, today: Month) {
  for at in 0..passages.size {
    for left in copy passages[at].reading.resignations {
      if not end_current_job(edit passages, at, left, today) { continue }
      passages[at].reading.hints.retain(
        hint => not (hint is :unread(_, span) and span == left.date.span)
      )
    }
  }
}

// Returns false if there's no such job, or it hadn't begun.
fn end_current_job(edit passages: List<Passage>, at: Int, left: Resignation, today: Month) -> Bool {
  (span, months) = (left.date.span, left.date.months)
  told = passages[..at].flat_map(passage => passage.reading.stints)
    + passages[at].reading.stints.filter(stint => stint.position() < span.from)

  // It may only repeat the end of the job just before it.
  if told.last_where(stint => stint.entry.is_job()) is some(last)
      and not last.carries_on
      and last.entry.period.end == months {
    return false
  }

  job = told.last_where(it => it.is_current_job(today) and may_be_left(it, left)) else return false
  if months.last < job.entry.period.start.first { return false }

  // To resign during a move is to leave the job that it's a part of.
  ended =
    told.filter(it => it == job or (it.is_current_job(today) and job.entry.may_interrupt(it.entry)))
  end = LaterEnd { paragraph: passages[at].id, span, quote: passages[at].quote(span) }
  for edit passage in passages[..=at] {
    for position in 0..passage.reading.stints.size {
      if ended.has(passage.reading.stints[position]) {
        cut_short(edit passage.reading.stints, position, months, end)
      }
    }
  }

  true
}

fn may_be_left(job: Stint, left: Resignation) -> Bool {
  wards = job.entry.wards
  left.wards.is_empty() or wards.is_empty() or wards.any(ward => left.wards.has(ward))
}

fn cut_short(edit stints: List<Stint>, at: Int, months: Run, end: LaterEnd) {
  whole = copy stints[at].entry.period
  period = between(whole.start, Run(months.first, min(months.last, whole.end.last))) else return
  edit job = stints[at]
  (job.entry.period, job.end, job.later_end) = (period, none, end)
  (job.is_ongoing, job.carries_on) = (false, false)

  // Its undated leave was taken before it ended.
  for leave in 0..stints.size {
    spell = copy stints[leave].entry
    is_its_own = spell.is_inside_job and spell.period.start.first == whole.start.first
    if not is_its_own or stints[leave].start is not none { continue }
    (start, last) =
      (spell.period.start.shared_with(period.reach()), spell.period.end.shared_with(period.reach()))
    match fitted(start, last, spell.period.length) {
      some(within) => stints[leave].entry.period = within
      none => stints[at].entry.has_unmeasured_break = true
    }
  }
}
