// Sets the leave that has no dates, and no job in its paragraph, against the statement's jobs.
import ../reading/paragraph { Hint }
import ./story { Passage }

pub fn place_undated_leave(edit passages: List<Passage>) {
  jobs = passages
    .flat_map(passage => passage.reading.stints.map(stint => stint.entry))
    .filter(entry => entry.may_be_practice())
  for at in 0..passages.size {
    for leave in copy passages[at].reading.undated_leave {
      if leave.length is some(length) {
        if not jobs.any(job => leave.may_be_from(job)) { continue }
        passages[at].reading.months_of_undated_leave += length.most
        explain(edit passages[at], :leave_off_every_total)
        continue
      }

      last = passages[..=at]
          .flat_map(it => it.reading.stints)
          .last_where(it => it.entry.is_job())?.entry
        else continue
      if not last.may_be_practice() or not leave.may_be_from(last) { continue }
      explain(edit passages[at], :leave_from_last_job)

      // A spell on another ward doesn't stand in for the job that it's a part of.
      for edit passage in passages {
        for edit stint in passage.reading.stints {
          if stint.entry == last or last.interrupts(stint.entry) {
            stint.entry.has_unmeasured_break = true
          }
        }
      }
    }
  }
}

fn explain(edit passage: Passage, hint: Hint) {
  passage.reading.hints.retain(it => it != :undated_leave and it != hint)
  passage.reading.hints.push(hint)
}
