// Sets the leave that has no dates against the jobs in other paragraphs.
import ../reading/leave { UndatedLeave }
import ../reading/paragraph { Settlement }
import ../reading/stints { Stint }
import ../rules/months { Month }
import ./story { Passage }

pub fn place_undated_leave(edit passages: List<Passage>, today: Month) {
  for at in 0..passages.size {
    for leave in copy passages[at].reading.undated_leave {
      settlement = place(edit passages, at, leave, today) else continue
      passages[at].reading.settlements.push(settlement)
    }
  }

  // Leave from a spell on another ward is also leave from the job that the spell is a part of.
  spells = passages
    .flat_map(passage => passage.reading.stints)
    .filter(stint => stint.has_leave_of_unknown_length())
  for edit passage in passages {
    for edit stint in passage.reading.stints {
      if spells.any(spell => spell.entry.interrupts(stint.entry)) {
        stint.entry.has_unmeasured_break = true
      }
    }
  }
}

// Takes the leave of the paragraph at this position off the totals, and says how. That's none
// if it can't have been taken from a nursing job.
fn place(edit passages: List<Passage>, at: Int, leave: UndatedLeave, today: Month) -> Settlement? {
  if not leave.spells.is_empty() {
    if not passages.any(it => it.reading.stints.any(job => leave.may_be_from(job, today))) {
      return none
    }

    passages[at].reading.spells_off_any_job.extend(leave.spells)
    return :leave_off_every_total
  }

  told = try passages[..=at].find_last_where(
    it => it.reading.stints.any(job => is_in_question(job, leave, today))
  )
  last = try passages[told].reading.stints.find_last_where(job => is_in_question(job, leave, today))
  edit job = passages[told].reading.stints[last]
  if not leave.may_be_from(job, today) { return none }
  job.entry.has_unmeasured_break = true
  :leave_from_last_job
}

// Leave that the nurse is on now passes over the jobs that have ended.
fn is_in_question(stint: Stint, leave: UndatedLeave, today: Month) -> Bool {
  if leave.is_current { stint.is_current_job(today) } else { stint.entry.is_job() }
}
