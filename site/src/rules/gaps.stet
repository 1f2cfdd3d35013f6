// The months that a history leaves out, and the months that it describes twice.
import ./history { History }
import ./months { Month, Run }

// The months that nothing can have covered.
pub fn unexplained(history: History) -> List<Run> {
  claim every month: Month {
    result.any(gap => gap.has(month))
      == (history.career().has(month) and every entry in history.entries {
        month < entry.period.start.first or entry.period.end.last < month
      })
  }

  history.career().runs_where(month => not is_within_reach(history, month))
}

// The months that are a gap or not, depending on how a vague date is read.
pub fn doubtful(history: History) -> List<Run> {
  // Something may have ended before it, and something may cover it, but nothing surely does.
  claim every month: Month {
    result.any(gap => gap.has(month))
      == (month <= history.today
        and (any entry in history.entries { entry.period.end.first < month })
        and (any entry in history.entries {
          entry.period.start.first <= month <= entry.period.end.last
        })
        and (every entry in history.entries {
          month < entry.period.start.last or entry.period.end.first < month
        }))
  }

  // The months before a career began are no gap, so a gap has to follow some period's end.
  first_end = history.entries.map(entry => entry.period.end.first).min() else return []
  Run(first_end + 1, history.today).runs_where(month => {
    is_sure = history.entries.any(entry => entry.period.core().has(month))
    is_within_reach(history, month) and not is_sure
  })
}

// An employer who learns the exact dates never finds a gap that the page didn't mark in some way.
pub proof fn no_gap_is_missed(history: History, real: [Run], month: Month) {
  require history.allows(real), month <= history.today
  require real.any(run => run.last < month), not real.any(run => run.has(month))

  claim unexplained(history).any(gap => gap.has(month))
    or doubtful(history).any(gap => gap.has(month))
}

// The months that were surely spent in more than one job.
pub fn doubled(history: History) -> List<Run> {
  jobs = history.entries.filter(entry => entry.may_be_practice())
  history.career().runs_where(month => jobs.count(job => job.period.core().has(month)) > 1)
}

fn is_within_reach(history: History, month: Month) -> Bool {
  history.entries.any(entry => entry.period.reach().has(month))
}

// Two entries, by their positions, and the months that they share. If it isn't sure, those are the
// months that they may share.
pub data Overlap { job: Int, other: Int, months: Run, is_sure: Bool }

// Finds each job that shares months with another job, or with leave from it.
pub fn overlaps(history: History) -> List<Overlap> {
  var found = List<Overlap>()
  for job, first in history.entries {
    if not first.may_be_practice() { continue }
    for other, second in history.entries {
      is_beside = first.runs_beside(second) or history.is_leave_from_unknown_job(second)
      is_second_job = job < other and second.may_be_practice()
      if not (is_second_job or (is_beside and second.activity == :leave)) { continue }

      sure = first.period.core().shared_with(second.period.core())
      if sure.is_empty() and not is_beside { continue }
      possible = first.period.reach().shared_with(second.period.reach())
      months = history.career().shared_with(if sure.is_empty() { possible } else { sure })
      if not months.is_empty() {
        found.push(Overlap { job, other, months, is_sure: not sure.is_empty() })
      }
    }
  }

  found.sorted_by(overlap => overlap.months.first)
}
