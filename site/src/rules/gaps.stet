// The months that a history leaves out, and the months that it describes twice.
import ./entry { Entry }
import ./history { History, Total }
import ./months { Month, Run }
import ./period { Period }

// The months that nothing can have covered.
pub fn unexplained(history: History) -> List<Run> {
  // The brief's rule: study or leave explains a gap, as any other period does.
  claim every month: Month {
    result.any(gap => gap.has(month))
      == (history.career().has(month) and every entry in history.entries {
        month < entry.period.start.first or entry.period.end.last < month
      })
  }

  history.career().runs_where(month => not is_within_reach(history, month))
}

// The months that are a gap or not, depending on how a vague date is read.
pub fn doubtful(history: History) -> List<Run> {
  // Something may have ended before it, and something may cover it, but nothing surely does.
  claim every month: Month {
    result.any(gap => gap.has(month))
      == (month <= history.today
        and (any entry in history.entries { entry.period.end.first < month })
        and (any entry in history.entries {
          entry.period.start.first <= month <= entry.period.end.last
        })
        and (every entry in history.entries {
          month < entry.period.start.last or entry.period.end.first < month
        }))
  }

  // The months before a career began are no gap, so a gap has to follow some period's end.
  first_end = history.entries.map(entry => entry.period.end.first).min() else return []
  Run(first_end + 1, history.today).runs_where(month => {
    is_sure = history.entries.any(entry => entry.period.core().has(month))
    is_within_reach(history, month) and not is_sure
  })
}

pub fn longest_unexplained(history: History) -> Run? {
  claim (result is none) == unexplained(history).is_empty()
  claim if result is some(found) {
    unexplained(history).has(found)
      and every gap in unexplained(history) { gap.length() <= found.length() }
  }

  unexplained(history).max_by(gap => gap.length())
}

// The unexplained months, each with any possible gap that's beside it.
pub fn at_their_widest(history: History) -> List<Run> {
  claim every month: Month {
    result.any(gap => gap.has(month))
      == (unexplained(history).any(gap => gap.has(month))
        or doubtful(history).any(gap => gap.has(month)))
  }

  // No gap is cut in two, which would make it seem shorter.
  claim every later in 0..result.size {
    every earlier in 0..later { result[earlier].last + 1 < result[later].first }
  }

  marked = unexplained(history) + doubtful(history)
  history.career().runs_where(month => marked.any(gap => gap.has(month)))
}

// The length of the longest gap, without the possible gaps and with them.
pub fn longest(history: History) -> Total {
  Total {
    lowest: longest_unexplained(history)?.length() else 0,
    highest: at_their_widest(history).map(gap => gap.length()).max() else 0,
  }
}

// An employer who learns the exact dates never finds a gap that the page didn't mark in some way.
pub proof fn no_gap_is_missed(history: History, real: [Run], month: Month) {
  require history.allows(real), month <= history.today
  require real.any(run => run.last < month), not real.any(run => run.has(month))

  claim unexplained(history).any(gap => gap.has(month))
    or doubtful(history).any(gap => gap.has(month))
}

// The months that were surely spent in more than one job.
pub fn doubled(history: History) -> List<Run> {
  claim every month: Month {
    result.any(run => run.has(month))
      == (month <= history.today
        and history.entries.count(entry => is_surely_at_work(entry, month)) >= 2)
  }

  jobs = history.entries.filter(entry => entry.may_be_practice())
  history.career().runs_where(month => jobs.count(job => job.period.core().has(month)) > 1)
}

spec fn is_surely_at_work(entry: Entry, month: Int) -> Bool {
  entry.may_be_practice() and entry.period.start.last <= month <= entry.period.end.first
}

fn is_within_reach(history: History, month: Month) -> Bool {
  history.entries.any(entry => entry.period.reach().has(month))
}

// Two entries, by their positions, and the months that they share. If it isn't sure, those are the
// months that they may share.
pub data Overlap { job: Int, other: Int, months: Run, is_sure: Bool }

// It names a job, and either a later one or leave that really comes off. Both of them may cover its
// months, and they surely do if it says so.
spec fn Overlap.is_true_of(self, history: History) -> Bool {
  first = history.entries.get(@job) else return false
  second = history.entries.get(@other) else return false
  first.may_be_practice()
    and ((@job < @other and second.may_be_practice()) or history.is_leave_from_job(second))
    and @months.first <= @months.last <= history.today
    and @is_within(first.period)
    and @is_within(second.period)
}

spec fn Overlap.is_within(self, period: Period) -> Bool {
  if @is_sure {
    return period.start.last <= @months.first and @months.last <= period.end.first
  }

  period.start.first <= @months.first and @months.last <= period.end.last
}

// Finds each job that shares months with another job, or with leave from it.
pub fn overlaps(history: History) -> List<Overlap> {
  claim every overlap in result { overlap.is_true_of(history) }

  claim every job in 0..history.entries.size {
    every other in 0..history.entries.size { is_listed(result, history, job, other) }
  }

  var found = List<Overlap>()
  for job in 0..history.entries.size {
    for other in 0..history.entries.size {
      invariant every overlap in found { overlap.is_true_of(history) }
      invariant every done in 0..job {
        every its in 0..history.entries.size { is_listed(found, history, done, its) }
      }

      // Besides the earlier jobs' overlaps, it has this job's so far.
      invariant every done in 0..other { is_listed(found, history, job, done) }

      if overlap_of(history, job, other) is some(overlap) { found.push(overlap) }
    }
  }

  found.sorted_by(overlap => overlap.months.first)
}

spec fn is_listed(found: [Overlap], history: History, job: Int, other: Int) -> Bool {
  require 0 <= job < history.entries.size, 0 <= other < history.entries.size

  if overlap_of(history, job, other) is some(overlap) { found.has(overlap) }
}

fn overlap_of(history: History, job: Int, other: Int) -> Overlap? {
  require 0 <= job < history.entries.size, 0 <= other < history.entries.size

  spec work = history.entries[job]
  spec rest = history.entries[other]
  spec are_jobs = job < other and work.may_be_practice() and rest.may_be_practice()
  spec is_its_leave = work.may_be_practice() and rest.activity == :leave and work.runs_beside(rest)
  claim if result is some(it) {
    it.job == job and it.other == other and it.is_true_of(history)
  }

  // Each month that a job surely shares with another, or with leave from it, is given as sure.
  claim every month in work.period.start.last..=min(work.period.end.first, history.today) {
    if (are_jobs or is_its_leave) and rest.period.start.last <= month <= rest.period.end.first {
      result is some(it) and it.is_sure and it.months.has(month)
    }
  }

  (first, second) = (history.entries[job], history.entries[other])
  if not first.may_be_practice() { return none }
  is_beside = first.runs_beside(second) or history.is_leave_from_unknown_job(second)
  is_second_job = job < other and second.may_be_practice()
  if not (is_second_job or (is_beside and second.activity == :leave)) { return none }

  sure = first.period.core().shared_with(second.period.core())
  if sure.is_empty() and not is_beside { return none }
  possible = first.period.reach().shared_with(second.period.reach())
  months = history.career().shared_with(if sure.is_empty() { possible } else { sure })
  if months.is_empty() {
    none
  } else {
    Overlap { job, other, months, is_sure: not sure.is_empty() }
  }
}
