// What a total means. The claims are written in these terms, and none of it ever runs.
import ./months { Run }
import ./totals { Effect, Part }

// A `truth` is one way that things could really have been, with exact months for each part.
pub spec fn is_possible(parts: [Part], truth: [Run]) -> Bool {
  truth.size == parts.size and every i in 0..parts.size { parts[i].period.allows(truth[i]) }
}

// The truth in which each part was as early as it can be.
pub spec fn earliest(parts: [Part]) -> [Run] {
  parts.map(part => Run(part.period.start.first, part.period.end.first))
}

// The real total, from `from` to just before `to`. It counts months and not jobs, so a month that
// was worked in two jobs is counted once. If it's `generous`, the jobs that may add do, and
// neither a move nor the leave that may come off takes anything.
pub spec fn worked(parts: [Part], truth: [Run], generous: Bool, from: Int, to: Int) -> Int {
  range_list(from, to).count(month => is_worked(parts, truth, generous, month))
}

// Whether these months are in the frame, and every one of them was worked.
pub spec fn is_unbroken(parts: [Part], truth: [Run], generous: Bool, frame: Run, run: Run) -> Bool {
  frame.first <= run.first
    and run.last <= frame.last
    and every month in run.first..=run.last { is_worked(parts, truth, generous, month) }
}

// Whether this many months in a row were worked, somewhere in the frame.
pub spec fn has_run(parts: [Part], truth: [Run], generous: Bool, frame: Run, months: Int) -> Bool {
  months <= 0 or any first in frame.first..=frame.last + 1 - months {
    every month in first..first + months { is_worked(parts, truth, generous, month) }
  }
}

pub spec fn is_worked(parts: [Part], truth: [Run], generous: Bool, month: Int) -> Bool {
  if is_in(parts, truth, :removes, month) { return false }
  if not generous and is_in(parts, truth, :may_remove, month) { return false }
  if not generous and has_moved(parts, truth, month) { return false }
  is_in(parts, truth, :adds, month) or (generous and is_in(parts, truth, :may_add, month))
}

pub spec fn is_in(parts: [Part], truth: [Run], effect: Effect, month: Int) -> Bool {
  any i in 0..min(parts.size, truth.size) {
    parts[i].effect == effect and truth[i].first <= month <= truth[i].last
  }
}

spec fn has_moved(parts: [Part], truth: [Run], month: Int) -> Bool {
  any i in 0..min(parts.size, truth.size) {
    parts[i].moves_away and truth[i].first < month <= truth[i].last
  }
}

spec fn in_core(parts: [Part], effect: Effect, month: Int) -> Bool {
  any part in parts {
    part.effect == effect and part.period.start.last <= month <= part.period.end.first
  }
}

spec fn in_reach(parts: [Part], effect: Effect, month: Int) -> Bool {
  any part in parts {
    part.effect == effect and part.period.start.first <= month <= part.period.end.last
  }
}

spec fn may_be_away(parts: [Part], month: Int) -> Bool {
  in_reach(parts, :removes, month) or in_reach(parts, :may_remove, month) or any part in parts {
    part.moves_away and part.period.start.first < month <= part.period.end.last
  }
}

// The months that were worked however the dates are read.
pub spec fn sure_count(parts: [Part], from: Int, to: Int) -> Int {
  range_list(from, to).count(month => {
    in_core(parts, :adds, month) and not may_be_away(parts, month)
  })
}

// The months that some job may cover, and that weren't surely spent on leave from it.
pub spec fn possible_count(parts: [Part], from: Int, to: Int) -> Int {
  range_list(from, to).count(month => {
    may_be_in_job = in_reach(parts, :adds, month) or in_reach(parts, :may_add, month)
    may_be_in_job and not in_core(parts, :removes, month)
  })
}

// The months that were surely in a job, whether at work or on leave.
pub spec fn employed_count(parts: [Part], from: Int, to: Int) -> Int {
  range_list(from, to).count(month => in_core(parts, :adds, month))
}

pub spec fn removable_count(parts: [Part], from: Int, to: Int) -> Int {
  range_list(from, to).count(month => may_be_away(parts, month))
}
