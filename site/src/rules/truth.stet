// What a total means. The claims are written in these terms, and none of it ever runs.
import ./months { Run }
import ./totals { Effect, Part }

// A `truth` is one way that things could really have been, with exact months for each part.
pub spec fn is_possible(parts: [Part], truth: [Run]) -> Bool {
  truth.size == parts.size and every i in 0..parts.size { parts[i].period.allows(truth[i]) }
}

// The real total, from `from` to just before `to`. It counts months and not jobs, so a month that
// was worked in two jobs is counted once. `doubtful` says whether jobs that only may qualify do.
pub spec fn worked(parts: [Part], truth: [Run], doubtful: Bool, from: Int, to: Int) -> Int {
  range_list(from, to).count(month => is_worked(parts, truth, doubtful, month))
}

spec fn is_worked(parts: [Part], truth: [Run], doubtful: Bool, month: Int) -> Bool {
  if is_in(parts, truth, :removes, month) { return false }
  is_in(parts, truth, :adds, month) or (doubtful and is_in(parts, truth, :may_add, month))
}

spec fn is_in(parts: [Part], truth: [Run], effect: Effect, month: Int) -> Bool {
  any i in 0..min(parts.size, truth.size) {
    parts[i].effect == effect and truth[i].first <= month <= truth[i].last
  }
}
