// The lemmas behind the claims in totals.stet. Each range here stops just before `to`.
import ./months { Run }
import ./totals { Group, Part }
import ./truth { employed_count, is_possible, possible_count, removable_count, sure_count, worked }

// The most months of a range that one part of a group can cover.
pub spec fn room(part: Part, group: Group, from: Int, to: Int) -> Int {
  (period, skipped) = (part.period, part.skipped(group))
  shared = min(to, period.end.last + 1) - max(from, period.start.first + skipped)
  if part.is_among(group) { max(0, min(shared, period.length.most - skipped)) } else { 0 }
}

pub spec fn total_room(parts: [Part], group: Group, from: Int, to: Int) -> Int {
  parts.sum(part => room(part, group, from, to))
}

pub spec fn is_floor(parts: [Part], from: Int, to: Int, floor: Int) -> Bool {
  every real: List<Run> {
    if is_possible(parts, real) { floor <= worked(parts, real, false, from, to) }
  }
}

pub spec fn is_ceiling(parts: [Part], from: Int, to: Int, ceiling: Int) -> Bool {
  every real: List<Run> {
    if is_possible(parts, real) { ceiling >= worked(parts, real, true, from, to) }
  }
}

pub proof fn floor_after_month(parts: [Part], from: Int, month: Int, floor: Int) {
  require from <= month, is_floor(parts, from, month, floor)
  claim is_floor(parts, from, month + 1, floor + sure_count(parts, month, month + 1))
}

pub proof fn ceiling_after_month(parts: [Part], from: Int, month: Int, ceiling: Int) {
  require from <= month, is_ceiling(parts, from, month, ceiling)
  claim is_ceiling(parts, from, month + 1, ceiling + possible_count(parts, month, month + 1))
}

// A job adds at least its shortest length to what came before its reach, less any leave.
pub proof fn floor_after_job(parts: [Part], from: Int, i: Int, floor: Int) {
  require 0 <= i < parts.size, parts[i].effect == :adds

  spec first = max(from, parts[i].period.start.first)
  spec to = parts[i].period.end.last + 1
  spec away = min(removable_count(parts, first, to), total_room(parts, :away, first, to))
  spec raised = floor + parts[i].period.least_from(from) - away

  require from <= first <= to, is_floor(parts, from, first, floor)

  claim is_floor(parts, from, to, raised)

  prove every real: List<Run> {
    if is_possible(parts, real) { raised <= worked(parts, real, false, from, to) }
  } by {
    job_is_worked(parts, real, i, first, to)
    leave_fits(parts, real, first, to)
  }
}

// The months of a range that were surely in a job add to what came before it, less any leave.
pub proof fn floor_after_run(parts: [Part], from: Int, first: Int, to: Int, floor: Int) {
  spec away = min(removable_count(parts, first, to), total_room(parts, :away, first, to))
  spec raised = floor + employed_count(parts, first, to) - away

  require from <= first <= to, is_floor(parts, from, first, floor)

  claim is_floor(parts, from, to, raised)

  prove every real: List<Run> {
    if is_possible(parts, real) { raised <= worked(parts, real, false, from, to) }
  } by {
    employed_is_worked(parts, real, first, to)
    leave_fits(parts, real, first, to)
  }
}

// Some leave keeps at least its shortest length of its reach from being worked.
pub proof fn ceiling_after_leave(parts: [Part], from: Int, i: Int, ceiling: Int) {
  require 0 <= i < parts.size, parts[i].effect == :removes

  spec first = max(from, parts[i].period.start.first)
  spec to = parts[i].period.end.last + 1
  spec raised = ceiling + to - first - parts[i].period.least_from(from)

  require from <= first <= to, is_ceiling(parts, from, first, ceiling)

  claim is_ceiling(parts, from, to, raised)

  prove every real: List<Run> {
    if is_possible(parts, real) { raised >= worked(parts, real, true, from, to) }
  } by {
    leave_is_not_worked(parts, real, i, first, to)
  }
}

// The jobs can't add more in a range than each has room for.
pub proof fn ceiling_after_run(parts: [Part], from: Int, first: Int, to: Int, ceiling: Int) {
  spec raised = ceiling + total_room(parts, :jobs, first, to)

  require from <= first <= to, is_ceiling(parts, from, first, ceiling)

  claim is_ceiling(parts, from, to, raised)

  prove every real: List<Run> {
    if is_possible(parts, real) { raised >= worked(parts, real, true, from, to) }
  } by {
    covered_fits(parts, real, :jobs, parts.size, first, to)
  }
}

// Each month of a job was either worked, or spent on leave.
proof fn job_is_worked(parts: [Part], real: [Run], i: Int, from: Int, to: Int) {
  require is_possible(parts, real), 0 <= i < parts.size, parts[i].effect == :adds
  require from <= to
  claim worked(parts, real, false, from, to) + covered(parts, real, :away, parts.size, from, to)
    >= min(to, real[i].last + 1) - max(from, real[i].first)
  decreases to - from

  if from < to { job_is_worked(parts, real, i, from, to - 1) }
}

// So was each month that was surely in some job.
proof fn employed_is_worked(parts: [Part], real: [Run], from: Int, to: Int) {
  require is_possible(parts, real), from <= to
  claim worked(parts, real, false, from, to) + covered(parts, real, :away, parts.size, from, to)
    >= employed_count(parts, from, to)
  decreases to - from

  if from < to { employed_is_worked(parts, real, from, to - 1) }
}

proof fn leave_is_not_worked(parts: [Part], real: [Run], i: Int, from: Int, to: Int) {
  require is_possible(parts, real), 0 <= i < parts.size, parts[i].effect == :removes
  require from <= to
  claim worked(parts, real, true, from, to)
      + max(0, min(to, real[i].last + 1) - max(from, real[i].first))
    <= to - from
  decreases to - from

  if from < to { leave_is_not_worked(parts, real, i, from, to - 1) }
}

proof fn leave_fits(parts: [Part], real: [Run], from: Int, to: Int) {
  require is_possible(parts, real), from <= to

  spec away = covered(parts, real, :away, parts.size, from, to)
  claim away <= removable_count(parts, from, to)
  claim away <= total_room(parts, :away, from, to)

  covered_fits(parts, real, :away, parts.size, from, to)
}

// The months that a group covers, among the first n parts.
spec fn covered(parts: [Part], real: [Run], group: Group, n: Int, from: Int, to: Int) -> Int {
  range_list(from, to).count(month => any i in 0..min(n, min(parts.size, real.size)) {
    parts[i].is_among(group) and real[i].first + parts[i].skipped(group) <= month <= real[i].last
  })
}

proof fn covered_fits(parts: [Part], real: [Run], group: Group, n: Int, from: Int, to: Int) {
  require is_possible(parts, real), 0 <= n <= parts.size, from <= to
  claim covered(parts, real, group, n, from, to)
    <= parts[..n].sum(part => room(part, group, from, to))
  decreases n

  if n > 0 {
    covered_fits(parts, real, group, n - 1, from, to)
    one_more_covers(parts, real, group, n - 1, from, to)
  }
}

proof fn one_more_covers(parts: [Part], real: [Run], group: Group, i: Int, from: Int, to: Int) {
  require real.size == parts.size, 0 <= i < parts.size, from <= to

  spec first = real[i].first + parts[i].skipped(group)
  spec shared = max(0, min(to, real[i].last + 1) - max(from, first))
  spec added = if parts[i].is_among(group) { shared } else { 0 }
  claim covered(parts, real, group, i + 1, from, to)
    <= covered(parts, real, group, i, from, to) + added

  decreases to - from

  if from < to { one_more_covers(parts, real, group, i, from, to - 1) }
}
