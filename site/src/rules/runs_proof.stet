// The lemmas behind the claims in runs.stet. Each range here stops just before `to`.
import ./months { Run }
import ./totals { Part }
import ./totals_proof { ceiling_after_run, room, total_room }
import ./truth { has_run, is_in, is_possible, is_unbroken, is_worked }

// However the dates are read, this many months in a row were worked.
pub spec fn is_run_floor(parts: [Part], frame: Run, months: Int) -> Bool {
  every real: List<Run> {
    if is_possible(parts, real) { has_run(parts, real, false, frame, months) }
  }
}

// However they're read, no more than this many were.
pub spec fn is_run_ceiling(parts: [Part], frame: Run, months: Int) -> Bool {
  every real: List<Run> {
    every run: Run {
      if is_possible(parts, real) and is_unbroken(parts, real, true, frame, run) {
        run.last - run.first + 1 <= months
      }
    }
  }
}

// These months, less the time away, are too many to cut into pieces that are all shorter.
pub spec fn leaves_piece(parts: [Part], window: Run, employed: Int, months: Int) -> Bool {
  (months - 1) * (1 + parts.count(part => part.may_break(window)))
    < employed - total_room(parts, :away, window.first, window.last + 1)
}

// A run could start in more months than the time away can spoil, so one of those is left.
pub proof fn piece_is_worked(
  parts: [Part],
  real: [Run],
  frame: Run,
  window: Run,
  from: Int,
  to: Int,
  months: Int,
) {
  require is_possible(parts, real), months >= 1, leaves_piece(parts, window, to - from, months)
  require frame.first <= window.first <= from, to - 1 <= window.last <= frame.last
  require every month in from..to { is_in(parts, real, :adds, month) }

  spec end = to - months + 1
  claim has_run(parts, real, false, frame, months)

  spoiled_fits(parts, real, window, months, parts.size, from, end)

  // Fewer starts are spoiled than there are.
  prove spoiled(parts, real, months, parts.size, from, end) < end - from
  one_is_left(parts, real, months, from, end)
}

proof fn one_is_left(parts: [Part], real: [Run], months: Int, from: Int, to: Int) {
  require from <= to, spoiled(parts, real, months, parts.size, from, to) < to - from
  claim any start in from..to { not is_spoiled(parts, real, months, parts.size, start) }
  decreases to - from

  if from < to and is_spoiled(parts, real, months, parts.size, to - 1) {
    one_is_left(parts, real, months, from, to - 1)
  }
}

// Whether one of the first n parts breaks a run of this many months from `start`.
spec fn is_spoiled(parts: [Part], real: [Run], months: Int, n: Int, start: Int) -> Bool {
  any i in 0..min(n, min(parts.size, real.size)) {
    first = real[i].first + parts[i].skipped(:away)
    parts[i].is_among(:away) and first <= real[i].last and first - months < start <= real[i].last
  }
}

spec fn spoiled(parts: [Part], real: [Run], months: Int, n: Int, from: Int, to: Int) -> Int {
  range_list(from, to).count(start => is_spoiled(parts, real, months, n, start))
}

// Each spell away spoils a start for each of its own months, and those just before it.
proof fn spoiled_fits(
  parts: [Part],
  real: [Run],
  window: Run,
  months: Int,
  n: Int,
  from: Int,
  to: Int,
) {
  require is_possible(parts, real), 0 <= n <= parts.size, months >= 1
  require window.first <= from < to, to + months - 2 <= window.last
  claim spoiled(parts, real, months, n, from, to)
    <= parts[..n].sum(part => room(part, :away, window.first, window.last + 1))
      + (months - 1) * parts[..n].count(part => part.may_break(window))
  decreases n

  if n > 0 {
    spoiled_fits(parts, real, window, months, n - 1, from, to)
    one_more_spoils(parts, real, months, n - 1, from, to)
  }
}

proof fn one_more_spoils(parts: [Part], real: [Run], months: Int, i: Int, from: Int, to: Int) {
  require real.size == parts.size, 0 <= i < parts.size, from <= to

  spec first = real[i].first + parts[i].skipped(:away)
  spec shared = max(0, min(to, real[i].last + 1) - max(from, first - months + 1))
  spec added = if parts[i].is_among(:away) and first <= real[i].last { shared } else { 0 }
  claim spoiled(parts, real, months, i + 1, from, to)
    <= spoiled(parts, real, months, i, from, to) + added

  decreases to - from

  if from < to { one_more_spoils(parts, real, months, i, from, to - 1) }
}

// Months that were all worked are no more than the jobs have room for.
pub proof fn run_fits_jobs(parts: [Part], real: [Run], from: Int, to: Int) {
  require is_possible(parts, real), from <= to
  require every month in from..to { is_worked(parts, real, true, month) }
  claim to - from <= total_room(parts, :jobs, from, to)

  ceiling_after_run(parts, from, from, to, 0)
}

// A run that's sure with some parts and more leave is possible with parts that are no stricter.
pub proof fn floor_is_below_ceiling(
  strict: [Part],
  spells: [Part],
  lax: [Part],
  real: [Run],
  frames: (Run, Run),
  floor: Int,
  ceiling: Int,
) {
  require is_run_floor(strict + spells, frames.0, floor), is_run_ceiling(lax, frames.1, ceiling)
  require is_possible(strict, real), is_possible(lax, real), ceiling >= 0
  require strict.size + spells.size <= Size.max_items()
  require frames.0.last == frames.1.last, every part in spells { part.effect == :may_remove }
  require every at, part in strict {
    (part.effect != :adds or lax[at].effect == :adds)
      and (lax[at].effect != :removes or part.effect is :removes | :may_remove)
      and frames.1.first <= max(frames.0.first, real[at].first)
  }

  spec whole = real + spells.map(part => Run(part.period.start.first, part.period.end.first))
  claim floor <= ceiling

  prove is_possible(strict + spells, whole)

  no_run_is_longer(lax, real, frames.1, floor, ceiling)
}

pub proof fn no_run_is_longer(parts: [Part], real: [Run], frame: Run, months: Int, ceiling: Int) {
  require is_possible(parts, real), is_run_ceiling(parts, frame, ceiling), ceiling >= 0
  claim if has_run(parts, real, true, frame, months) { months <= ceiling }

  prove every first in frame.first..=frame.last + 1 - months {
    if months > 0 and every month in first..first + months { is_worked(parts, real, true, month) } {
      is_unbroken(parts, real, true, frame, Run(first, first + months - 1))
    }
  }
}
