// The lowest and highest length of the longest run of months that some periods leave unbroken.
import ./months { Month, Run }
import ./runs_proof { is_run_ceiling, is_run_floor, leaves_piece, piece_is_worked, run_fits_jobs }
import ./totals { Part, is_employed, longest_end_to_end }
import ./truth { has_run, is_possible, is_unbroken, is_worked }

// No month outside `frame` is counted.
pub fn lowest(parts: [Part], frame: Run) -> Int {
  claim result >= 0 and is_run_floor(parts, frame, result)

  var best = 0
  for stretch in frame.runs_where(month => is_employed(parts, month)) {
    invariant best >= 0 and is_run_floor(parts, frame, best)

    for window in windows_in(parts, stretch) {
      if window.length() > best { best = max(best, run_in_sure_months(parts, frame, window)) }
    }
  }

  for at in 0..parts.size { best = max(best, run_in_job(parts, frame, at)) }

  best
}

fn run_in_sure_months(parts: [Part], frame: Run, window: Run) -> Int {
  proved require not window.is_empty()
  proved require every month in window.first..=window.last {
    frame.has(month) and is_employed(parts, month)
  }

  claim is_run_floor(parts, frame, result)

  months = longest_piece(parts, window, window.length())
  prove every real: List<Run> {
    if months > 0 and is_possible(parts, real) { has_run(parts, real, false, frame, months) }
  } by {
    piece_is_worked(parts, real, frame, window, window.first, window.last + 1, months)
  }

  months
}

// A job of known length is a run, though it may have no sure month.
fn run_in_job(parts: [Part], frame: Run, at: Int) -> Int {
  require 0 <= at < parts.size
  claim is_run_floor(parts, frame, result)

  period = parts[at].period
  if parts[at].effect != :adds or period.end.last > frame.last { return 0 }
  window = period.reach().shared_with(frame)
  months = longest_piece(parts, window, period.least_from(frame.first))
  prove every real: List<Run> {
    if months > 0 and is_possible(parts, real) { has_run(parts, real, false, frame, months) }
  } by {
    spec from = max(frame.first, real[at].first)
    piece_is_worked(parts, real, frame, window, from, real[at].last + 1, months)
  }

  months
}

// The parts of a stretch that are worth trying, which stop just short of some time away.
fn windows_in(parts: [Part], stretch: Run) -> List<Run> {
  claim every window in result {
    stretch.first <= window.first and window.last <= stretch.last
  }

  var firsts = Set.of([stretch.first]), lasts = Set.of([stretch.last])
  for part in parts {
    if part.may_break(stretch) {
      firsts.add(part.reach(:away).last + 1)
      lasts.add(part.reach(:away).first - 1)
    }
  }

  var windows = List<Run>()
  for first in firsts {
    for last in lasts { windows.push(Run(first, last).shared_with(stretch)) }
  }

  windows
}

// Somewhere in `window` are `employed` months in a row. Each spell away takes some of them and cuts
// the rest once more, and the longest piece is shortest when they're all equal.
fn longest_piece(parts: [Part], window: Run, employed: Int) -> Int {
  claim leaves_piece(parts, window, employed, result)

  left = employed - longest_end_to_end(parts, :away, window)
  left.ceil_div(1 + parts.count(part => part.may_break(window)))
}

pub fn highest(parts: [Part], frame: Run) -> Int {
  claim result >= 0 and is_run_ceiling(parts, frame, result)

  // No run that reaches `last` can have begun before `first`.
  var first = frame.first, longest = 0
  for last in frame.first..frame.last + 1 {
    invariant longest >= 0 and none_is_longer(parts, frame, last, longest)
    invariant first <= last and none_begins_before(parts, frame, first, last)

    while first <= last and not may_be_unbroken(parts, Run(first, last)) { first += 1 }

    longest = max(longest, last + 1 - first)
  }

  longest
}

// Of the runs that end before `last`.
spec fn none_is_longer(parts: [Part], frame: Run, last: Int, longest: Int) -> Bool {
  every real: List<Run> {
    every run: Run {
      if is_possible(parts, real) and is_unbroken(parts, real, true, frame, run) {
        run.last - run.first + 1 <= longest or last <= run.last
      }
    }
  }
}

spec fn none_begins_before(parts: [Part], frame: Run, first: Int, last: Int) -> Bool {
  every real: List<Run> {
    every run: Run {
      if is_possible(parts, real) and is_unbroken(parts, real, true, frame, run) {
        first <= run.first or run.last < last
      }
    }
  }
}

// A job has to reach its last month, leave has to fit outside it, and where a job is too short for
// its own part of it, others have to fill that.
fn may_be_unbroken(parts: [Part], run: Run) -> Bool {
  require run.first <= run.last
  claim every real: List<Run> {
    if is_possible(parts, real) and is_unbroken(parts, real, true, run, run) { result }
  }

  for at in 0..parts.size {
    if not leaves_room(parts, at, run) { return false }
  }

  parts.any(part => part.is_among(:jobs) and part.period.reach().has(run.last))
}

fn leaves_room(parts: [Part], at: Int, run: Run) -> Bool {
  require 0 <= at < parts.size, run.first <= run.last
  claim every real: List<Run> {
    if is_possible(parts, real) and is_unbroken(parts, real, true, run, run) { result }
  }

  part = parts[at]
  (period, shared) = (part.period, part.period.reach().shared_with(run))
  prove every real: List<Run> {
    if is_possible(parts, real) and part.effect == :removes {
      not is_worked(parts, real, true, max(run.first, real[at].first)) or real[at].last < run.first
    }
  }

  if part.effect == :removes {
    return period.end.first < run.first or run.last < period.start.last
  }

  if not part.is_among(:jobs) or shared.length() <= period.length.most { return true }

  (room, to) = (longest_end_to_end(parts, :jobs, shared), shared.last + 1)
  prove every real: List<Run> {
    if is_possible(parts, real) and is_unbroken(parts, real, true, run, run) {
      shared.length() <= room
    }
  } by {
    run_fits_jobs(parts, real, shared.first, to)
  }

  shared.length() <= room
}
