// The lowest and highest length of the longest run of months that some periods leave unbroken.
import ./months { Month, Run }
import ./totals { Part, is_employed, longest_end_to_end }
import ./truth { has_run, is_possible, is_unbroken }

// No month outside `frame` is counted.
pub fn lowest(parts: [Part], frame: Run) -> Int {
  claim result >= 0
  claim every real: List<Run> {
    if is_possible(parts, real) { has_run(parts, real, false, frame, result) }
  }

  var best = 0
  for stretch in frame.runs_where(month => is_employed(parts, month)) {
    for window in windows_in(parts, stretch) {
      if window.length() > best {
        best = max(best, longest_piece(parts, window, window.length()))
      }
    }
  }

  // A job of known length is a run, though it may have no sure month.
  for part in parts {
    if part.effect == :adds and part.period.end.last <= frame.last {
      window = part.period.reach().shared_with(frame)
      best = max(best, longest_piece(parts, window, part.period.least_from(frame.first)))
    }
  }

  best
}

// The parts of a stretch that are worth trying, which stop just short of some time away.
fn windows_in(parts: [Part], stretch: Run) -> List<Run> {
  var firsts = Set.of([stretch.first]), lasts = Set.of([stretch.last])
  for part in parts {
    if part.may_break(stretch) {
      firsts.add(part.reach(:away).last + 1)
      lasts.add(part.reach(:away).first - 1)
    }
  }

  var windows = List<Run>()
  for first in firsts {
    for last in lasts { windows.push(Run(first, last).shared_with(stretch)) }
  }

  windows
}

// Somewhere in `window` are `employed` months in a row. Each spell away takes some of them and cuts
// the rest once more, and the longest piece is shortest when they're all equal.
fn longest_piece(parts: [Part], window: Run, employed: Int) -> Int {
  left = employed - longest_end_to_end(parts, :away, window)
  left.ceil_div(1 + parts.count(part => part.may_break(window)))
}

pub fn highest(parts: [Part], frame: Run) -> Int {
  claim result >= 0
  claim every real: List<Run> {
    every run: Run {
      if is_possible(parts, real) and is_unbroken(parts, real, true, frame, run) {
        run.length() <= result
      }
    }
  }

  // No run that reaches `last` can have begun before `first`.
  var first = frame.first, longest = 0
  for last in frame.first..frame.last + 1 {
    while first <= last and not may_be_unbroken(parts, Run(first, last)) { first += 1 }
    longest = max(longest, last + 1 - first)
  }

  longest
}

// A job has to reach its last month, leave has to fit outside it, and where a job is too short for
// its own part of it, others have to fill that.
fn may_be_unbroken(parts: [Part], run: Run) -> Bool {
  parts.any(part => part.is_among(:jobs) and part.period.reach().has(run.last))
    and parts.all(part => {
      (period, shared) = (part.period, part.period.reach().shared_with(run))
      if part.effect == :removes {
        return period.end.first < run.first or run.last < period.start.last
      }

      not part.is_among(:jobs)
        or shared.length() <= period.length.most
        or shared.length() <= longest_end_to_end(parts, :jobs, shared)
    })
}
