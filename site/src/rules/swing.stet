// How much a total depends on one vague date.
import ./entry { Scope }
import ./gaps
import ./history { History, Total }
import ./months { Month, Run }
import ./period { Period, starting }
import ./pinning { Edge, window_of, with_date_pinned }

// How many months the total moves between one reading of an entry's date and another.
pub fn swing(history: History, scope: Scope, entry: Int, edge: Edge) -> Int {
  // Most dates have nothing to do with a given ward, and this runs at every key. But the date of
  // some time away or a move may put it inside a job.
  told = history.entries[entry]
  if not told.may_count(scope) and not told.is_time_away() and not history.moves_away(told, scope) {
    return 0
  }

  swing_of(history, entry, edge, answered => answered.total(scope))
}

// The same for the months by which the gaps run over a limit.
pub fn gap_swing(history: History, limit: Int, entry: Int, edge: Edge) -> Int {
  swing_of(history, entry, edge, answered => Total {
    lowest: months_over(limit, gaps.unexplained(answered)),
    highest: months_over(limit, gaps.at_their_widest(answered)),
  })
}

fn months_over(limit: Int, runs: [Run]) -> Int { runs.sum(run => max(0, run.length() - limit)) }

fn swing_of(history: History, entry: Int, edge: Edge, total_of: fn(History) -> Total) -> Int {
  told = history.entries[entry]

  // An answer takes the place of the year in "105 days in 2021", so they may then run on past it.
  var asked = copy history
  if edge == :start and has_length(told.period) {
    asked.entries[entry].period =
      starting(told.period.start, told.period.length) else panic("any length fits")
  }

  totals = months_to_try(told.period, edge)
    .map(month => total_of(with_date_pinned(copy asked, entry, edge, month)))
  max(spread(totals.map(it => it.lowest)), spread(totals.map(it => it.highest)))
}

// A period between two dates only grows or shrinks, so the earliest and the latest month will do.
// One with a length slides, and may be clear of the other jobs only in the middle.
fn months_to_try(period: Period, edge: Edge) -> List<Month> {
  claim result.size > 0 and every month in result { window_of(period, edge).has(month) }

  window = window_of(period, edge)
  if not has_length(period) { return [window.first, window.last] }
  List.filled_by(window.length(), at => window.first + at)
}

fn has_length(period: Period) -> Bool {
  period.length.least > 1 or period.length.most < period.reach().length()
}

fn spread(counts: [Int]) -> Int {
  sorted = counts.sorted()
  sorted[sorted.size - 1] - sorted[0]
}
