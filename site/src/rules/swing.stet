// How much a total depends on one vague date.
import ./entry { Scope }
import ./history { History, Total }
import ./months { Month, Run }
import ./period { Period, fitted }

pub type Edge = start | end

pub fn window_of(period: Period, edge: Edge) -> Run {
  if edge == :start { period.start } else { period.end }
}

// How many months the total moves between the earliest and the latest reading of an entry's date.
pub fn swing(history: History, scope: Scope, entry: Int, edge: Edge) -> Int {
  // Most dates have nothing to do with a given ward, and this runs at every key.
  if history.parts(scope)[entry].effect == :no_effect { return 0 }

  window = window_of(history.entries[entry].period, edge)
  early = total_if_pinned(history, scope, entry, edge, window.first)
  late = total_if_pinned(history, scope, entry, edge, window.last)
  max((early.lowest - late.lowest).abs(), (early.highest - late.highest).abs())
}

fn total_if_pinned(
  take history: History,
  scope: Scope,
  entry: Int,
  edge: Edge,
  month: Month,
) -> Total {
  edit period = history.entries[entry].period
  pinned = match edge {
    :start => fitted(Run(month, month), period.end, period.length)
    :end => fitted(period.start, Run(month, month), period.length)
  }

  period = pinned else panic("a fitted period allows every month of its windows")
  history.total(scope)
}
