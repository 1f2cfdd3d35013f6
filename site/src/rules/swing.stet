// How much a total depends on one vague date.
import ./entry { Scope }
import ./history { History }
import ./pinning { Edge, window_of, with_date_pinned }

// How many months the total moves between the earliest and the latest reading of an entry's date.
pub fn swing(history: History, scope: Scope, entry: Int, edge: Edge) -> Int {
  // Most dates have nothing to do with a given ward, and this runs at every key.
  if history.parts(scope)[entry].effect == :no_effect { return 0 }

  window = window_of(history.entries[entry].period, edge)
  early = with_date_pinned(history, entry, edge, window.first).total(scope)
  late = with_date_pinned(history, entry, edge, window.last).total(scope)
  max((early.lowest - late.lowest).abs(), (early.highest - late.highest).abs())
}
