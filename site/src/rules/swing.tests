import ./entry { Entry }
import ./helpers { dated, exactly, history_of, months_in, on_ward }
import ./months { Run, whole_year }

test "a date matters only where no other job covers it" {
  history = history_of([
    on_ward(:emergency, whole_year(2016), whole_year(2019)),
    on_ward(:dialysis, exactly(2019, 5), exactly(2022, 1)),
  ])
  expect swing(history, Scope {}, 0, :start) == 11
  expect swing(history, Scope {}, 0, :end) == 3
  expect swing(history, Scope { wards: [:emergency] }, 0, :end) == 11
  expect swing(history, Scope { wards: [:dialysis] }, 0, :end) == 0
}

test "a short job's date matters even if another job hides it at each end of its year" {
  history = history_of([
    on_ward(:emergency, exactly(2018, 1), exactly(2019, 3)),
    Entry { period: months_in(3, whole_year(2019)), activity: :nursing },
    on_ward(:emergency, exactly(2019, 10), exactly(2020, 5)),
  ])
  expect swing(history, Scope {}, 1, :start) == 3
}

type Few = Int where 0 <= it <= 11

data Sketch { start: Few, slack: Few, extra: Few, has_length: Bool }

fn Sketch.job(self) -> Entry {
  (start, end) = (Run(@start, @start + @slack), Run(@start + @extra, @start + @extra + @slack))
  period = if @has_length {
    months_in(1 + @extra, Run(start.first, end.last))
  } else {
    dated(start, end)
  }

  Entry { period, activity: :nursing }
}

test "among exact jobs, a date's swing is the most that two answers differ by" (
  vague: Sketch,
  others: (Sketch, Sketch),
  edge: Edge,
) {
  exact = [others.0, others.1].map(it => Sketch { ..it, slack: 0 }.job())
  history = History { entries: [vague.job()] + exact, today: 24 }
  window = window_of(vague.job().period, edge)
  totals = List.filled_by(
    window.length(),
    at => with_date_pinned(history, 0, edge, window.first + at).total(Scope {}),
  )
  moves = totals.flat_map(a => totals.map(b => max(a.lowest - b.lowest, a.highest - b.highest)))
  expect swing(history, Scope {}, 0, edge) == moves.max()
}
