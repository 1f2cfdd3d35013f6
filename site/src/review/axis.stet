// Where months go on a timeline. Every timeline on the page has the same axis.
import ../lists { positions_in }
import ../rules/entry { Entry }
import ../rules/history { History }
import ../rules/months { Run, month_of, year_of }

pub data Axis { months: Run }

// These are percentages of the timeline's width.
pub data Place { left: F64, width: F64 }

pub data Tick { key year: Int, left: F64 }

// It runs from a January to today, and shows at least a year.
pub fn Axis.new(history: History) -> Axis {
  first_year = min(year_of(history.career().first), year_of(history.today) - 1)
  Axis { months: Run(month_of(first_year, 1), history.today) }
}

pub fn Axis.place(self, run: Run) -> Place {
  shown = @months.shared_with(run)
  Place { left: @percent(shown.first - @months.first), width: @percent(shown.length()) }
}

fn Axis.percent(self, count: Int) -> F64 {
  (F64(count) * 10_000.0 / F64(@months.length())).round() / 100.0
}

// Evenly spaced years, leaving out one that's too near the end for its label to fit.
pub fn Axis.ticks(self, most: Int) -> List<Tick> {
  (first, last) = (year_of(@months.first), year_of(@months.last))
  var ticks = List<Tick>(), year = first
  while year <= last {
    ticks.push(Tick { year, left: @percent(month_of(year, 1) - @months.first) })
    year += (last - first + 1).ceil_div(most)
  }

  ticks.filter(tick => tick.left <= 100.0 - 70.0 / F64(most))
}

// Gives each entry the first lane in which nothing runs beside it. The longest go first, so that
// the top lane is the main line of the career.
pub fn lanes_of(entries: [Entry]) -> List<Int> {
  var lanes = List.filled(entries.size, 0), placed = List<Int>()
  longest_first = positions_in(entries).sorted_by(at => -entries[at].period.core().length())
  for at in longest_first {
    taken =
      placed.filter(other => entries[other].runs_beside(entries[at])).map(other => lanes[other])
    while taken.has(lanes[at]) { lanes[at] += 1 }
    placed.push(at)
  }

  lanes
}
