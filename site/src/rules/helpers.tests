import ./entry { Activity, Entry, Ward }
import ./history { History }
import ./months { Run, month_of }
import ./period { Length, Period, between, fitted }
import ./totals { Part }

pub fn exactly(year: Int, number: Int) -> Run {
  Run(month_of(year, number), month_of(year, number))
}

pub fn dated(start: Run, end: Run) -> Period { between(start, end) else panic("out of order") }

// A period such as "six months in 2019".
pub fn months_in(count: Int, window: Run) -> Period {
  fitted(window, window, Length { least: count, most: count }) else panic("too long")
}

pub fn on_ward(ward: Ward, start: Run, end: Run) -> Entry {
  Entry { period: dated(start, end), activity: :nursing, wards: [ward] }
}

pub fn doing(activity: Activity, start: Run, end: Run) -> Entry {
  Entry { period: dated(start, end), activity }
}

// Every way to read these parts' dates. Each has the real months of each part.
pub fn every_reading(parts: [Part]) -> List<List<Run>> {
  var readings: List<List<Run>> = [[]]
  for part in parts {
    readings = readings.flat_map(chosen => readings_of(part.period).map(run => chosen + [run]))
  }

  readings
}

fn readings_of(period: Period) -> List<Run> {
  var runs = List<Run>()
  for first in period.start.first..=period.start.last {
    for last in period.end.first..=period.end.last {
      if period.length.least <= last - first + 1 <= period.length.most {
        runs.push(Run(first, last))
      }
    }
  }

  runs
}

// In these tests, it's June 2026.
pub fn history_of(take entries: List<Entry>) -> History {
  History { entries, today: month_of(2026, 6) }
}
