import ./helpers { dated, every_reading, exactly, months_in }
import ./months { month_of, whole_year }
import ./period { Length, fitted }

fn job(period: Period) -> Part { Part { period, effect: :adds } }

fn leave(period: Period) -> Part { Part { period, effect: :removes } }

fn both(parts: [Part]) -> (Int, Int) {
  frame = Run(month_of(2010, 1), month_of(2026, 6))
  (lowest(parts, frame), highest(parts, frame))
}

test "no jobs add up to nothing" { expect both([]) == (0, 0) }

test "a month in two jobs counts once" {
  first = job(dated(exactly(2018, 1), exactly(2019, 12)))
  second = job(dated(exactly(2019, 7), exactly(2020, 6)))
  expect both([second, first]) == (30, 30)
  expect both([first, first]) == (24, 24)
}

test "bare years give a range" {
  expect both([job(dated(whole_year(2015), whole_year(2018)))]) == (26, 48)
  expect both([job(dated(whole_year(2015), whole_year(2015)))]) == (1, 12)
}

test "a job of known length counts in full wherever it fell, unless it may be inside another" {
  six_months = job(months_in(6, whole_year(2019)))
  expect both([six_months]) == (6, 6)
  expect both([six_months, job(dated(exactly(2018, 1), exactly(2019, 4)))]) == (18, 22)
  expect both([six_months, job(dated(exactly(2018, 1), exactly(2020, 12)))]) == (36, 36)
}

test "leave comes off a job" {
  two_years = job(dated(exactly(2018, 1), exactly(2019, 12)))
  expect both([two_years, leave(dated(exactly(2019, 3), exactly(2019, 6)))]) == (20, 20)
}

test "months after the frame don't count" {
  expect both([job(dated(exactly(2026, 1), exactly(2090, 1)))]) == (6, 6)
  expect both([job(months_in(6, whole_year(2030)))]) == (0, 0)
}

type Early = Int where 0 <= it <= 12
type Slack = Int where 0 <= it <= 2

type Sketch { start: Early, start_slack: Slack, extra: Early, length_slack: Slack, effect: Effect }

fn Sketch.part(self) -> Part {
  length = Length { least: 1 + @extra / 2, most: 1 + @extra / 2 + @length_slack }
  period = fitted(Run(@start, @start + @start_slack * 2), Run(0, 40), length) else panic("no fit")
  Part { period, effect: @effect }
}

fn every_total(parts: [Part], generous: Bool, frame: Run) -> List<Int> {
  every_reading(parts).map(runs => count_by_hand(parts, runs, generous, frame))
}

fn count_by_hand(parts: [Part], runs: [Run], generous: Bool, frame: Run) -> Int {
  var in_job = Set<Int>(), away = Set<Int>()
  for i, part in parts {
    for month in runs[i].first..=runs[i].last {
      if part.effect == :adds or (generous and part.effect == :may_add) { in_job.add(month) }
      if part.effect == :removes or (not generous and part.effect == :may_remove) {
        away.add(month)
      }
    }
  }

  in_job.count(month => frame.has(month) and not away.has(month))
}

test "every reading of the dates falls between the totals" (
  a: Sketch,
  b: Sketch,
  c: Sketch,
  first: Early,
) {
  parts = [a.part(), b.part(), c.part()]
  frame = Run(each(0, first), 18)
  expect every_total(parts, false, frame).min() is some(least) and lowest(parts, frame) <= least
  expect every_total(parts, true, frame).max() is some(most) and highest(parts, frame) >= most
}

fn Sketch.with_two_dates(self) -> Part {
  end = @start + @start_slack + @extra
  job(dated(Run(@start, @start + @start_slack), Run(end, end + @length_slack)))
}

test "for jobs with a start and a later end, both totals can really happen" (
  a: Sketch,
  b: Sketch,
  c: Sketch,
) {
  parts = [a.with_two_dates(), b.with_two_dates(), c.with_two_dates()]
  frame = Run(0, 18)
  found = every_total(parts, false, frame)
  expect found.min() == lowest(parts, frame)
  expect found.max() == highest(parts, frame)
}

test "for a job with some leave inside it, both totals can really happen" (away: Sketch) {
  parts = [job(dated(Run(0, 0), Run(30, 32))), leave(away.part().period)]
  frame = Run(0, 40)
  found = every_total(parts, false, frame)
  expect found.min() == lowest(parts, frame)
  expect found.max() == highest(parts, frame)
}

test "so can they in a frame that cuts through a job or its leave" (vague: Sketch, first: Early) {
  period = vague.part().period
  parts: List<Part> = each([job(period)], [job(dated(Run(0, 0), Run(30, 30))), leave(period)])
  frame = Run(first, 40)
  found = every_total(parts, false, frame)
  expect found.min() == lowest(parts, frame)
  expect found.max() == highest(parts, frame)
}
