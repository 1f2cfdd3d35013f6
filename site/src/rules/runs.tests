import ./helpers { dated, every_reading }
import ./period { Length, Period, fitted }
import ./totals { Effect }

type Early = Int where 0 <= it <= 14
type Slack = Int where 0 <= it <= 2

type Sketch {
  start: Early,
  start_slack: Slack,
  extra: Early,
  length_slack: Slack,
  effect: Effect,
  moves_away: Bool,
}

fn Sketch.part(self) -> Part {
  length = Length { least: 1 + @extra / 2, most: 1 + @extra / 2 + @length_slack }
  period = fitted(Run(@start, @start + @start_slack * 2), Run(0, 40), length) else panic("no fit")
  Part { period, effect: @effect, moves_away: @moves_away }
}

fn job(first: Int, last: Int) -> Part {
  Part { period: dated(Run(first, first), Run(last, last)), effect: :adds }
}

// The longest run that each reading of the dates gives.
fn every_run(parts: [Part], generous: Bool, frame: Run) -> List<Int> {
  every_reading(parts).map(runs => longest_by_hand(parts, runs, generous, frame))
}

fn longest_by_hand(parts: [Part], runs: [Run], generous: Bool, frame: Run) -> Int {
  var current = 0, longest = 0
  for month in frame.first..=frame.last {
    var is_in_job = false, is_away = false
    for i, part in parts {
      if not runs[i].has(month) { continue }
      if part.effect == :adds or (generous and part.effect == :may_add) { is_in_job = true }
      may_be_away = part.effect == :may_remove or (part.moves_away and month > runs[i].first)
      if part.effect == :removes or (may_be_away and not generous) { is_away = true }
    }

    current = if is_in_job and not is_away { current + 1 } else { 0 }
    longest = max(longest, current)
  }

  longest
}

test "no jobs make no run" {
  expect (lowest([], Run(0, 9)), highest([], Run(0, 9))) == (0, 0)
}

test "every reading's longest run falls between the totals" (
  vague: (Sketch, Sketch, Sketch),
  first: Early,
  last: Early,
) {
  set_time_limit(120s)
  parts = [job(0, last), vague.0.part(), vague.1.part(), vague.2.part()]
  frame = Run(first / 2, 20)
  expect every_run(parts, false, frame).min() is some(least) and lowest(parts, frame) <= least
  expect every_run(parts, true, frame).max() is some(most) and highest(parts, frame) >= most
}

fn expect_exact(parts: [Part], frame: Run) {
  expect every_run(parts, false, frame).min() == lowest(parts, frame)
  expect every_run(parts, true, frame).max() == highest(parts, frame)
}

test "for a job with some time away inside it, both can really happen" (
  away: Sketch,
  first: Early,
) {
  effect = each(Effect.removes, Effect.may_remove)
  expect_exact([job(0, 30), Part { period: away.part().period, effect }], Run(first, 40))
}

test "so can they for a job of known length" (vague: Sketch, first: Early) {
  expect_exact([Part { period: vague.part().period, effect: :adds }], Run(first, 40))
}

fn Sketch.with_two_dates(self) -> Part {
  end = @start + @start_slack + @extra / 2
  Part {
    period: dated(Run(@start, @start + @start_slack), Run(end, end + @length_slack)),
    effect: :adds,
  }
}

test "and for jobs with a start and a later end" (a: Sketch, b: Sketch, c: Sketch) {
  expect_exact([a.with_two_dates(), b.with_two_dates(), c.with_two_dates()], Run(0, 30))
}
