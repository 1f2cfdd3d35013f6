// The lowest and highest number of months that some periods can add up to.
//
// Counting the sure months and the possible months isn't enough, since "six months in 2019" has
// no sure month and twelve possible ones. So each total is built up a month at a time, and is
// improved wherever a period's reach ends, by what's known of its length.
import ./months { Month, Run }
import ./period { Period }
import ./totals_proof { is_ceiling, is_floor, room }
import ./truth { employed_count, is_possible, possible_count, removable_count, sure_count, worked }

// What a period does to one total. A job `may_add` if the words don't say whether it qualifies,
// and time away `may_remove` if they don't say whether it was taken from a job.
pub type Effect = adds | may_add | removes | may_remove | no_effect

// A part that `moves_away` was spent on another ward, apart from its first month. Like leave that
// may come off, those months leave only the lowest total.
pub data Part { period: Period, effect: Effect, moves_away: Bool = false }

// No month outside `frame` is counted.
pub fn lowest(parts: [Part], frame: Run) -> Int {
  spec from = frame.first
  spec to = frame.last + 1
  claim every real: List<Run> {
    if is_possible(parts, real) { result <= worked(parts, real, false, from, to) }
  }

  claim result >= sure_count(parts, from, to)

  // At least `floors[n]` of the frame's first n months were worked.
  var floors: List<Int> = [0]
  for done in 0..frame.length() {
    // There is a floor for no months, and one more for each month that is done.
    invariant floors.size == done + 1
    invariant floors[done] >= sure_count(parts, from, from + done)
    invariant every n in 0..=done { is_floor(parts, from, from + n, floors[n]) }

    month = frame.first + done
    var floor = floors[done] + Int(is_sure(parts, month))
    proof totals_proof.floor_after_month(parts, from, month, floors[done])
    for i, part in parts {
      invariant floor >= sure_count(parts, from, month + 1)
      invariant is_floor(parts, from, month + 1, floor)

      // Leave that may run on past the frame still takes no more of it than it lasted.
      var reach = part.period.reach()
      if part.effect != :adds {
        reach = Run(part.reach(:away).first, min(reach.last, frame.last))
      }

      reach.first = max(reach.first, frame.first)
      if not (reach.first <= month and reach.last == month) { continue }

      before = floors[reach.first - frame.first]
      if part.effect == :adds {
        floor = max(floor, before + part.period.least_from(frame.first) - most_leave(parts, reach))
        proof totals_proof.floor_after_job(parts, from, i, before)
      } else if part.is_among(:away) {
        floor = max(floor, before + employed_months(parts, reach) - most_leave(parts, reach))
        proof totals_proof.floor_after_run(parts, from, reach.first, month + 1, before)
      }
    }

    floors.push(floor)
  }

  floors[frame.length()]
}

pub fn highest(parts: [Part], frame: Run) -> Int {
  spec from = frame.first
  spec to = frame.last + 1
  claim every real: List<Run> {
    if is_possible(parts, real) { result >= worked(parts, real, true, from, to) }
  }

  claim result <= possible_count(parts, from, to)

  // At most `ceilings[n]` of the frame's first n months were worked.
  var ceilings: List<Int> = [0]
  for done in 0..frame.length() {
    invariant ceilings.size == done + 1
    invariant ceilings[done] <= possible_count(parts, from, from + done)
    invariant every n in 0..=done { is_ceiling(parts, from, from + n, ceilings[n]) }

    month = frame.first + done
    var ceiling = ceilings[done] + Int(may_be_worked(parts, month))
    proof totals_proof.ceiling_after_month(parts, from, month, ceilings[done])
    for i, part in parts {
      invariant ceiling <= possible_count(parts, from, month + 1)
      invariant is_ceiling(parts, from, month + 1, ceiling)

      reach = Run(max(part.period.start.first, frame.first), part.period.end.last)
      if not (reach.first <= month and reach.last == month) { continue }

      before = ceilings[reach.first - frame.first]
      ceiling = min(ceiling, before + longest_end_to_end(parts, :jobs, reach))
      proof totals_proof.ceiling_after_run(parts, from, reach.first, month + 1, before)
      if part.effect == :removes {
        ceiling = min(ceiling, before + reach.length() - part.period.least_from(frame.first))
        proof totals_proof.ceiling_after_leave(parts, from, i, before)
      }
    }

    ceilings.push(ceiling)
  }

  ceilings[frame.length()]
}

pub type Group = jobs | away

pub fn Part.is_among(self, group: Group) -> Bool {
  match group {
    :jobs => @effect is :adds | :may_add
    :away => @effect is :removes | :may_remove or @moves_away
  }
}

// How many months at its start don't count for a group that it's among.
pub fn Part.skipped(self, group: Group) -> Int {
  Int(group == :away and @effect is not (:removes | :may_remove))
}

pub fn Part.reach(self, group: Group) -> Run {
  Run(@period.start.first + @skipped(group), @period.end.last)
}

pub fn Part.may_break(self, run: Run) -> Bool {
  @is_among(:away) and not @reach(:away).shared_with(run).is_empty()
}

fn is_sure(parts: [Part], month: Month) -> Bool {
  is_employed(parts, month) and not may_be_removed(parts, month)
}

pub fn is_employed(parts: [Part], month: Month) -> Bool {
  parts.any(part => part.effect == :adds and part.period.core().has(month))
}

fn may_be_worked(parts: [Part], month: Month) -> Bool {
  parts.any(part => part.is_among(:jobs) and part.period.reach().has(month))
    and not parts.any(part => part.effect == :removes and part.period.core().has(month))
}

fn may_be_removed(parts: [Part], month: Month) -> Bool {
  parts.any(part => part.is_among(:away) and part.reach(:away).has(month))
}

fn employed_months(parts: [Part], run: Run) -> Int {
  claim result == employed_count(parts, run.first, run.last + 1)

  var count = 0
  for month in run.first..run.last + 1 {
    if is_employed(parts, month) { count += 1 }
  }

  count
}

// Leave takes no more of `run` than it can reach, and no more than it lasted.
fn most_leave(parts: [Part], run: Run) -> Int {
  min(removable_months(parts, run), longest_end_to_end(parts, :away, run))
}

fn removable_months(parts: [Part], run: Run) -> Int {
  claim result == removable_count(parts, run.first, run.last + 1)

  var count = 0
  for month in run.first..run.last + 1 {
    if may_be_removed(parts, month) { count += 1 }
  }

  count
}

// How much of `run` a group could fill if none of its parts overlapped.
pub fn longest_end_to_end(parts: [Part], group: Group, run: Run) -> Int {
  claim result == parts.sum(part => room(part, group, run.first, run.last + 1))

  var sum = 0
  for part in parts {
    if part.is_among(group) {
      longest = part.period.length.most - part.skipped(group)
      sum += min(part.reach(group).shared_with(run).length(), longest)
    }
  }

  sum
}
