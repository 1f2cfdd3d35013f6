// The lowest and highest number of months that some periods can add up to.
//
// Counting the sure months and the possible months isn't enough, since "six months in 2019" has
// no sure month and twelve possible ones. So each total is built up a month at a time, and is
// improved wherever a period's reach ends, by what's known of its length.
import ./months { Month, Run }
import ./period { Period }
import ./totals_proof { is_ceiling, is_floor, room }
import ./truth { is_possible, possible_count, removable_count, sure_count, worked }

// What a period does to one total. A job `may_add` if the words don't say whether it qualifies.
pub type Effect = adds | may_add | removes | no_effect

pub data Part { period: Period, effect: Effect }

// No month outside `frame` is counted.
pub fn lowest(parts: [Part], frame: Run) -> Int {
  spec from = frame.first
  spec to = frame.last + 1
  claim every real: List<Run> {
    if is_possible(parts, real) { result <= worked(parts, real, false, from, to) }
  }

  claim result >= sure_count(parts, from, to)

  // At least `floors[n]` of the frame's first n months were worked.
  var floors: List<Int> = [0]
  for done in 0..frame.length() {
    // There is a floor for no months, and one more for each month that is done.
    invariant floors.size == done + 1
    invariant floors[done] >= sure_count(parts, from, from + done)
    invariant every n in 0..=done { is_floor(parts, from, from + n, floors[n]) }

    month = frame.first + done
    var floor = floors[done] + Int(is_sure(parts, month))
    proof totals_proof.floor_after_month(parts, from, month, floors[done])
    for i, part in parts {
      invariant floor >= sure_count(parts, from, month + 1)
      invariant is_floor(parts, from, month + 1, floor)

      reach = part.period.reach()
      if part.effect == :adds and frame.first <= reach.first <= month and reach.last == month {
        before = floors[reach.first - frame.first]
        floor = max(floor, before + part.period.length.least - removable_months(parts, reach))
        proof totals_proof.floor_after_job(parts, from, i, before)
      }
    }

    floors.push(floor)
  }

  floors[frame.length()]
}

pub fn highest(parts: [Part], frame: Run) -> Int {
  spec from = frame.first
  spec to = frame.last + 1
  claim every real: List<Run> {
    if is_possible(parts, real) { result >= worked(parts, real, true, from, to) }
  }

  claim result <= possible_count(parts, from, to)

  // At most `ceilings[n]` of the frame's first n months were worked.
  var ceilings: List<Int> = [0]
  for done in 0..frame.length() {
    invariant ceilings.size == done + 1
    invariant ceilings[done] <= possible_count(parts, from, from + done)
    invariant every n in 0..=done { is_ceiling(parts, from, from + n, ceilings[n]) }

    month = frame.first + done
    var ceiling = ceilings[done] + Int(may_be_worked(parts, month))
    proof totals_proof.ceiling_after_month(parts, from, month, ceilings[done])
    for part in parts {
      invariant ceiling <= possible_count(parts, from, month + 1)
      invariant is_ceiling(parts, from, month + 1, ceiling)

      reach = part.period.reach()
      if frame.first <= reach.first <= month and reach.last == month {
        before = ceilings[reach.first - frame.first]
        ceiling = min(ceiling, before + longest_end_to_end(parts, reach))
        proof totals_proof.ceiling_after_run(parts, from, reach.first, month + 1, before)
      }
    }

    ceilings.push(ceiling)
  }

  ceilings[frame.length()]
}

fn Part.is_job(self) -> Bool { @effect is :adds | :may_add }

fn is_sure(parts: [Part], month: Month) -> Bool {
  parts.any(part => part.effect == :adds and part.period.core().has(month))
    and not may_be_removed(parts, month)
}

fn may_be_worked(parts: [Part], month: Month) -> Bool {
  parts.any(part => part.is_job() and part.period.reach().has(month))
    and not parts.any(part => part.effect == :removes and part.period.core().has(month))
}

fn may_be_removed(parts: [Part], month: Month) -> Bool {
  parts.any(part => part.effect == :removes and part.period.reach().has(month))
}

fn removable_months(parts: [Part], run: Run) -> Int {
  claim result == removable_count(parts, run.first, run.last + 1)

  var count = 0
  for month in run.first..run.last + 1 {
    if may_be_removed(parts, month) { count += 1 }
  }

  count
}

// How much of `run` the jobs could fill if none of them overlapped.
fn longest_end_to_end(parts: [Part], run: Run) -> Int {
  claim result == parts.sum(part => room(part, run.first, run.last + 1))

  var sum = 0
  for part in parts {
    if part.is_job() {
      sum += part.period.reach().shared_with(run).length().clamp(0, max(0, part.period.length.most))
    }
  }

  sum
}
