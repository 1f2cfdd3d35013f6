// What an employer who learns the exact dates can rely on. `real` has those, for each entry.
import ./gaps
import ./history { History }
import ./months { Month, Run }
import ./requirement { Experience, GapLimit, Requirement }
import ./runs_proof { no_run_is_longer }
import ./truth { has_run, is_possible, worked }

// Enough months really count if it's met, even without any undated leave, and too few if it's not.
pub proof fn amounts_are_judged_truly(history: History, asked: Experience, real: [Run]) {
  require history.allows(real)

  spec found = Requirement.experience(asked).result_in(history)
  spec parts = history.parts(asked.scope)
  spec from = history.frame(asked.scope).first
  spec to = history.today + 1

  claim if found == :met {
    worked(parts, real, false, from, to) - history.months_of_undated_leave() >= asked.needed
      and not (asked.scope.is_after_registration and history.registered is none)
  }

  claim if found == :not_met and not asked.scope.is_continuous {
    worked(parts, real, true, from, to) < asked.needed
  }
}

// Here `real` also has the months of each spell of leave that has no dates of its own.
pub proof fn met_runs_are_real(history: History, asked: Experience, real: [Run]) {
  spec parts = history.whole_parts(asked.scope) + history.spells()

  require asked.scope.is_continuous, is_possible(parts, real)
  require Requirement.experience(asked).result_in(history) == :met

  claim has_run(parts, real, false, history.frame(asked.scope), asked.needed)

  prove has_run(
    parts,
    real,
    false,
    history.frame(asked.scope),
    history.longest_run(asked.scope).lowest,
  )
}

// Either no run is that long, or too few months count at all.
pub proof fn unmet_runs_are_impossible(history: History, asked: Experience, real: [Run]) {
  require asked.scope.is_continuous, history.allows(real)
  require Requirement.experience(asked).result_in(history) == :not_met

  spec frame = history.frame(asked.scope)
  spec parts = history.whole_parts(asked.scope)
  claim not has_run(parts, real, true, frame, asked.needed)
    or worked(history.parts(asked.scope), real, true, frame.first, history.today + 1) < asked.needed

  no_run_is_longer(parts, real, frame, asked.needed, history.longest_run(asked.scope).highest)
}

// Up to today, something had ended before these months, and nothing covers any of them.
spec fn is_real_gap(history: History, real: [Run], gap: Run) -> Bool {
  gap.first <= gap.last <= history.today
    and (any run in real { run.last < gap.first })
    and (every run in real { run.last < gap.first or gap.last < run.first })
}

pub proof fn met_limits_leave_no_longer_gap(
  history: History,
  limit: GapLimit,
  real: [Run],
  gap: Run,
) {
  require history.allows(real), is_real_gap(history, real, gap)
  require Requirement.no_gap_over(limit).result_in(history) == :met

  spec marked = gaps.at_their_widest(history)
  claim gap.last - gap.first + 1 <= limit

  one_run_has_all(marked, gap.first, gap.last)
}

proof fn one_run_has_all(runs: [Run], first: Month, last: Month) {
  require first <= last, every month in first..=last { runs.any(run => run.has(month)) }
  require every later in 0..runs.size {
    every earlier in 0..later { runs[earlier].last + 1 < runs[later].first }
  }

  claim any run in runs { run.first <= first and last <= run.last }
  decreases last - first

  if first < last { one_run_has_all(runs, first, last - 1) }
}

// The gap that its note names is real, and too long.
pub proof fn unmet_limits_have_a_longer_gap(history: History, limit: GapLimit, real: [Run]) {
  require history.allows(real), Requirement.no_gap_over(limit).result_in(history) == :not_met

  claim gaps.longest_unexplained(history) is some(gap)
    and gap.last - gap.first + 1 > limit
    and is_real_gap(history, real, gap)

  if gaps.longest_unexplained(history) is some(gap) { unexplained_is_real(history, real, gap) }
}

proof fn unexplained_is_real(history: History, real: [Run], gap: Run) {
  require history.allows(real), gaps.unexplained(history).has(gap), gap.first <= gap.last
  claim is_real_gap(history, real, gap)

  prove every run in real {
    run.last < gap.first
      or gap.last < run.first
      or gaps.unexplained(history).any(it => it.has(max(gap.first, run.first)))
  }
}
