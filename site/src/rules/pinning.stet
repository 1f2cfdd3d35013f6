// What giving the exact month of a vague date does to a history and its totals.
import ./entry { Entry, Scope }
import ./history { History }
import ./months { Month, Run }
import ./period { Period, fitted }
import ./runs_proof { floor_is_below_ceiling }
import ./totals { Part }
import ./truth { earliest, is_possible, possible_count, sure_count, worked }

pub type Edge = start | end

pub fn window_of(period: Period, edge: Edge) -> Run {
  if edge == :start { period.start } else { period.end }
}

spec fn month_at(run: Run, edge: Edge) -> Int {
  if edge == :start { run.first } else { run.last }
}

// This is none just for a month that the prompt doesn't offer.
fn pinned(period: Period, edge: Edge, month: Month) -> Period? {
  claim (result is not none) == window_of(period, edge).has(month)

  // It keeps just the readings that agree with the answer.
  claim if result is some(narrowed) {
    every run: Run {
      narrowed.allows(run) == (period.allows(run) and month_at(run, edge) == month)
    }
  }

  claim if result is some(narrowed) { is_narrowed(narrowed, period) }

  match edge {
    :start => fitted(Run(month, month).shared_with(period.start), period.end, period.length)
    :end => fitted(period.start, Run(month, month).shared_with(period.end), period.length)
  }
}

spec fn is_narrowed(after: Period, before: Period) -> Bool {
  before.length.least <= after.length.least
    and after.length.most <= before.length.most
    and before.start.first <= after.start.first
    and after.start.last <= before.start.last
    and before.end.first <= after.end.first
    and after.end.last <= before.end.last
}

pub fn with_date_pinned(take history: History, entry: Int, edge: Edge, month: Month) -> History {
  require 0 <= entry < history.entries.size

  spec told = (old history).entries
  claim is_more_exact(result, old history)
  claim pinned(told[entry].period, edge, month) is some(narrowed)
    and result.entries == told.with_item_at(entry, Entry { ..told[entry], period: narrowed })

  edit period = history.entries[entry].period
  period = pinned(period, edge, month) else panic("the month is one of the date's own")
  history
}

// It's the same history, but more may be known of its dates.
spec fn is_more_exact(after: History, before: History) -> Bool {
  after.today == before.today
    and after.registered == before.registered
    and after.undated_leave == before.undated_leave
    and after.entries.size == before.entries.size
    and every at, entry in after.entries {
      entry == Entry { ..before.entries[at], period: entry.period }
        and is_narrowed(entry.period, before.entries[at].period)
    }
}

// No answers show that a supported claim was false, even if they put some leave inside a job.
pub proof fn supported_claims_stand(before: History, after: History, scope: Scope, needed: Int) {
  require is_more_exact(after, before)

  spec from = before.frame(scope).first
  spec to = before.today + 1

  // Months that were sure stay in the lowest total, less any undated leave.
  claim before.awaits_registration(scope)
    or after.months_in(scope).lowest
      >= sure_count(before.parts(scope), from, to) - before.months_of_undated_leave()
  claim if before.verdict(scope, needed) == :supported {
    after.verdict(scope, needed) != :unsupported
  }

  prove every at in 0..before.entries.size {
    if after.may_be_away_from_job(after.entries[at]) {
      before.may_be_away_from_job(before.entries[at])
    }
  }

  narrowing_keeps_floor(after.parts(scope), before.parts(scope), after.frame(scope).first, from, to)
  run_is_no_longer(before, after, scope, earliest(after.parts(scope)))
}

// An answer may show that some leave fell between two jobs. This is about any number that don't.
pub proof fn unsupported_claims_stand(before: History, after: History, scope: Scope, needed: Int) {
  require is_more_exact(after, before)
  require every at, told in before.entries {
    if before.is_leave_from_job(told) { after.is_leave_from_job(after.entries[at]) }
  }

  spec from = before.frame(scope).first
  spec to = before.today + 1

  // The highest total gains no months that were impossible.
  claim after.total(scope).highest <= possible_count(before.parts(scope), from, to)
  claim if before.verdict(scope, needed) == :unsupported {
    after.verdict(scope, needed) != :supported
  }

  narrowing_keeps_ceiling(
    after.parts(scope),
    before.parts(scope),
    after.frame(scope).first,
    from,
    to,
  )
  run_is_no_longer(after, before, scope, earliest(after.parts(scope)))
}

// The lowest run of one history is no longer than the highest of another, if they share a reading
// and the other takes off no leave that the first doesn't.
proof fn run_is_no_longer(strict: History, lax: History, scope: Scope, real: [Run]) {
  require is_more_exact(strict, lax) or is_more_exact(lax, strict)
  require strict.allows(real), lax.allows(real)
  require every at, entry in lax.entries {
    if lax.is_leave_from_job(entry) { strict.may_be_away_from_job(strict.entries[at]) }
  }

  claim strict.longest_run(scope).lowest <= lax.longest_run(scope).highest

  floor_is_below_ceiling(
    strict.whole_parts(scope),
    strict.spells(),
    lax.whole_parts(scope),
    real,
    (strict.frame(scope), lax.frame(scope)),
    strict.longest_run(scope).lowest,
    lax.longest_run(scope).highest,
  )
}

// `begun` is where the narrower frame begins, and `from` where the wider one does.
spec fn are_narrowed(after: [Part], before: [Part], begun: Int, from: Int) -> Bool {
  after.size == before.size and every at, part in after {
    (part.effect == :adds) == (before[at].effect == :adds)
      and (part.effect == :may_add) == (before[at].effect == :may_add)
      and is_narrowed(part.period, before[at].period)
      and begun <= max(from, part.period.start.first)
  }
}

proof fn narrowing_keeps_floor(after: [Part], before: [Part], begun: Int, from: Int, to: Int) {
  require are_narrowed(after, before, begun, from), from <= begun
  require every at, part in after {
    (part.effect is not (:removes | :may_remove) or before[at].effect is :removes | :may_remove)
      and (not part.moves_away or before[at].moves_away)
  }

  spec real = earliest(after)
  claim sure_count(after, begun, to) >= sure_count(before, from, to)
  claim is_possible(after, real) and is_possible(before, real)
  claim worked(after, real, true, begun, to) >= worked(before, real, false, from, to)

  decreases to - from

  if from < to { narrowing_keeps_floor(after, before, begun, from, to - 1) }
}

proof fn narrowing_keeps_ceiling(after: [Part], before: [Part], begun: Int, from: Int, to: Int) {
  require are_narrowed(after, before, begun, from), from <= begun
  require every at, part in after {
    if before[at].effect == :removes { part.effect == :removes }
  }

  spec real = earliest(after)
  claim possible_count(after, begun, to) <= possible_count(before, from, to)
  claim is_possible(after, real) and is_possible(before, real)
  claim worked(after, real, false, begun, to) <= worked(before, real, true, from, to)

  decreases to - from

  if from < to { narrowing_keeps_ceiling(after, before, begun, from, to - 1) }
}

// With every date exact, and no doubt about which jobs count or were interrupted, there's just one
// total.
pub proof fn exact_dates_give_one_total(history: History, scope: Scope) {
  require every part in history.parts(scope) {
    part.effect != :may_add and not part.moves_away and part.period.is_exact()
  }

  require every entry in history.entries {
    not entry.may_be_inside_job
      and (entry.activity == :leave or not history.may_be_away_from_job(entry))
  }

  require history.undated_leave.is_empty(), not history.awaits_registration(scope)

  claim history.months_in(scope).lowest == history.months_in(scope).highest

  prove every entry in history.entries { entry.period.is_exact() }
  prove every entry in history.entries {
    history.may_be_away_from_job(entry) == history.is_leave_from_job(entry)
  }

  prove every part in history.parts(scope) { part.effect != :may_remove }
}
