// What giving the exact month of a vague date does to a history and its totals.
import ./entry { Entry, Scope }
import ./history { History }
import ./months { Month, Run }
import ./period { Period, fitted }
import ./totals { Part }
import ./truth { is_possible, possible_count, sure_count, worked }

pub type Edge = start | end

pub fn window_of(period: Period, edge: Edge) -> Run {
  if edge == :start { period.start } else { period.end }
}

spec fn month_at(run: Run, edge: Edge) -> Int {
  if edge == :start { run.first } else { run.last }
}

// This is none just for a month that the prompt doesn't offer.
fn pinned(period: Period, edge: Edge, month: Month) -> Period? {
  claim (result is not none) == window_of(period, edge).has(month)

  // It keeps just the readings that agree with the answer.
  claim if result is some(narrowed) {
    every run: Run {
      narrowed.allows(run) == (period.allows(run) and month_at(run, edge) == month)
    }
  }

  claim if result is some(narrowed) { is_narrowed(narrowed, period) }

  match edge {
    :start => fitted(Run(month, month).shared_with(period.start), period.end, period.length)
    :end => fitted(period.start, Run(month, month).shared_with(period.end), period.length)
  }
}

spec fn is_narrowed(after: Period, before: Period) -> Bool {
  before.length.least <= after.length.least
    and after.length.most <= before.length.most
    and before.start.first <= after.start.first
    and after.start.last <= before.start.last
    and before.end.first <= after.end.first
    and after.end.last <= before.end.last
}

pub fn with_date_pinned(take history: History, entry: Int, edge: Edge, month: Month) -> History {
  require 0 <= entry < history.entries.size

  spec told = (old history).entries
  claim is_more_exact(result, old history)
  claim pinned(told[entry].period, edge, month) is some(narrowed)
    and result.entries == told.with_item_at(entry, Entry { ..told[entry], period: narrowed })

  edit period = history.entries[entry].period
  period = pinned(period, edge, month) else panic("the month is one of the date's own")
  history
}

// It's the same history, but more may be known of its dates.
spec fn is_more_exact(after: History, before: History) -> Bool {
  after.today == before.today
    and after.entries.size == before.entries.size
    and every at, entry in after.entries {
      entry == Entry { ..before.entries[at], period: entry.period }
        and is_narrowed(entry.period, before.entries[at].period)
    }
}

// No answers show that a supported claim was false, even if they put some leave inside a job.
pub proof fn supported_claims_stand(before: History, after: History, scope: Scope, needed: Int) {
  require is_more_exact(after, before)

  claim if before.verdict(scope, needed) == :supported {
    after.verdict(scope, needed) != :unsupported
  }
}

// An answer may also move some leave into a job or out of one. This is about any number that don't.
pub proof fn answers_overturn_nothing(before: History, after: History, scope: Scope, needed: Int) {
  require is_more_exact(after, before)
  require every at, told in before.entries {
    after.is_leave_from_job(after.entries[at]) == before.is_leave_from_job(told)
  }

  spec from = before.career().first
  spec to = before.today + 1

  // Months that were sure stay in the lowest total, and the highest gains none that were
  // impossible.
  claim after.total(scope).lowest >= sure_count(before.parts(scope), from, to)
  claim after.total(scope).highest <= possible_count(before.parts(scope), from, to)

  // So a verdict never turns into its opposite.
  claim if before.verdict(scope, needed) == :supported {
    after.verdict(scope, needed) != :unsupported
  }

  claim if before.verdict(scope, needed) == :unsupported {
    after.verdict(scope, needed) != :supported
  }

  narrowing_keeps_bounds(after.parts(scope), before.parts(scope), after.career().first, from, to)

  // The two ranges meet, since both have the total of this reading.
  spec real = after.parts(scope).map(part => Run(part.period.start.first, part.period.end.first))
  spec least = worked(before.parts(scope), real, false, from, to)
  spec most = worked(before.parts(scope), real, true, from, to)
  prove least <= most
}

// `begun` is where the narrower career begins.
proof fn narrowing_keeps_bounds(after: [Part], before: [Part], begun: Int, from: Int, to: Int) {
  require after.size == before.size, from <= begun
  require every at, part in after {
    part.effect == before[at].effect
      and is_narrowed(part.period, before[at].period)
      and begun <= part.period.start.first
  }

  spec real = after.map(part => Run(part.period.start.first, part.period.end.first))
  claim sure_count(after, begun, to) >= sure_count(before, from, to)
  claim possible_count(after, begun, to) <= possible_count(before, from, to)
  claim is_possible(after, real) and is_possible(before, real)
  claim every doubtful: Bool {
    worked(after, real, doubtful, begun, to) == worked(before, real, doubtful, from, to)
  }

  decreases to - from

  if from < to { narrowing_keeps_bounds(after, before, begun, from, to - 1) }
}

// With every date exact, and no doubt about which jobs count, there's just one total.
pub proof fn exact_dates_give_one_total(history: History, scope: Scope) {
  require every part in history.parts(scope) {
    part.effect != :may_add
      and part.period.start.first == part.period.start.last
      and part.period.end.first == part.period.end.last
  }

  claim history.total(scope).lowest == history.total(scope).highest
}
