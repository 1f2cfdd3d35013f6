// A whole career, and the verdict on a claim about it.
import ./entry { Entry, Scope }
import ./months { Month, Run }
import ./totals { Effect, Part }
import ./truth { is_possible, possible_count, sure_count, worked }

pub data History { entries: List<Entry>, today: Month }

pub data Total { lowest: Int, highest: Int }

pub type Verdict = supported | undecided | unsupported

// From the earliest month that's mentioned up to today. Months that are yet to come never count.
pub fn History.career(self) -> Run {
  claim result.last == @today
  claim every entry in @entries { result.first <= entry.period.start.first }
  claim result.is_empty() or any entry in @entries { result.first == entry.period.start.first }

  Run(@entries.map(entry => entry.period.start.first).min() else (@today + 1), @today)
}

// Leave that was taken during a job, and not between two jobs.
pub fn History.is_leave_from_job(self, entry: Entry) -> Bool {
  if entry.activity != :leave { return false }
  entry.is_inside_job or @entries.any(job => job.may_be_practice() and job.runs_beside(entry))
}

fn History.effect_of(self, entry: Entry, scope: Scope) -> Effect {
  if entry.surely_counts(scope) { return :adds }
  if entry.may_count(scope) { return :may_add }
  if @is_leave_from_job(entry) { :removes } else { :no_effect }
}

pub fn History.parts(self, scope: Scope) -> List<Part> {
  claim result.size == @entries.size
  claim every i, entry in @entries { result[i].period == entry.period }

  // Study, leave and work outside nursing add to neither total.
  claim every i, entry in @entries {
    if entry.activity is :study | :leave | :personal | :other_work {
      result[i].effect is :removes | :no_effect
    }
  }

  claim every i, entry in @entries {
    if result[i].effect == :removes { entry.activity == :leave }
  }

  // Leave that's said to be inside a job always comes off.
  claim every i, entry in @entries {
    if entry.activity == :leave and entry.is_inside_job { result[i].effect == :removes }
  }

  // A job with leave of unknown length adds to no lowest total, but still to the highest.
  claim every i, entry in @entries {
    if entry.activity == :nursing and entry.has_unmeasured_leave {
      result[i].effect == :may_add
        or (result[i].effect == :no_effect and not entry.may_count(scope))
    }
  }

  // All other nursing counts toward nursing as a whole.
  claim every i, entry in @entries {
    if scope.wards.is_empty() and not scope.is_full_time and not entry.has_unmeasured_leave {
      (result[i].effect == :adds) == (entry.activity == :nursing)
    }
  }

  // Time that may have been spent on another ward never props up the lowest total for this one.
  claim every i, entry in @entries {
    if result[i].effect == :adds and not scope.wards.is_empty() {
      entry.wards.size > 0 and every ward in entry.wards { scope.wards.has(ward) }
    }
  }

  // But nursing on just that ward always counts, unless it has to be full-time and may not be, or
  // it had leave of unknown length.
  claim every i, entry in @entries {
    if entry.activity == :nursing and entry.wards is [ward] and scope.wards.has(ward) {
      (result[i].effect == :adds)
        == ((entry.load == :full_time or not scope.is_full_time) and not entry.has_unmeasured_leave)
    }
  }

  // A job that's shared between wards counts toward those wards taken together.
  claim every i, entry in @entries {
    if entry.activity == :nursing and entry.wards.size > 0 and not entry.has_unmeasured_leave {
      if every ward in entry.wards { scope.wards.has(ward) } {
        (result[i].effect == :adds) == (entry.load == :full_time or not scope.is_full_time)
      }
    }
  }

  // Full-time nursing as a whole is sure of just the nursing that's known to be full-time.
  claim every i, entry in @entries {
    if scope.wards.is_empty() and scope.is_full_time {
      (result[i].effect == :adds)
        == (entry.activity == :nursing
          and entry.load == :full_time
          and not entry.has_unmeasured_leave)
    }
  }

  // Work that may not have been nursing props up no lowest total.
  claim every i, entry in @entries {
    if result[i].effect == :adds { entry.activity == :nursing }
  }

  // A highest total has all that may have been nursing. For a ward, the job has to name that ward
  // or have covered it, and for full-time work, it can't be known to be part-time.
  claim every i, entry in @entries {
    (result[i].effect is :adds | :may_add)
      == ((entry.activity is :nursing | :unnamed_work)
        and not (scope.is_full_time and entry.load == :part_time)
        and (scope.wards.is_empty()
          or (any ward in entry.wards { scope.wards.has(ward) })
          or (any ward in entry.covered { scope.wards.has(ward) })))
  }

  @entries.map(entry => Part { period: entry.period, effect: @effect_of(entry, scope) })
}

pub fn History.total(self, scope: Scope) -> Total {
  spec counted = @parts(scope)
  spec from = @career().first
  claim every real: List<Run> {
    if is_possible(counted, real) {
      result.lowest <= worked(counted, real, false, from, @today + 1)
        and result.highest >= worked(counted, real, true, from, @today + 1)
    }
  }

  // However many jobs there are, each calendar month up to today adds one month at the most.
  claim result.highest <= possible_count(counted, from, @today + 1)
  claim result.lowest >= sure_count(counted, from, @today + 1)
  claim 0 <= result.lowest <= result.highest

  // Some real total lies between the two, since each period may have been as early as it can be.
  prove is_possible(
    counted,
    counted.map(part => Run(part.period.start.first, part.period.end.first)),
  )
  (parts, career) = (@parts(scope), @career())
  Total { lowest: totals.lowest(parts, career), highest: totals.highest(parts, career) }
}

pub fn History.verdict(self, scope: Scope, needed: Int) -> Verdict {
  claim (result == :supported) == (@total(scope).lowest >= needed)

  // An employer who learns the exact dates never finds that a supported claim was false.
  claim every real: List<Run> {
    if result == :supported and is_possible(@parts(scope), real) {
      worked(@parts(scope), real, false, @career().first, @today + 1) >= needed
    }
  }

  // Nor is a nurse told that a claim is unsupported when the exact dates might bear it out.
  claim every real: List<Run> {
    if result == :unsupported and is_possible(@parts(scope), real) {
      worked(@parts(scope), real, true, @career().first, @today + 1) < needed
    }
  }

  total = @total(scope)
  if total.lowest >= needed { return :supported }
  if total.highest >= needed { :undecided } else { :unsupported }
}

// Where each of several kinds of experience has to meet an amount, this is the one that decides.
pub fn History.weakest(self, scopes: [Scope], needed: Int) -> Scope? {
  claim (result is none) == scopes.is_empty()
  claim if result is some(found) {
    scopes.has(found) and every scope in scopes {
      (@total(found).lowest < needed or @total(scope).lowest >= needed)
        and (@total(found).highest < needed
          or @total(scope).highest >= needed
          or @total(scope).lowest >= needed)
    }
  }

  scopes.min_by(scope => {
    total = @total(scope)
    (max(total.lowest, total.highest) >= needed, total.lowest)
  })
}
