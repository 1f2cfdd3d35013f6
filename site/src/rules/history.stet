// A whole career, and the verdict on a claim about it.
import ./entry { Entry, Scope }
import ./months { Month, Run }
import ./period { Length, Period, fitted }
import ./runs
import ./runs_proof { floor_is_below_ceiling, is_run_ceiling, is_run_floor }
import ./totals { Effect, Part }
import ./truth { earliest, is_possible, possible_count, sure_count, worked }

// `undated_leave` has the months of each spell of leave that may have been taken from any job.
pub data History {
  entries: List<Entry>,
  today: Month,
  undated_leave: List<Size> = [],
  registered: Month? = none,
}

pub data Total { lowest: Int, highest: Int }

pub type Verdict = supported | undecided | unsupported

// Whether the words could be describing exactly these months, with a run for each entry.
pub spec fn History.allows(self, real: [Run]) -> Bool {
  real.size == @entries.size and every at, entry in @entries { entry.period.allows(real[at]) }
}

// From the earliest month that's mentioned up to today. Months that are yet to come never count.
pub fn History.career(self) -> Run {
  claim result.last == @today
  claim every entry in @entries { result.first <= entry.period.start.first }
  claim result.is_empty() or any entry in @entries { result.first == entry.period.start.first }

  Run(@entries.map(entry => entry.period.start.first).min() else (@today + 1), @today)
}

// The months of the career that can count toward a total.
pub fn History.frame(self, scope: Scope) -> Run {
  claim result.last == @today and @career().first <= result.first
  claim every month: Month {
    result.has(month)
      == (@career().has(month)
        and (if scope.within_last is some(months) { @today - month < months })
        and (if scope.is_after_registration and @registered is some(first) { first <= month }))
  }

  var frame = @career()
  if scope.within_last is some(months) { frame.first = max(frame.first, @today - months + 1) }
  if scope.is_after_registration and @registered is some(month) {
    frame.first = max(frame.first, month)
  }

  frame
}

pub fn History.awaits_registration(self, scope: Scope) -> Bool {
  scope.is_after_registration and @registered is none
}

// Leave that was surely taken during a job, and not between two jobs.
pub fn History.is_leave_from_job(self, entry: Entry) -> Bool {
  spec is_leave = entry.activity == :leave
  spec start = entry.period.start
  spec end = entry.period.end
  claim if result { is_leave }
  claim if is_leave and entry.is_inside_job { result }

  // Its dates are enough if they lie inside a job, or if it surely began before the job's last
  // month and ended after its first.
  claim every job in @entries {
    if is_leave and job.may_be_practice() {
      if (job.period.start.last <= start.first and end.last <= job.period.end.first)
          or (start.last < job.period.end.first and job.period.start.last < end.first) {
        result
      }
    }
  }

  // So are dates of three months or more that several jobs fill between them, up to today.
  claim if is_leave and end.last - start.first >= 2 {
    is_filled = every month in start.first..=min(end.last, @today) {
      any job in @entries {
        job.may_be_practice() and job.period.start.last <= month <= job.period.end.first
      }
    }

    if is_filled { result }
  }

  // Leave that's left on the highest totals may really have fallen between the jobs.
  claim if is_leave and not result {
    any run: Run {
      entry.period.allows(run) and run.first <= @today and every job in @entries {
        if job.may_be_practice() and job.period.start.last < run.last {
          job.period.end.first <= run.first and job.period.end.first < @today
        }
      }
    }
  }

  // And those lose nothing by a break that may only have met the jobs on either side of it.
  claim every run: Run {
    if entry.period.allows(run) and run.first + 1 < run.last <= @today and not entry.is_inside_job {
      if every job in @entries { not job.may_be_practice() or only_meets(job.period, run) } {
        not result
      }
    }
  }

  if entry.activity != :leave { return false }
  entry.is_inside_job or @is_beside_job(entry.period) or not @fits_between_jobs(entry.period)
}

// The job may have ended as the run began, or begun as it ended, and may have other months too.
spec fn only_meets(job: Period, run: Run) -> Bool {
  (job.start.first < run.first and job.end.first <= run.first)
    or (run.last <= job.start.last and run.last < job.end.last)
}

// Leave that comes off, or that would if the vague dates turned out one way. Personal time is
// never more than that, since the nurse may have worked through it.
pub fn History.may_be_away_from_job(self, entry: Entry) -> Bool {
  claim if result { entry.is_time_away() }
  claim if @is_leave_from_job(entry) { result }

  // Exact dates leave no doubt about leave.
  claim if entry.activity == :leave and entry.period.is_exact() and not entry.may_be_inside_job {
    if every job in @entries { job.period.is_exact() } { result == @is_leave_from_job(entry) }
  }

  // Any other time away at most met a job, whatever the real dates were.
  claim every job in @entries {
    if entry.is_time_away() and not result and job.may_be_practice() {
      every away: Run {
        every employed: Run {
          if entry.period.allows(away) and job.period.allows(employed) {
            away.last <= employed.first or employed.last <= away.first
          }
        }
      }
    }
  }

  if not entry.is_time_away() { return false }
  entry.is_inside_job or entry.may_be_inside_job or not @is_surely_between_jobs(entry.period)
}

fn History.is_surely_between_jobs(self, leave: Period) -> Bool {
  claim if result { @fits_between_jobs(leave) and not @is_beside_job(leave) }

  is_between = leave.start.last <= @today and @entries.all(job => {
    not job.may_be_practice()
      or leave.surely_precedes(job.period)
      or (job.period.surely_precedes(leave) and job.period.end.last < @today)
  })

  // Its earliest reading is between the jobs, and has a month that none of them fills.
  prove if is_between { leave.allows(Run(leave.start.first, leave.end.first)) }
  prove if is_between and leave.start.first + 1 < leave.end.last {
    not @is_in_job(min(leave.start.first + 1, @today))
  }

  is_between
}

// Leave that's marked as the whole history has it comes off in the same way with fewer jobs.
pub proof fn same_leave_comes_off(fewer: History, whole: History, marked: Entry, told: Entry) {
  require fewer.today == whole.today
  require every job in fewer.entries { not job.may_be_practice() or whole.entries.has(job) }
  require marked.period == told.period, (marked.activity == :leave) == (told.activity == :leave)
  require marked.is_time_away() == told.is_time_away()
  require if told.is_time_away() {
    marked.is_inside_job == whole.is_leave_from_job(told)
      and marked.may_be_inside_job == whole.may_be_away_from_job(told)
  }

  claim fewer.is_leave_from_job(marked) == whole.is_leave_from_job(told)
  claim fewer.may_be_away_from_job(marked) == whole.may_be_away_from_job(told)
}

// Leave that comes off, though there's no telling which job it was taken from.
pub fn History.is_leave_from_unknown_job(self, entry: Entry) -> Bool {
  @is_leave_from_job(entry) and not entry.is_inside_job and not @is_beside_job(entry.period)
}

fn History.is_beside_job(self, leave: Period) -> Bool {
  @entries.any(job => job.may_be_practice() and job.period.runs_beside(leave))
}

// Vague leave may be clear of each job taken alone, and yet have no room between them.
fn History.fits_between_jobs(self, leave: Period) -> Bool {
  claim if result {
    any run: Run { leave.allows(run) and @is_between_jobs(run) }
  }

  claim every run: Run {
    if leave.allows(run) and @is_between_jobs(run) {
      result == not @is_filled_by_jobs(leave.reach())
    }
  }

  if @is_filled_by_jobs(leave.reach()) { return false }
  for first in leave.start.first..leave.start.last + 1 {
    shortest = Run(first, max(leave.end.first, first + leave.length.least - 1))
    if @is_between_jobs(shortest) { return true }
  }

  false
}

// It may share the month in which a job began or ended, but can't follow one that's still going on.
fn History.is_between_jobs(self, run: Run) -> Bool {
  run.first <= @today and @entries.all(job => {
    sure = job.period.core()
    not job.may_be_practice()
      or run.last <= sure.first
      or (sure.last <= run.first and sure.last < @today)
  })
}

// Two months aren't enough, since they may be just one job's last and the next one's first.
fn History.is_filled_by_jobs(self, run: Run) -> Bool {
  for month in run.first..min(run.last, @today) + 1 {
    if not @is_in_job(month) { return false }
  }

  run.length() > 2
}

fn History.is_in_job(self, month: Month) -> Bool {
  @entries.any(job => job.may_be_practice() and job.period.core().has(month))
}

// Whether it's a move that may have taken the nurse off a job on these wards, to some other ward.
pub fn History.moves_away(self, entry: Entry, scope: Scope) -> Bool {
  not scope.wards.is_empty()
    and entry.is_move
    and entry.wards.any(ward => not scope.wards.has(ward))
    and @entries.any(job => job.surely_counts(scope) and entry.may_interrupt(job))
}

fn History.effect_of(self, entry: Entry, scope: Scope) -> Effect {
  if entry.surely_counts(scope) { return :adds }
  if entry.may_count(scope) { return :may_add }
  if @is_leave_from_job(entry) { return :removes }
  if @may_be_away_from_job(entry) { :may_remove } else { :no_effect }
}

pub fn History.parts(self, scope: Scope) -> List<Part> {
  claim result.size == @entries.size
  claim every i, entry in @entries { result[i].period == entry.period }

  // The brief's rule: study or leave adds no months of practice. Nor does any other time that isn't
  // nursing. That it explains a gap is claimed by `unexplained`, in gaps.stet.
  claim every i, entry in @entries {
    if entry.activity is :study | :leave | :personal | :other_work {
      result[i].effect is :removes | :may_remove | :no_effect
    }
  }

  // A lowest total has just what's known to be nursing, with no break of unknown length, and with
  // the hours and pay that are asked for. For wards, the job has to name one, and none outside
  // them. For nursing as a whole, it can't be just a part of another job.
  claim every i, entry in @entries {
    is_on_its_wards = entry.wards.size > 0 and every ward in entry.wards { scope.wards.has(ward) }
    (result[i].effect == :adds)
      == (entry.activity == :nursing
        and not entry.has_unmeasured_break
        and (entry.load == :full_time or not scope.is_full_time)
        and (entry.pay == :paid or not scope.is_paid)
        and (if scope.wards.is_empty() { not entry.is_rest_of_job } else { is_on_its_wards }))
  }

  // A highest total has all that may have been nursing. For a ward, the job has to name that ward
  // or have covered it, and for full-time work, it can't be known to be part-time. For paid work,
  // it can't be wholly unpaid.
  claim every i, entry in @entries {
    (result[i].effect is :adds | :may_add)
      == ((entry.activity is :nursing | :unnamed_work)
        and not (scope.is_full_time and entry.load == :part_time)
        and not (scope.is_paid and entry.pay == :unpaid)
        and ((scope.wards.is_empty() and not entry.is_rest_of_job)
          or (any ward in entry.wards { scope.wards.has(ward) })
          or (any ward in entry.covered { scope.wards.has(ward) })))
  }

  // Leave from a job comes off both totals, whatever the ward or the hours.
  claim every i, entry in @entries { (result[i].effect == :removes) == @is_leave_from_job(entry) }

  // The lowest total is without all the leave and personal time that may come off.
  claim every i, entry in @entries {
    (result[i].effect is :removes | :may_remove) == @may_be_away_from_job(entry)
  }

  // No move takes a month off nursing as a whole, and nor does a second job take one off a ward.
  claim every i, entry in @entries {
    if result[i].moves_away { entry.is_move and not scope.wards.is_empty() }
  }

  @entries.map(entry => Part {
    period: entry.period,
    effect: @effect_of(entry, scope),
    moves_away: @moves_away(entry, scope),
  })
}

// Whatever the real dates were, a lowest total has none of the months that a move took from a job.
pub proof fn months_on_another_ward_never_count(
  history: History,
  scope: Scope,
  real: [Run],
  job: Int,
  move: Int,
  month: Month,
) {
  spec entries = history.entries

  require history.allows(real), 0 <= job < entries.size, 0 <= move < entries.size
  require not scope.wards.is_empty(), entries[job].surely_counts(scope)
  require entries[move].is_move, entries[move].wards.any(ward => not scope.wards.has(ward))
  require real[job].first <= real[move].first < month <= min(real[job].last, real[move].last)

  claim worked(history.parts(scope), real, false, month, month + 1) == 0
}

pub fn History.months_of_undated_leave(self) -> Int {
  claim result >= 0

  @undated_leave.sum(months => Int(months))
}

pub fn History.total(self, scope: Scope) -> Total {
  claim 0 <= result.lowest <= result.highest
  claim if not scope.is_continuous { result == @months_in(scope) }

  // A run is no longer than all the months that count.
  claim if scope.is_continuous {
    result.lowest == min(@months_in(scope).lowest, @longest_run(scope).lowest)
      and result.highest == min(@months_in(scope).highest, @longest_run(scope).highest)
  }

  months = @months_in(scope)
  if not scope.is_continuous { return months }
  run = @longest_run(scope)
  Total { lowest: min(months.lowest, run.lowest), highest: min(months.highest, run.highest) }
}

// How many months count, whether or not they're in a row.
pub fn History.months_in(self, scope: Scope) -> Total {
  spec counted = @parts(scope)
  spec from = @frame(scope).first
  claim every real: List<Run> {
    if is_possible(counted, real) {
      result.lowest
          <= max(0, worked(counted, real, false, from, @today + 1) - @months_of_undated_leave())
        and result.highest >= worked(counted, real, true, from, @today + 1)
    }
  }

  // The brief's rule: a month worked in two jobs counts only once. However many jobs there are,
  // each calendar month up to today adds one month at the most.
  claim result.highest <= possible_count(counted, from, @today + 1)
  claim if scope.is_after_registration and @registered is none {
    result.lowest == 0
  } else {
    result.lowest >= sure_count(counted, from, @today + 1) - @months_of_undated_leave()
  }

  claim 0 <= result.lowest <= result.highest

  // Some real total lies between the two, since each period may have been as early as it can be.
  prove is_possible(counted, earliest(counted))
  (parts, frame) = (@parts(scope), @frame(scope))
  highest = totals.highest(parts, frame)
  if @awaits_registration(scope) { return Total { lowest: 0, highest } }
  Total { lowest: max(0, totals.lowest(parts, frame) - @months_of_undated_leave()), highest }
}

pub fn History.longest_run(self, scope: Scope) -> Total {
  claim is_run_floor(@whole_parts(scope) + @spells(), @frame(scope), result.lowest)
  claim is_run_ceiling(@whole_parts(scope), @frame(scope), result.highest)
  claim 0 <= result.lowest <= result.highest
  claim @entries.size + @spells().size <= Size.max_items()

  (parts, frame) = (@whole_parts(scope), @frame(scope))
  (lowest, highest) = (runs.lowest(parts + @spells(), frame), runs.highest(parts, frame))
  proof floor_is_below_ceiling(
    parts,
    @spells(),
    parts,
    earliest(parts),
    (frame, frame),
    lowest,
    highest,
  )
  Total { lowest, highest }
}

// A count takes several spells of leave as one, but each of them may break a run. So for a run,
// that one is set aside, and the spells are added to the lowest.
pub fn History.whole_parts(self, scope: Scope) -> List<Part> {
  claim result.size == @entries.size and every at, part in @parts(scope) {
    is_set_aside = @entries[at].activity == :leave and @entries[at].spells.size > 0
    result[at] == Part { ..part, effect: if is_set_aside { :no_effect } else { part.effect } }
  }

  parts = @parts(scope)
  List.filled_by(parts.size, at => {
    is_in_spells = @entries[at].activity == :leave and not @entries[at].spells.is_empty()
    if is_in_spells { Part { ..parts[at], effect: :no_effect } } else { parts[at] }
  })
}

pub fn History.spells(self) -> List<Part> {
  claim every part in result { part.effect == :may_remove }

  placed = @entries
    .filter(entry => not entry.spells.is_empty() and @may_be_away_from_job(entry))
    .flat_map(entry => spells_in(entry.period.reach(), entry.spells))
  placed + spells_in(@career(), @undated_leave)
}

fn spells_in(reach: Run, spells: [Size]) -> List<Part> {
  claim every part in result { part.effect == :may_remove }

  spells
    .filter_map(most => fitted(reach, reach, Length { least: 1, most }))
    .map(period => Part { period, effect: :may_remove })
}

pub fn History.verdict(self, scope: Scope, needed: Int) -> Verdict {
  // The brief's rule: a claim is supported only if the lowest possible total meets it.
  claim (result == :supported) == (@total(scope).lowest >= needed)

  // An employer who learns the exact dates never finds that a supported claim was false.
  claim every real: List<Run> {
    if result == :supported and is_possible(@parts(scope), real) {
      worked(@parts(scope), real, false, @frame(scope).first, @today + 1) >= needed
    }
  }

  // Nor is a nurse told that a claim is unsupported when the exact dates might bear it out.
  claim every real: List<Run> {
    if result == :unsupported and not scope.is_continuous and is_possible(@parts(scope), real) {
      worked(@parts(scope), real, true, @frame(scope).first, @today + 1) < needed
    }
  }

  total = @total(scope)
  if total.lowest >= needed { return :supported }
  if total.highest >= needed { :undecided } else { :unsupported }
}

// Where each of several kinds of experience has to meet an amount, this is the one that decides.
pub fn History.weakest(self, scopes: [Scope], needed: Int) -> Scope? {
  claim (result is none) == scopes.is_empty()
  claim if result is some(found) {
    scopes.has(found) and every scope in scopes {
      (@total(found).lowest < needed or @total(scope).lowest >= needed)
        and (@total(found).highest < needed
          or @total(scope).highest >= needed
          or @total(scope).lowest >= needed)
    }
  }

  scopes.min_by(scope => {
    total = @total(scope)
    (max(total.lowest, total.highest) >= needed, total.lowest)
  })
}
