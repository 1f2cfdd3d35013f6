// Leave that's given just one month may have lasted to the end of the job that it began in.
import ../rules/entry { Entry }
import ../rules/months { Month, Run }
import ../rules/period { between }
import ./drafts { Draft }
import ./leave_words { may_begin_leave }
import ./pieces { Piece, has_cue, nearest_first, word_at }
import ./tokens { month_number }

// Given a draft of leave, says whether its one date is the month in which the nurse's leave began.
pub fn gives_first_month(draft: Draft) -> Bool {
  date = draft.start_position() else return false

  // "For the month of March" gives a length too.
  is_whole = word_at(draft.own, date - 2) == "month" and word_at(draft.own, date - 4) != "in"
  is_return = has_cue(nearest_first(draft.own)[0], [:comeback])
  names_month(draft.own[date]) and not is_whole and not is_return and may_begin_leave(draft.own)
}

// "Around March 2021" and "03/04/2021" do, but a year or a season doesn't.
fn names_month(date: Piece) -> Bool {
  :date(run) = date.meaning else return false
  run.length() == 1 or date.text.words().list().any(it => it == "/" or month_number(it) is not none)
}

// Lets the leave end in any month that's left of the job. It's none if it began in no job.
pub fn to_end_of_job(leave: Entry, jobs: [Entry], today: Month) -> Entry? {
  spec month = leave.period.start.last

  // It stays leave, comes off the totals, and may have any end that a job around it has room for.
  claim if result is some(entry) { entry.activity == leave.activity and entry.is_inside_job }
  claim every job in jobs {
    if job.period.reach().has(month)
        and month <= job.period.end.first
        and (job.period.start.last <= month or not jobs.any(it => it.period.end.has(month - 1))) {
      result is some(entry) and every real: Run {
        if leave.period.start.has(real.first)
            and max(real.first, leave.period.end.first)
              <= real.last
              <= min(job.period.end.last, today) {
          entry.period.allows(real)
        }
      }
    }
  }

  // Leave that began outside every job is left alone.
  claim if result is not none { jobs.any(job => job.period.reach().has(month)) }

  // Leave that the words put inside a job may run to its end, even from that job's vague months.
  claim every job in jobs {
    if leave.is_inside_job and job.period.reach().has(month) {
      result is some(entry) and entry.period.end.last >= min(job.period.end.last, today)
    }
  }

  // It keeps its start, and is stretched no further than its job, so it hides no later gap.
  claim if result?.period is some(stretched) {
    stretched.start == leave.period.start and any job in jobs {
      job.period.reach().has(month)
        and stretched.end.last <= max(leave.period.end.last, min(job.period.end.last, today))
    }
  }

  follows_job = jobs.any(job => job.period.end.has(leave.period.start.last - 1))
  last = try jobs
    .filter(job => may_begin_in(leave, job, follows_job))
    .map(job => job.period.end.last)
    .max()
  (start, end) = (leave.period.start, leave.period.end)
  period = between(start, Run(end.first, max(end.last, min(last, today))))
    else panic("its end has only moved later")
  Entry { ..leave, period, is_inside_job: true }
}

// Unless the words put it inside, leave follows a job that may be over. If it comes straight after
// one, it's also before any job that may not have begun.
fn may_begin_in(leave: Entry, job: Entry, follows_job: Bool) -> Bool {
  (month, period) = (leave.period.start.last, job.period)
  if not period.reach().has(month) { return false }
  leave.is_inside_job
    or (month <= period.end.first and (period.start.last <= month or not follows_job))
}
