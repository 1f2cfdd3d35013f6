// Leave that's given just one month may have lasted to the end of the job that it began in.
import ../rules/entry { Entry }
import ../rules/months { Month, Run }
import ../rules/period { between }
import ./drafts { Draft }
import ./leave_words { may_begin_leave }
import ./pieces { Piece, has_cue, nearest_first, word_at }
import ./tokens { month_number }

// Given a draft of leave, says whether its one date is the month in which the nurse's leave began.
pub fn gives_first_month(draft: Draft) -> Bool {
  date = draft.own.find_where(piece => piece.span == draft.start?.span) else return false

  // "For the month of March" gives a length too.
  is_whole = word_at(draft.own, date - 2) == "month" and word_at(draft.own, date - 4) != "in"
  is_return = has_cue(nearest_first(draft.own)[0], [:comeback])
  names_month(draft.own[date]) and not is_whole and not is_return and may_begin_leave(draft.own)
}

// "Around March 2021" and "03/04/2021" do, but a year or a season doesn't.
fn names_month(date: Piece) -> Bool {
  :date(run) = date.meaning else return false
  run.length() == 1 or date.text.words().list().any(it => it == "/" or month_number(it) is not none)
}

// Lets the leave end in any month that's left of the job. It's none if it began in no job.
pub fn to_end_of_job(leave: Entry, jobs: [Entry], today: Month) -> Entry? {
  // It stays leave, comes off the totals, and may have any end that a job around it has room for.
  claim if result is some(entry) { entry.activity == leave.activity and entry.is_inside_job }
  claim every job in jobs {
    if job.period.start.first
        <= leave.period.start.last
        <= min(job.period.end.first, job.period.end.last) {
      result is some(entry) and every real: Run {
        if leave.period.start.has(real.first)
            and max(real.first, leave.period.end.first)
              <= real.last
              <= min(job.period.end.last, today) {
          entry.period.allows(real)
        }
      }
    }
  }

  // Leave that began outside every job is left alone.
  claim if result is not none {
    any job in jobs {
      job.period.start.first
        <= leave.period.start.last
        <= max(job.period.end.first, job.period.end.last)
    }
  }

  last = try jobs.filter(job => may_begin_in(leave, job)).map(job => job.period.end.last).max()
  (start, end) = (leave.period.start, leave.period.end)
  period = between(start, Run(end.first, max(end.last, min(last, today))))
    else panic("its end has only moved later")
  Entry { ..leave, period, is_inside_job: true }
}

// If the job may be over by then, the leave is taken to follow it, unless the words put it inside.
fn may_begin_in(leave: Entry, job: Entry) -> Bool {
  last = if leave.is_inside_job { job.period.end.last } else { job.period.end.first }
  job.period.start.first <= leave.period.start.last <= last
}
