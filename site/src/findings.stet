// What the page has found in the open statement. All of it follows the text, and none is saved.
import locale
import time
import ./desk
import ./review/assessments { assess }
import ./review/axis { Axis }
import ./review/checks { checks_of }
import ./review/doubts { Doubt, doubts_of }
import ./review/story { Story }
import ./rules/gaps
import ./rules/months { Month, month_of }

pub var today = this_month()

pub live story = Story(desk.open.paragraphs, @today, registered: desk.open.registered)
pub live claims = checks_of(@story)
pub live assessments = assess(@story.history, desk.employer?.requirements else [])
pub live vague_dates = doubts_of(@story, @claims, assessments: @assessments)
pub live axis = Axis(@story.history)
pub live unexplained = gaps.unexplained(@story.history)
pub live doubtful = gaps.doubtful(@story.history)
pub live doubled = gaps.doubled(@story.history)
pub live overlaps = gaps.overlaps(@story.history)

// The page asks about the most useful vague date, unless another has been chosen.
var chosen: (Int, Int)? = none
pub live asked = @vague_dates.first_where(it => it.place() == @chosen) else @vague_dates.first()

pub fn ask_about(doubt: Doubt) { @chosen = doubt.place() }

fn this_month() -> Month {
  date = locale.local_date(Clock.now()) else time.date(Clock.now())
  month_of(date.year, date.month)
}

// A tab may be left open over the end of a month.
task follow_calendar {
  loop {
    await sleep(1h)
    @today = this_month()
  }
}
