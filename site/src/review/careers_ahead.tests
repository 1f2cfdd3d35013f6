// Makes up a career that may still be going on, and counts ahead by hand, with no code from the
// rules.
import ../rules/entry { Scope }
import ../rules/months { full_name, year_of }
import ../rules/requirement { Experience, Requirement }
import ./helpers { today, told }
import ./outlook { month_of_meeting }

type Months = Int where 0 <= it <= 30
type Ending = since | to_the_present | after(Months)

data Job { in_icu: Bool, is_paid: Bool, months_ago: Months, ending: Ending }

type Jobs = List<Job> where 1 <= it.size <= 3

fn Job.first(self) -> Int { today - @months_ago }

fn Job.covers(self, month: Int) -> Bool {
  last = if @ending is :after(months) { @first() + months } else { month }
  @first() <= month <= last
}

fn Job.sentence(self, is_vague: Bool) -> Text {
  start = if is_vague { "{year_of(@first())}" } else { full_name(@first()) }
  dates = match @ending {
    :since => "since {start}"
    :to_the_present => "from {start} to the present"
    :after(months) => "from {start} to {full_name(@first() + months)}"
  }

  verb = if @is_paid { "worked" } else { "volunteered" }
  "I {verb} in the {if @in_icu { "ICU" } else { "ER" }} {dates}."
}

data Wish { extra: Months, in_icu: Bool, is_paid: Bool, is_continuous: Bool, slack: Months? }

type Wishes = List<Wish> where 1 <= it.size <= 2

fn Wish.needed(self) -> Int { 6 + @extra }

fn Wish.window(self) -> Int? { @slack.map(months => @needed() + months) }

fn Wish.requirement(self) -> Requirement {
  scope = Scope {
    wards: if @in_icu { [:intensive_care] } else { [] },
    is_paid: @is_paid,
    is_continuous: @is_continuous,
    within_last: @window(),
  }

  :experience(Experience { needed: @needed(), scope })
}

fn Wish.is_met(self, jobs: [Job], now: Int) -> Bool {
  useful = jobs.filter(job => (job.in_icu or not @in_icu) and (job.is_paid or not @is_paid))
  var count = 0
  for month in now + 1 - (@window() else 60)..=now {
    if useful.any(job => job.covers(month)) { count += 1 } else if @is_continuous { count = 0 }
    if count == @needed() { return true }
  }

  false
}

fn longest_gap(jobs: [Job], now: Int) -> Int {
  var streak = 0, longest = 0
  for month in (jobs.map(job => job.first()).min() else now)..=now {
    streak = if jobs.any(job => job.covers(month)) { 0 } else { streak + 1 }
    longest = max(longest, streak)
  }

  longest
}

test "the month is the first by hand, and with vague starts it's one of the right ones" (
  jobs: Jobs,
  wishes: Wishes,
  gap_limit: Months?,
) {
  set_time_limit(120s)
  var requirements = wishes.map(wish => wish.requirement())
  if gap_limit is some(limit) { requirements.push(:no_gap_over(limit)) }
  by_hand = List.filled_by(25, ahead => today + ahead).filter(month => {
    wishes.all(wish => wish.is_met(jobs, month)) and longest_gap(jobs, month) <= (gap_limit else 99)
  })

  // The page doesn't ask about a nurse who meets them today.
  if by_hand.has(today) { return }

  exact = told(jobs.map(job => job.sentence(false)).join("\n\n"))
  expect month_of_meeting(exact, requirements) == by_hand.first()

  vague = told(jobs.map(job => job.sentence(true)).join("\n\n"))
  if month_of_meeting(vague, requirements) is some(month) { expect by_hand.has(month) }
}
