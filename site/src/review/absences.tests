// A nurse who's on leave from her current job, or has resigned from it.
import ../rules/months { full_name, month_of }
import ../statement { Statement }
import ./doubts { doubts_of, pin }
import ./helpers {
  current_job, er_job, hints, icu_job, icu_months, in_icu, months_of, nursing_months, one_of, today,
  told,
}
import ./outlook { month_of_meeting }
import ./wording { dates_of }

fn month_named(text: Str) -> Text? {
  month_of_meeting(told(text), [months_of(24, in_icu)]).map(month => full_name(month))
}

fn asks_for_leave(text: Str) -> Bool {
  hints(text).any(hint => hint.starts_with("When was this leave? Give its dates"))
}

test "a nurse who's on leave is promised no month" {
  text = current_job + each(
    "\n\nI am currently on maternity leave.",
    "\n\nI am on maternity leave until June 2027.",
    " I am on maternity leave until June 2027.",
  )
  expect icu_months(text) == (0, 15) and asks_for_leave(text)
  expect month_named(text) is none
}

test "nor is one who has resigned" {
  text = current_job
    + each(" ", "\n\n")
    + each("In October 2026 I resigned to care for my mother.", "I resigned in October 2026.")
  expect icu_months(text) == (10, 10)
  expect month_named(text) is none
}

// Each began in January 2026, and is going on in March 2027.
const current_jobs: List<Text> = [
  current_job,
  "I worked in the ICU from January 2026 to the present.",
  "I started in the ICU in January 2026. I still work there.",
  "I am on a contract in the ICU from January 2026 to December 2028.",
]

const kinds: List<Text> = ["leave", "maternity leave", "unpaid sick leave", "a career break"]

type Ahead = Int where 0 <= it <= 30

test "leave that she's on now leaves no month of her current job sure, however it's told" (
  ahead: Ahead,
  picks: (u8, u8),
) {
  (job, kind) = (one_of(current_jobs, picks.0), one_of(kinds, picks.1))
  end = full_name(today + ahead)
  for leave in [
    "I am currently on {kind}.",
    "I am now on {kind}.",
    "Currently, I am on {kind}.",
    "I am currently on {kind}, and hope to return soon.",
    "I am currently on {kind} and will return in {end}.",
    "I am on {kind} until {end}.",
    "I am currently on {kind} till {end}.",
    "Until {end}, I am on {kind}.",
    "I will be on {kind} until {end}.",
  ] {
    for text in ["{job} {leave}", "{job}\n\n{leave}", "{job}\n\n{er_job}\n\n{leave}"] {
      expect (text, icu_months(text), month_named(text)) == (text, (0, 15), none)
      expect (text, asks_for_leave(text)) == (text, true)
    }
  }
}

test "it takes nothing from a job that's over" {
  leave = each("I am currently on maternity leave.", "I am on maternity leave until June 2027.")
  expect icu_months(icu_job + each(" ", "\n\n") + leave) == (48, 48)
}

const resignations: List<Text> = [
  "I resigned in WHEN.",
  "In WHEN I resigned to care for my mother.",
  "I quit in WHEN.",
  "I left my job in WHEN.",
  "I left the ICU in WHEN.",
  "I resigned from the hospital in WHEN to study.",
  "My contract ended in WHEN.",
]

type Worked = Int where 1 <= it <= 15

test "a resignation ends the current job in its month, in whichever paragraph it's told" (
  months: Worked,
  picks: (u8, u8),
) {
  job = one_of(current_jobs, picks.0)
  left = one_of(resignations, picks.1).replace("WHEN", full_name(month_of(2025, 12) + months))
  for text in ["{job} {left}", "{job}\n\n{left}", "{job}\n\n{er_job}\n\n{left}"] {
    expect (text, icu_months(text), month_named(text)) == (text, (months, months), none)
    expect (text, hints(text)) == (text, [])
  }
}

test "it ends no job that hadn't begun, was told after it or was on another ward" {
  text = each(
    "{current_job}\n\nI resigned in October 2025.",
    "I resigned in October 2026.\n\n{current_job}",
    "{current_job}\n\nI resigned from the ER in October 2026.",
    "{current_job}\n\nI have also worked in the ER since May 2026.\n\nI resigned in October 2026.",
    "{current_job}\n\nI also worked in the ER from May to October 2026.\n\nI left in October 2026.",
  )
  expect (text, icu_months(text), month_named(text)) == (text, (15, 15), "December 2027")
}

test "nor does the end of something else" {
  remark = each(
    "My friend resigned",
    "I nearly resigned",
    "I quit smoking",
    "I left Cebu",
    "I resigned from the Nurses Association",
    "The pandemic ended",
  )
  expect (remark, icu_months("{current_job}\n\n{remark} in October 2026.")) == (remark, (15, 15))
}

test "the job's leave and its moves end with it" {
  left = "I resigned in October 2026."
  expect icu_months("{current_job} I took three months of leave.\n\n{left}") == (7, 7)
  move = each("In June 2026 I moved to the ER.", "I have been assigned to the ER since June 2026.")
  expect nursing_months("{current_job}\n\n{move}\n\n{left}") == (10, 10)
}

test "a vague resignation is drawn with its job, and is pinned down in its own sentence" {
  var statement = Statement(1, "", "{current_job}\n\nI resigned in late 2026.")
  story = told(statement.text())
  expect icu_months(statement.text()) == (9, 12)
  expect dates_of(story.sources[0].stint, story.passages[0]) == "Jan 2026 – late 2026"

  [doubt] = doubts_of(story, []) else panic("it has one vague date")
  pin(edit statement, doubt, month_of(2026, 10))
  expect statement.text() == "{current_job}\n\nI resigned in October 2026."
}
