import ../rules/entry { Scope }
import ../rules/months { full_name, month_of }
import ./helpers { current_job, er_job, in_er, in_icu, months_of, told }

fn when_all(text: Str, requirements: [Requirement], registered: Int? = none) -> Text {
  month = month_of_meeting(told(text, registered: registered), requirements)
  month.map(it => full_name(it)) else "never"
}

fn when(text: Str, needed: Int, scope: Scope, registered: Int? = none) -> Text {
  when_all(text, [months_of(needed, scope)], registered: registered)
}

const in_a_row = Scope { is_continuous: true }

test "a job that's told as still going on carries on" {
  text = each(
    current_job,
    "I worked in the ICU from January 2026 to the present.",
    "ICU nurse, January 2026 - present",
    "I joined the ICU in January 2026 and have worked there until now.",
    "I started in the ICU in January 2026. I still work there.",
    "I have worked in the ICU for 15 months up to now.",
  )
  expect when(text, 24, in_icu) == "December 2027"
}

test "it looks from one month ahead to 24" {
  expect [16, 39, 40].map(needed => when(current_job, needed, in_icu))
    == ["April 2027", "March 2029", "never"]
}

test "only the current ward gains months" {
  text = "I worked in the ICU from January 2026 to December 2026.\n\n"
    + "I have worked in the ER since January 2027."
  expect when(text, 24, Scope {}) == "December 2027"
  expect when(text, 6, in_er) == "June 2027"
  expect when(text, 24, in_icu) == "never"
}

test "a job stops at its stated end, whether that's in the future or this month" {
  contract = "I am on a contract in the ICU from January 2026 to December 2027."
  expect [24, 25].map(needed => when(contract, needed, in_icu)) == ["December 2027", "never"]
  expect when("I worked in the ICU from January 2026 to March 2027.", 16, in_icu) == "never"

  vague = "I am on a contract in the ICU from January 2026 to 2028."
  expect [25, 26].map(needed => when(vague, needed, in_icu)) == ["January 2028", "never"]
}

test "so it does if it's also told as still going on" {
  job = each(current_job, "I worked in the ICU from January 2026 to the present.")
  end = each(
    " My contract ends in June 2027.",
    " My contract will end in June 2027.",
    " My contract expires at the end of June 2027.",
    " My contract runs until June 2027.",
    " I will stay until June 2027.",
    " I will leave in June 2027.",
    " I'll resign in June 2027.",
    "\n\nMy contract ends in June 2027.",
  )
  expect [18, 19].map(needed => when(job + end, needed, in_icu)) == ["June 2027", "never"]
}

test "but not at the end of something else, or for a wish" {
  other = each(
    " My visa expires in June 2027.",
    " My license is valid until June 2027.",
    " I will take the NCLEX in June 2027.",
    " I hope to leave in June 2027.",
    " I can leave in June 2027.",
    " I will move to Dubai in June 2027, if I'm hired.",
    " I hope to work in Dubai from June 2027.",
    " I also work in the ER on a contract from January 2027 to June 2027.",
    "\n\nI have also worked in the ER since January 2027. My contract there ends in June 2027.",
  )
  expect when(current_job + other, 24, in_icu) == "December 2027"
}

test "a job keeps its hours and its pay" {
  full_time = Scope { is_full_time: true }
  expect when(current_job.replace(".", ", 40 hours a week."), 24, full_time) == "December 2027"
  expect when(current_job.replace(".", ", 16 hours a week."), 24, full_time) == "never"
  expect when(current_job, 24, full_time) == "never"
  expect when(current_job.replace("worked", "volunteered"), 1, Scope { is_paid: true }) == "never"
}

test "months after registration need that month" {
  scope = Scope { is_after_registration: true }
  expect when(current_job, 12, scope, registered: month_of(2026, 7)) == "June 2027"
  expect when(current_job, 12, scope) == "never"
}

test "a job that hasn't begun adds nothing" {
  next = "I am on a contract in the ER from June 2027 to December 2028."
  expect when("{current_job}\n\n{next}", 1, in_er) == "never"
  expect when("{er_job}\n\n{next}", 25, Scope {}) == "never"
}

test "two current jobs add one month at a time" {
  expect when("{current_job}\n\nI have also worked in the ER since June 2026.", 24, Scope {})
    == "December 2027"
}

test "a vague start is taken at its latest, which is no later than today" {
  expect when("I have worked in the ICU since 2026.", 12, in_icu) == "November 2027"
  expect when("I have worked in the ICU since 2027.", 6, in_icu) == "August 2027"
}

test "older work drops out of the last N months" {
  text = "I worked in the ICU from April 2025 to September 2025.\n\n"
    + "I have worked in the ICU since October 2026."
  expect when(text, 13, in_icu) == "April 2027"
  expect when(text, 13, Scope { ..in_icu, within_last: 24 }) == "October 2027"
}

test "leave that's over stays in the past" {
  text = "{current_job} During that time I took three months of maternity leave."
  expect when(text, 24, in_icu) == "March 2028"
  expect when(text, 12, Scope { within_last: 12 }) == "March 2028"
  expect when("{current_job}\n\nI took three months of maternity leave.", 24, in_icu)
    == "March 2028"

  // At worst it ended in February 2027, since a month later it would leave all of 2026 unbroken.
  expect when(text, 12, in_a_row) == "February 2028"
}

test "leave with an end in the future puts the month off" {
  text = "{current_job}\n\nI am on maternity leave from February 2027 to June 2027."
  expect when(text, 24, in_icu) == "May 2028"
  expect when(text, 14, in_a_row) == "August 2028"
}

test "so does leave that hasn't begun" {
  leave = each(
    "I am on maternity leave from June 2027 to August 2027.",
    "I will be on maternity leave from June to August 2027.",
  )
  text = current_job + each(" ", "\n\n") + leave
  expect [17, 18, 24].map(needed => when(text, needed, in_icu))
    == ["May 2027", "September 2027", "March 2028"]
}

test "if that has no end, nothing after it is sure" {
  leave = each("I will go on leave in June 2027.", "I will be on leave from June 2027 onward.")
  expect [17, 18].map(needed => when("{current_job} {leave}", needed, in_icu))
    == ["May 2027", "never"]
}

test "a move that hasn't begun takes months from the ward, and adds none to the next" {
  text = current_job + each(" ", "\n\n") + "I will transfer to the ER in June 2027."
  expect [18, 19].map(needed => when(text, needed, in_icu)) == ["June 2027", "never"]
  expect when(text, 24, Scope {}) == "December 2027"
  expect when(text, 1, in_er) == "never"
}

test "time away that may not be over adds no months" {
  away = each(
    "I have been on leave since February 2027.",
    "I was on leave from February 2027 to the present.",
    "I went on maternity leave in February 2027.",
    "I took maternity leave.",
  )
  expect when("{current_job}\n\n{away}", 16, Scope {}) == "never"
}

test "a move with no end takes the coming months, even if it was only this month" {
  text = "{current_job}\n\nI was transferred to the ER in {each("January", "March")} 2027."
  expect when(text, 16, in_icu) == "never"
  expect when(text, 24, Scope {}) == "December 2027"
  expect when(text, 6, in_er) == if text.contains("March") { "August 2027" } else { "June 2027" }
}

test "and a move within a volunteer job stays unpaid" {
  text = "I have volunteered in the ICU since January 2026.\n\n"
    + "I have been assigned to the ER since March 2027."
  expect when(text, 6, in_er) == "August 2027"
  expect when(text, 6, Scope { is_paid: true }) == "never"
}

test "several requirements have to be met in the same month" {
  text = "I worked in the ER from January 2025 to December 2025.\n\n{current_job}"

  // The ER's twelve months are all within the last 36 up to December 2027.
  er = months_of(12, Scope { ..in_er, within_last: 36 })
  expect when_all(text, [er, months_of(24, in_icu)]) == "December 2027"
  expect when_all(text, [er, months_of(25, in_icu)]) == "never"
}

const fragments: List<Text> = (
  "I have worked in the ICU since 2026|I worked in the ER from March 2027|to the present|.|.\n\n|,|"
    + "and|I|will|am|in|from|until|since|between|for|to|onward|2027|March 2027|June 2027|early 2028|"
    + "2031|three months|my contract|ends|leave|on leave|moved to|transfer to|assigned to|ER|returned"
).split('|')
  .list()
  .map(part => Text(part))

type Picks = List<u8> where it.size <= 30

test "any jumble of words about what's ahead gives a month in range, or none" (picks: Picks) {
  story = told("{current_job} {picks.map(pick => fragments[pick % fragments.size]).join(" ")}")
  month = month_of_meeting(story, [months_of(18, in_icu)]) else return
  expect month_of(2027, 4) <= month <= month_of(2029, 3)
}
