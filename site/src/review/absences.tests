// A nurse who's on leave from her current job, or has resigned from it.
import ../rules/months { full_name }
import ../rules/requirement { Experience }
import ./helpers { counted, current_job, hints_in_2027, on_ward, told_in_2027 }
import ./outlook { month_of_meeting }

const in_icu = on_ward(:intensive_care)

fn month_named(text: Str) -> Text? {
  asked = Experience { needed: 24, scope: in_icu }
  month_of_meeting(told_in_2027(text), [:experience(asked)]).map(month => full_name(month))
}

fn asks_for_leave(text: Str) -> Bool {
  hints_in_2027(text).any(hint => hint.starts_with("When was this leave? Give its dates"))
}

test "a nurse who's on leave is promised no month" {
  text = current_job + each(
    "\n\nI am currently on maternity leave.",
    "\n\nI am on maternity leave until June 2027.",
    " I am on maternity leave until June 2027.",
  )
  expect counted(text, in_icu) == (0, 15) and asks_for_leave(text)
  expect month_named(text) is none
}

test "nor is one who has resigned" {
  text = current_job
    + each(" ", "\n\n")
    + each("In October 2026 I resigned to care for my mother.", "I resigned in October 2026.")
  expect counted(text, in_icu) == (10, 10)
  expect month_named(text) is none
}
