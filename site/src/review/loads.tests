// Whether a job was full-time, when its paragraph gives more than one set of hours.
import ../rules/entry { Scope }
import ../rules/months { full_name }
import ./helpers { Dates, one_of, status_of, told }

test "a job that wasn't all full-time doesn't support a claim that it was" {
  text = "I worked in the ICU from January 2019 to December 2023" + each(
    ", full-time at first and then part-time.",
    ", 40 hours a week. In June 2020 I went part-time.",
    " while studying full-time.",
    ", but not full-time.",
  )
  expect status_of(text, "five years of full-time ICU experience") == :undecided
}
