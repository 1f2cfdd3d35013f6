// Claims that stand beside words which seem to tie them to a job, a date or some study.
import ./checks { Status }
import ./helpers { current_job, statuses_in_2027 }

test "a plain claim in its own paragraph is listed" {
  (sentence, status) = each(
    ("I have been an ICU nurse here for six years.", Status.unchecked),
    ("I passed the NCLEX in 2024 and have been an ICU nurse for six years.", Status.unsupported),
    ("I have five years of experience since passing the board exam.", Status.unchecked),
  )
  expect statuses_in_2027("{current_job}\n\n{sentence}") == [status]
}
