// Claims that name several wards, which are added together.
import ./helpers { check_of, status_of }
import ./wording { reason_for }

const er = "I worked in the ER from January 2019 to December 2022."

fn note_on(jobs: Str, words: Str) -> Text {
  check = check_of(jobs, words)
  reason_for(check.outcome else panic("it isn't checked"), check.needed)
}

test "with 'and', a ward that has no job makes the claim unsupported" {
  expect status_of(er, "four years in the ICU and the ER") == :unsupported
  expect note_on(er, "four years in the ICU and the ER").contains("intensive care")
}

test "with 'or', either ward will do" {
  expect status_of(er, "four years in the ICU or the ER") == :supported
}

test "a short job on the second ward is enough" {
  jobs = "I worked in the ER from January 2019 to October 2022. "
    + "I worked in the ICU from November 2022 to December 2022."
  expect status_of(jobs, "four years in the ICU and the ER") == :supported
}
