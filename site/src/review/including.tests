// A claim that names a part of the one before it.
import ./checks { Status, checks_of }
import ./helpers { told }

const jobs = "I worked part-time in the ICU from January 2015 to December 2016.\n\n"
  + "I worked full-time in the ER from January 2017 to December 2022."

fn statuses(sentence: Str) -> List<Status> {
  checks_of(told("{jobs}\n\n{sentence}.")).map(it => it.status())
}

test "'including' takes on the claim's full-time" {
  expect statuses("I have five years of full-time experience, including two years in the ICU")
    == [:supported, :unsupported]
}

test "and its conditions" {
  expect statuses("I have five years of recent experience, including two years in the ICU")
    == [:unchecked, :unchecked]
}
