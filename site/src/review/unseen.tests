// Claims whose amount has no unit of its own, or comes first in its sentence.
import ./checks { Status, checks_of }
import ./helpers { told }
import ./wording { reason_for }

const icu = "I worked in the ICU from January 2019 to March 2023."
const jobs = "{icu}\n\nI worked in the ER from April 2023 to March 2024."

fn verdicts(sentence: Str) -> List<(Text, Status)> {
  checks_of(told("{jobs}\n\n{sentence}.")).map(it => (it.quote, it.status()))
}

test "a bare number with a ward is a claim of its own" {
  sentence = "I have three years in ICU and two in ER"
  expect verdicts(sentence) == [("three years in ICU", :supported), ("two in ER", :unsupported)]
  second = checks_of(told("{jobs}\n\n{sentence}."))[1]
  expect second.outcome.map(it => reason_for(it, second.needed))
    == "It needs 2 yr. The dates give 1 yr, 1 year short."
}

test "a number that counts something else isn't a claim" {
  rest = each(
    " and two children",
    " and two children, one in the NICU",
    " and two ER certificates",
    " and was one of the ER trainers",
    ", caring for two patients on days and six in the ER",
  )
  expect verdicts("I have three years in ICU{rest}") == [("three years in ICU", :supported)]
}

test "an amount that opens its sentence is a claim" {
  expect verdicts("For six years I have been an ICU nurse") == [("six years", :unsupported)]
  expect verdicts("For four years I was an ICU nurse") == [("four years", :supported)]
  sentence = "For the past four years I have been an ICU nurse"
  expect verdicts(sentence) == [(sentence, :unchecked)]
}

test "with a date, it's still the length of a job" {
  story = told("For three years from February 2016 I worked in the ER.")
  expect story.history.entries.map(it => (it.label(), it.period.core().label()))
    == [("Emergency", "Feb 2016 – Jan 2019")]
  expect checks_of(story).is_empty()
}
