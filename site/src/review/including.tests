// A claim that names a part of the one before it.
import ./checks { Outcome, Status, checks_of }
import ./helpers { one_of, statuses, told }
import ./wording { why_unchecked }

const jobs = "I worked part-time in the ICU from January 2015 to December 2016.\n\n"
  + "I worked full-time in the ER from January 2017 to December 2022."

fn statuses_of(sentence: Str) -> List<Status> { statuses("{jobs}\n\n{sentence}.") }

test "'including' takes on the claim's full-time" {
  expect statuses_of("I have five years of full-time experience, including two years in the ICU")
    == [:supported, :unsupported]
}

test "and its conditions" {
  expect statuses_of("I have five years of recent experience, including two years in the ICU")
    == [:unchecked, :unchecked]
}

// All that the page makes of each claim but the first, apart from its quote.
fn later_outcomes(sentence: Str) -> List<Outcome?> {
  checks_of(told("{jobs}\n\n{sentence}."))[1..].map(it => it.outcome)
}

const kinds: List<Text> = [
  "nursing",
  "full-time",
  "recent",
  "paid",
  "continuous full-time",
  "overseas",
]

type Count = Int where 1 <= it <= 8

test "a part of a claim is judged as if it had repeated the claim's words" (
  count: Count,
  pick: u8,
) {
  kind = one_of(kinds, pick)
  whole = "I have nine years of {kind} experience"
  (icu, er) = ("{count} years of {kind} ICU experience", "two years of {kind} ER experience")
  expected = later_outcomes("{whole}. I have {icu}. I have {er}")
  expect expected.size == 2
  for parts in [
    ", including {count} years in the ICU and two years in the ER",
    " including {count} in the ICU and two in the ER",
    ", which includes {count} years in the ICU, and two years in the ER",
    ", of which {count} were in the ICU and two in the ER",
    ", {count} of them in the ICU and two in the ER",
    ". This includes {count} years in the ICU and two years in the ER",
  ] {
    expect (parts, later_outcomes(whole + parts)) == (parts, expected)
  }

  // A claim that's only told next takes on nothing.
  for joint in [" and", ". I have", ", including ward rounds. I have"] {
    expect (joint, later_outcomes("{whole}{joint} {count} years in the ICU"))
      == (joint, later_outcomes("I have a year in the ER. I have {count} years in the ICU"))
  }
}

test "the part's note names the condition, once" {
  story = told(
    each(
      "I have five years of recent experience, including two years in the ICU.",
      "In recent years I have had five years of work, including two years in the ICU.",
    )
  )
  expect why_unchecked(checks_of(story)[1], story.passages[0])
    == "The page doesn't test when it was (“recent”)."
}

test "a claim that isn't checked still passes on its full-time" {
  expect statuses_of("I have five years of full-time wound care, including two years in the ICU")
    == [:unchecked, :unsupported]
}
