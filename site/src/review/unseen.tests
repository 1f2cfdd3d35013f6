// Claims whose amount has no unit of its own, or comes first in its sentence.
import ./checks { Outcome, Status, checks_of }
import ./helpers { Dates, one_of, told }
import ./wording { reason_for }

const icu = "I worked in the ICU from January 2019 to March 2023."
const jobs = "{icu}\n\nI worked in the ER from April 2023 to March 2024."

fn verdicts(sentence: Str) -> List<(Text, Status)> {
  checks_of(told("{jobs}\n\n{sentence}.")).map(it => (it.quote, it.status()))
}

test "a bare number with a ward is a claim of its own" {
  sentence = "I have three years in ICU and two in ER"
  expect verdicts(sentence) == [("three years in ICU", :supported), ("two in ER", :unsupported)]
  second = checks_of(told("{jobs}\n\n{sentence}."))[1]
  expect second.outcome.map(it => reason_for(it, second.needed))
    == "It needs 2 yr. The dates give 1 yr, 1 year short."
}

test "a number that counts something else isn't a claim" {
  rest = each(
    " and two children",
    " and two children, one in the NICU",
    " and two ER certificates",
    " and was one of the ER trainers",
    ", caring for two patients on days and six in the ER",
  )
  expect verdicts("I have three years in ICU{rest}") == [("three years in ICU", :supported)]
}

test "a number that carries on a job's length leaves the job shared" {
  story = told("From January 2015 to December 2019 I worked three years in ICU and two in ER.")
  expect story.history.entries.map(it => it.label()) == ["Intensive care / Emergency"]
  expect checks_of(story).map(it => it.status()) == [:undecided, :undecided]
  expect verdicts("I hope to spend three years in ICU and two in ER") == []
}

test "an amount that opens its sentence is a claim" {
  expect verdicts("For six years I have been an ICU nurse") == [("six years", :unsupported)]
  expect verdicts("For four years I was an ICU nurse") == [("four years", :supported)]
  sentence = "For the past four years I have been an ICU nurse"
  expect verdicts(sentence) == [(sentence, :unchecked)]
}

test "it's read past an aside, and up to the next claim" {
  expect verdicts("For five years, as a staff nurse, I worked in the ICU")
    == [("five years, as a staff nurse", :unsupported)]
  expect verdicts("For four years, without a break, I was an ICU nurse") is [(_, :supported)]
  expect verdicts("For four years, without pay, I was an ICU nurse") is [(_, :unchecked)]
  expect verdicts("For six years I have been a nurse with one year in ER")
    == [("six years", :unsupported), ("one year in ER", :supported)]
}

test "with a date, it's still the length of a job" {
  story = told("For three years from February 2016 I worked in the ER.")
  expect story.history.entries.map(it => (it.label(), it.period.core().label()))
    == [("Emergency", "Feb 2016 – Jan 2019")]
  expect checks_of(story).is_empty()
}

// All that the page makes of a sentence's claims, apart from their quotes.
fn outcomes(career: (Dates, Dates), sentence: Str) -> List<(Int, Outcome?)> {
  text = "I worked in the ICU {career.0.words()}.\n\nI worked in the ER {career.1.words()}."
  checks_of(told("{text}\n\n{sentence}.")).map(it => (it.needed, it.outcome))
}

type Count = Int where 1 <= it <= 90

const qualifiers: List<Text> = ["", "over ", "nearly ", "at least ", "about "]

test "leaving out a unit that's already been said changes no claim" (
  career: (Dates, Dates),
  count: Count,
  picks: (u8, u8),
) {
  (unit, number) = if picks.0 % 2 == 0 { ("years", 1 + count % 9) } else { ("months", Int(count)) }
  bare = "{one_of(qualifiers, picks.1)}{number}"
  for wording in [
    "I have 3 {unit} in ICU and # in ER",
    "I have 3 {unit} in ICU, # in the ER, and # in dialysis",
    "I have 3 {unit} of nursing experience, including # in a busy ER",
    "I have 3 {unit} of ICU experience and # of full-time ER experience",
    "I spent 3 {unit} in the ICU and another # as an ER nurse",
    "I have 3 {unit} in ICU as well as # of paid ER work",
    "I have 3 {unit} of experience, of which # were in ER",
    "For 3 {unit} I was an ICU nurse, and for # I was an ER nurse",
    "I have 3 {unit} in ICU plus # in the burn unit",
    "I have 3 {unit} of experience (# in ICU, # in ER)",
    "I have 3 {unit} in dialysis and # each in ICU and ER",
    "I worked in the ICU for 3 {unit} and in the ER for #",
    "Recently I have had 3 {unit} in the ICU and # in the ER",
    "I was a staff nurse from 2020 to 2025, and spent 3 {unit} in ICU and # in ER",
  ] {
    full = outcomes(career, wording.replace("#", "{bare} {unit}"))
    expect (wording, outcomes(career, wording.replace("#", bare))) == (wording, full)
    expect full.size == 1 + wording.bytes.count(it => it == '#')
  }
}

const doings: List<Text> = [
  "I have been an ICU nurse",
  "I've worked in the ER",
  "I worked full-time in the ICU and the ER",
  "I have been a registered nurse",
  "I was a head nurse",
  "I worked in dermatology",
  "I have been a calm and caring ICU nurse",
  "I was an ICU nurse in Saudi Arabia",
  "I have worked continuously in the ICU",
  "I was assigned to the ICU abroad",
  "I worked in the ICU at Makati Medical Center",
  "my work has been in the ICU",
  "I studied nursing",
  "I lived in Cebu",
  "I cared for my mother",
]

test "an amount gets the same verdict at either end of its sentence" (
  career: (Dates, Dates),
  count: Count,
  picks: (u8, u8),
) {
  doing = one_of(doings, picks.0)
  for amount in [
    "for {one_of(qualifiers, picks.1)}{count} months",
    "for {count} months now",
    "for {count} consecutive months",
    "for a total of {count} months",
    "for the past {count} months",
    "over the last {count} months",
  ] {
    at_end = outcomes(career, "{doing} {amount}")
    for sentence in ["{amount} {doing}", "{amount}, {doing}", "{amount} {doing}, and I loved it"] {
      expect (sentence, outcomes(career, sentence)) == (sentence, at_end)
    }
  }
}

test "a claim is seen beside words about study or plans" {
  sentence = each(
    "I will bring six years of ICU experience to your team",
    "I am a BSN graduate with six years of ICU experience",
    "I graduated in 2015 and have six years in the ICU",
  )
  expect verdicts(sentence) is [(_, :unsupported)]
}

test "the words around a claim change neither its verdict nor the history" (
  career: (Dates, Dates),
  count: Count,
) {
  plain = outcomes(career, "I have {count} months in the ICU")
  for wording in [
    "I will bring # of ICU experience to your team",
    "I would like to offer my # of ICU experience",
    "I am applying for this post with # of ICU experience",
    "I am seeking an ER post with # of experience in the ICU",
    "I am a master's student with # of ICU experience",
    "I have # of ICU experience with ACLS training",
    "I graduated in 2009 and have # in the ICU",
    "I passed the board exam in 2009 and now have # in the ICU",
  ] {
    expect (wording, outcomes(career, wording.replace("#", "{count} months"))) == (wording, plain)
  }
}

test "experience that's yet to come isn't claimed" {
  lead = each("I hope to gain", "I hope to have", "Soon I will have")
  expect verdicts("{lead} six years of ICU experience") == []
}
