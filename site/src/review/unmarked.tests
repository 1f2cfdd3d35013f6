// Claims that stand beside words which seem to tie them to a job, a date or some study.
import ./checks { Status }
import ./helpers { current_job, one_of, statuses, told }

test "a plain claim in its own paragraph is listed" {
  (sentence, status) = each(
    ("I have been an ICU nurse here for six years.", Status.unchecked),
    ("I passed the NCLEX in 2024 and have been an ICU nurse for six years.", Status.unsupported),
    ("I have five years of experience since passing the board exam.", Status.unchecked),
  )
  expect statuses("{current_job}\n\n{sentence}") == [status]
}

const claims: List<Text> = [
  "have been an ICU nurse for #",
  "have worked in the ICU for #",
  "have # of ICU experience",
  "bring # of experience",
  "was a staff nurse for #",
]

const amounts: List<Text> = [
  "six years",
  "over 30 months",
  "a decade",
  "ten solid years",
  "ten and a half (10.5) years",
]

const settings: List<Text> = [
  "I CLAIM here.",
  "There I CLAIM.",
  "I passed the NCLEX in 2024 and CLAIM.",
  "I graduated in 2015 and CLAIM.",
  "I got married in 2015, and I CLAIM.",
  "I CLAIM, and will take the IELTS in 2028.",
  "I CLAIM since passing the board exam.",
  "I CLAIM since finishing my degree.",
  "I CLAIM to support my family.",
  "I studied nursing from 2010 to 2014. I CLAIM here.",
]

test "whatever is around a claim, it gets one mark, and adds no practice" (picks: (u8, u8)) {
  words = one_of(claims, picks.0).replace("#", one_of(amounts, picks.1))
  for setting in settings {
    text = "{current_job}\n\n{setting.replace("CLAIM", words)}"
    expect (text, statuses(text) is [:unsupported | :unchecked]) == (text, true)
    expect (text, told(text).history.entries.count(it => it.may_be_practice())) == (text, 1)
  }
}

test "one that the page can't place isn't supported by work elsewhere, or at another time" {
  words =
    each("worked in the ICU there for a year", "have a year of ICU experience since my degree")
  expect statuses("{current_job}\n\nI {words}.") == [:unchecked]
}

test "a length that's no claim still gets no mark" {
  sentence = each(
    "I have lived here for six years.",
    "I studied there for four years.",
    "My friend has worked there for six years.",
    "I joined the ER in 2015 and stayed there for two years.",
    "I was hospitalized in March 2020 and stayed in the ICU for two months.",
    "I am on a contract in the ER for two years from June 2027.",
  )
  expect (sentence, statuses("{current_job}\n\n{sentence}")) == (sentence, [])
}
