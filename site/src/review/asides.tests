// Dated sentences that tell of no job of the nurse's.
import ../rules/entry { Scope }
import ./helpers {
  Dates, counted, current_job, four_years_in_icu, hints, icu_months, in_er, in_icu, nursing_months,
  one_of, statuses, told,
}

test "a membership, a wish and a sister's job add no practice" {
  aside = each(
    "I have been a member of the Critical Care Nurses Association since 2018.",
    "I have wanted to work in critical care since 2018.",
    "My sister has worked in an ICU in London since 2018.",
  )
  text = "{current_job}\n\n{aside}\n\n{four_years_in_icu}"
  expect nursing_months(text) == (15, 15) and icu_months(text) == (15, 15)
  expect statuses(text) == [:unsupported]
}

test "nor does a hospital's history" {
  text = current_job + each(" ", "\n\n") + "The hospital has served Manila since 1969."
  expect nursing_months(text) == (15, 15)
}

test "a member of a ward's team works there" {
  expect icu_months("I have been a member of the ICU team since 2018.") == (100, 111)
}

const others: List<Text> = [
  "my sister", "my best friend", "our head nurse", "a colleague of mine", "Dr. Cruz", "she", "they",
  "the hospital", "Makati Medical Center", "St. Luke's", "my hospital", "it",
]

const deeds: List<Text> = [
  "has worked in the ICU", "worked in critical care", "has been an ICU nurse", "has had an ICU",
  "has served ICU patients", "was assigned to the ICU",
]

const pursuits: List<Text> = [
  "have wanted to work in critical care",
  "have dreamed of being an ICU nurse",
  "have been hoping for a job in the ICU",
  "have been interested in critical care",
  "have been passionate about intensive care",
  "have admired the ICU at Makati Medical Center",
  "have lived near the hospital",
  "have lived in Manila",
  "have read about critical care",
  "have been a member of the Critical Care Nurses Association",
  "have belonged to the Society of Critical Care Medicine",
  "have served on the board of the Emergency Nurses Association",
  "have been with the Philippine Society of Critical Care",
]

// Its date may be written at either end.
fn datings(words: Str, dates: Dates) -> List<Text> {
  ["since 2005", dates.words(), "throughout 2009"].flat_map(when => [
    "{words} {when}.",
    "{when}, {words}.",
  ]) + ["{words} until June 2024."]
}

const careers: List<Text> = [
  current_job,
  "I am an ICU nurse.",
  "I joined the ICU in January 2018.",
  "I have worked at Makati Medical Center since January 2020.",
  "I worked in Dubai from January 2020 to December 2021.",
  "I was a staff nurse from January 2020 to December 2021.",
]

fn expect_no_practice(aside: Str, career: Str) {
  for text in ["{career} {aside}", "{career}\n\n{aside}", "{aside} {career}"] {
    for scope in [Scope {}, in_icu, in_er] {
      expect (text, counted(text, scope).0 <= counted(career, scope).0) == (text, true)
    }
  }
}

test "nothing that's said of someone or something else raises a lowest total" (
  dates: Dates,
  picks: (u8, u8, u8),
) {
  for aside in datings("{one_of(others, picks.0)} {one_of(deeds, picks.1)}", dates) {
    expect_no_practice(aside, one_of(careers, picks.2))
  }
}

test "nor does anything that the nurse did besides work" (dates: Dates, picks: (u8, u8)) {
  for aside in datings("I {one_of(pursuits, picks.0)}", dates) {
    expect_no_practice(aside, one_of(careers, picks.1))
  }
}

test "it's no job in a job's own sentence, or on a line of a résumé, either" {
  text = each(
    "I am an ICU nurse and have lived in Manila since 2010.",
    "I have lived in Manila since 2010, and work in the ICU.",
    "I am an ICU nurse and have been a member of the Nurses Association since 2018.",
    "I work at Makati Medical Center, which has served Manila since 1969.",
    "I work at a hospital that has served Manila since 1969.",
    "I am proud that the hospital has served Manila since 1969.",
    "My sister, who is a nurse, has worked in an ICU since 2018.",
    "My sister's been an ICU nurse since 2018.",
    "I was inspired by my aunt, an ICU nurse since 1998.",
    "My dream since 2018 has been to work in the ICU.",
    "Working in the ICU has been my goal since 2018.",
    "I have wanted, since 2018, to work in the ICU.",
    "I have loved ICU nursing since 2018.",
    "I work at a hospital founded in 1969.",
    "Serving Manila since 1969, the hospital has 500 beds.",
    "I am a nurse. There has been an ICU at the hospital since 1990.",
    "I have a sister who has worked in the ICU since 2018.",
    "My friend worked in the ER from 2010 to 2015 and has worked in the ICU since 2016.",
    "Member, Critical Care Nurses Association, 2018 - present",
  )
  expect (text, nursing_months(text).0) == (text, 0)
}

test "a job keeps the details that are told after it, and the aside gets a hint" (pick: u8) {
  aside = "I {one_of(pursuits, pick)} since 2005."
  for (job, detail) in [
    ("I worked at PGH from 2020 to 2024.", "I was assigned to the ICU. It was unpaid."),
    ("I have worked in the ICU since January 2020.", "I left in June 2021."),
  ] {
    text = "{job} {aside} {detail}"
    expect (text, told(text).history) == (text, told("{job} {detail}").history)
    expect hints(text) is [hint] and hint.starts_with("“2005” isn't counted")
  }
}

test "the nurse's own job counts, however she tells it" (dates: Dates) {
  for words in [
    "I was in the ICU",
    "I was part of the ICU team",
    "I was a member of the ICU staff",
    "I was a preceptor in the ICU",
    "I cared for ICU patients",
    "I held a post in the ICU",
    "I practised in critical care",
    "I loved working in the ICU",
    "I worked in the ICU and mentored new nurses",
    "I worked in the ICU, where my friend was a doctor,",
    "I worked in the ICU of a hospital that has 500 beds",
    "my friend and I worked in the ICU",
    "my first job was in the ICU",
    "the hospital employed me in the ICU",
    "I was a nurse who worked in the ICU",
    "Staff Nurse I assigned to the ICU,",
    "Our Lady of Lourdes Hospital, ICU,",
    "Good Hope Hospital, ICU,",
    "I planned care for patients in the ICU",
    "ICU, United Doctors Hospital,",
    "ICU Nurse, Red Cross Society Hospital,",
  ] {
    for text in ["{words} {dates.words()}.", "{dates.words()}, {words}."] {
      expect (text, icu_months(text)) == (text, (dates.length(), dates.length()))
    }
  }
}

test "in a statement that never says 'I', the nurse may be named" (dates: Dates) {
  for words in ["Ana Reyes worked in the ICU", "She was an ICU nurse", "Her job was in the ICU"] {
    text = "{words} {dates.words()}. St. Luke's has served ICU patients since 1969."
    expect (text, icu_months(text)) == (text, (dates.length(), dates.length()))
  }
}

test "an aside with no date doesn't make a job nursing, or full-time" {
  remark = each(
    ". My sister is a full-time nurse",
    ". I wanted to work full-time in a hospital",
    ". I am a member of the Critical Care Nurses Association",
    ", where my friend was an ICU nurse",
  )
  job = "I worked in Dubai from January 2020 to December 2021"
  expect (remark, told("{job}{remark}.").history) == (remark, told(job).history)
}

test "words that name no job may still give the dates of study or leave" {
  (text, label) = each(
    ("I lived in Cebu from 2010 to 2014. I studied nursing there.", "Study"),
    ("I took maternity leave. I was away from March to June 2021.", "Leave"),
  )
  expect told(text).history.entries.map(it => it.label()) == [label]
}
