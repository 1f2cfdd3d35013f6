// Time in a hospital that wasn't spent as a nurse.
import ./helpers { Dates, counted, icu_months, labels, nursing_months, on_ward, one_of }

const when = "from January 2019 to December 2022"

test "another profession is work outside nursing" {
  text = each(
    "I worked as a pharmacist at Makati Medical Center {when}.",
    "I worked as a respiratory therapist in the ICU {when}.",
    "I worked at Makati Medical Center {when}. I was a billing clerk.",
  )
  expect labels(text) == ["Work outside nursing"] and nursing_months(text) == (0, 0)
}

test "being a patient, or sending out a CV, is personal time" {
  text = each(
    "From January 2021 to March 2021 I was in the ICU with pneumonia.",
    "From January 2019 to December 2019 I sent my CV to hospitals.",
  )
  expect labels(text) == ["Personal time"] and nursing_months(text) == (0, 0)
}

test "a colleague's title changes nothing" {
  expect nursing_months("I worked in the ICU {when}. I worked closely with the pharmacist.")
    == (48, 48)
}

const titles: List<Text> = [
  "pharmacist", "midwife", "registered midwife", "medical technologist", "physical therapist",
  "physiotherapist", "radiographer", "dietitian", "social worker", "paramedic", "doctor",
  "billing clerk", "dialysis technician", "nursing aide",
]

const places: List<Text> = [
  "in the ICU",
  "at Makati Medical Center",
  "on the neuro ward",
  "in a clinic",
]

test "a job under another title adds no nursing, wherever the title stands" (
  dates: Dates,
  picks: (u8, u8),
) {
  (title, place, time) = (one_of(titles, picks.0), one_of(places, picks.1), dates.words())
  for text in [
    "I worked as a {title} {place} {time}.",
    "{time} I was a {title} {place}.",
    "I worked {place} {time}, as a {title}.",
    "I started {place} {time}, as a {title}.",
    "I worked {place} {time} as the {title} under the head nurse.",
    "I worked {place} {time}. I was a {title}.",
    "I worked {place} {time}. It was busy. My role was {title}.",
    "I was a {title}. I worked {place} {time}.",
    "{title}, {place}, {time}",
    "{title}\n{place}, {time}",
    "{place}, {time}\n{title}",
  ] {
    expect (text, labels(text), nursing_months(text)) == (text, ["Work outside nursing"], (0, 0))
  }
}

test "a title that isn't this job's leaves it nursing" (dates: Dates, pick: u8) {
  (title, job) = (one_of(titles, pick), "I worked in the ICU {dates.words()}")
  for text in [
    "{job} with a {title}.",
    "{job}, alongside the surgeon, {title} and chaplain.",
    "{job}, where I assisted the {title}.",
    "{job}, as well as a {title} could ask.",
    "{job}. I watched the {title} work.",
    "{job}. The {title} taught me a lot.",
    "{job}. My supervisor was a {title}.",
    "{job}. I was not a {title}.",
    "{job}. Before that I was a {title}.",
    "{job}. I later became a {title}.",
    "{job}. I am also a {title}.",
    "I was a {title}. Then {job}.",
    "I began my career as a {title}. {job}.",
  ] {
    expect (text, icu_months(text)) == (text, (dates.length(), dates.length()))
  }
}

test "a patient's or an applicant's time at a hospital adds no nursing" (dates: Dates, pick: u8) {
  place = one_of(places, pick)
  for did in [
    "was {place} with pneumonia",
    "was {place} with severe COVID-19",
    "stayed {place} with appendicitis",
    "was {place} as a patient",
    "sent my résumé to hospitals",
    "was submitting applications to clinics",
    "applied at several hospitals",
  ] {
    for text in ["I {did} {dates.words()}.", "{dates.words()} I {did}."] {
      expect (text, labels(text), nursing_months(text)) == (text, ["Personal time"], (0, 0))
    }

    beside_job = "I was a staff nurse {dates.words()}. I {did}."
    expect (beside_job, labels(beside_job)) == (beside_job, ["Nursing"])
  }
}

test "any words may describe a title" {
  title = each(
    "a trained caregiver",
    "a live-in caregiver",
    "a senior patient care technician",
    "a nurse technician",
    "a licensed practising midwife",
    "a speech and language therapist",
    "their secretary",
  )
  text = each("I worked as {title} in the ICU {when}.", "I was {title} in the ICU {when}.")
  expect (text, labels(text)) == (text, ["Work outside nursing"])
}

test "a patient care technician isn't a patient" {
  expect labels("I worked as a patient care technician in the ICU {when}.")
    == ["Work outside nursing"]
}

test "a nurse-midwife is a nurse" {
  title =
    each("nurse-midwife", "registered nurse-midwife", "staff nurse and midwife", "nurse/midwife")
  text = each(
    "I worked as a {title} in the delivery room {when}.",
    "I worked in the delivery room {when}. I was a {title}.",
  )
  expect (text, counted(text, on_ward(:maternity))) == (text, (48, 48))
}

test "words that only look like a title or a patient's stay leave a job nursing" {
  text = each(
    "After working as a midwife, I worked in the ICU {when}.",
    "I was a caregiver before joining the ICU {when}.",
    "I was an ICU nurse {when}. I was a clinical instructor.",
    "I worked in the ICU {when}. I served as secretary of the union.",
    "Doctor's Hospital, ICU, {when}",
    "ICU, {when}\n• Assisted physician in intubation\n• Doctor's orders",
    "I was a nurse assisting Doctor Reyes in the ICU {when}.",
    "{when} I was in the ICU as a patient educator.",
    "I was in the ICU with pneumonia patients {when}.",
    "I worked in the ICU with COVID {when}.",
    "{when} I was in the ICU dealing with sepsis.",
  )
  expect (text, icu_months(text)) == (text, (48, 48))
}
