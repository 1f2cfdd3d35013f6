import ../rules/gaps { unexplained }
import ./helpers { Dates, icu_months, labels, nursing_months, one_of, told }

fn gaps_in(text: Str) -> List<Text> { unexplained(told(text).history).map(gap => gap.label()) }

test "clinical rotations and OJT are study" {
  words =
    each("did my clinical rotations in the ICU", "had my OJT in the ER", "did my ICU rotation")
  text = "From June 2014 to March 2015 I {words} at PGH."
  expect labels(text) == ["Study"]
  expect nursing_months(text) == (0, 0) and gaps_in(text) == ["Apr 2015 – Mar 2027"]
}

test "caring for a relative is personal time" {
  words = each(
    "took care of my aunt who was in the hospital",
    "looked after my brother, who was on dialysis",
  )
  text = "From January 2021 to June 2021 I {words}."
  expect labels(text) == ["Personal time"]
  expect nursing_months(text) == (0, 0) and gaps_in(text) == ["Jul 2021 – Mar 2027"]
}

const places: List<Text> = [
  "in the ICU",
  "at Makati Medical Center",
  "on the neuro ward",
  "in the hospital",
]

// What the nurse did adds nothing, whether it has dates of its own or is told beside a job.
fn expect_no_practice(did: Str, dates: Dates, label: Str) {
  for text in ["I {did} {dates.words()}.", "{dates.words()}, I {did}."] {
    expect (text, labels(text), nursing_months(text)) == (text, [label], (0, 0))
    expect unexplained(told(text).history).all(gap => gap.first > dates.run().last)
  }

  beside_job = "I was a staff nurse {dates.words()}. I {did}."
  expect (beside_job, labels(beside_job)) == (beside_job, ["Nursing"])
}

const placements: List<Text> = [
  "clinical rotation", "clinical rotations", "OJT", "on-the-job training", "RLE", "RLEs",
  "related learning experience", "clinical placement",
]

test "a student's placement is study, wherever it was" (dates: Dates, picks: (u8, u8)) {
  (placement, place) = (one_of(placements, picks.0), one_of(places, picks.1))
  for did in [
    "did my {placement} {place}",
    "worked {place} for my {placement}",
    "was assigned {place}, as part of my {placement}",
  ] {
    expect_no_practice(did, dates, "Study")
  }
}

const relatives: List<Text> = [
  "my mother",
  "my uncle",
  "my sister",
  "my niece",
  "my cousin",
  "my tita",
  "my father-in-law",
  "my stepson",
  "my bedridden great-aunt",
  "my 90-year-old grandparents",
  "our lola",
  "a sick relative",
]

const caring: List<Text> = [
  "cared for",
  "took care of",
  "looked after",
  "nursed",
  "stayed with",
  "served as the private nurse of",
  "gave up my job to care for",
]

test "caring for any relative is personal time, wherever it was" (
  dates: Dates,
  picks: (u8, u8, u8),
) {
  did = "{one_of(caring, picks.0)} {one_of(relatives, picks.1)} {one_of(places, picks.2)}"
  expect_no_practice(did, dates, "Personal time")
}

test "a job that only mentions a placement or a relative is still a job" {
  when = "from January 2018 to December 2022"
  text = each(
    "After my OJT in the ER, I worked in the ICU {when}.",
    "I worked in the ICU {when} supervising OJT students.",
    "I worked in the ICU {when}, where I had done my clinical rotations.",
    "I rotated between day and night shifts in the ICU {when}.",
    "I worked in the ICU {when} while caring for my aunt.",
    "I worked nights in the ICU {when} to take care of my mother.",
    "I was an ICU nurse {when} to support my brother.",
    "I cared for a young mother in the ICU {when}.",
    "I looked after my patients' relatives in the ICU {when}.",
  )
  expect icu_months(text) == (60, 60)
}
