import ../rules/entry { Scope, Ward }
import ./helpers { Dates, one_of, status_of, told }

// Each ward that has a total, with its lowest and highest.
fn by_ward(text: Str) -> List<(Ward, (Int, Int))> {
  history = told(text).history
  Ward.all.filter_map(ward => {
    total = history.total(Scope { wards: [ward] })
    if total.highest > 0 { some((ward, (total.lowest, total.highest))) } else { none }
  })
}

const five_years_in_icu = "From January 2018 to December 2022 I worked in the ICU"

test "describing the patients doesn't share the job with their wards" {
  text = five_years_in_icu + each(
    ", caring for patients on dialysis and responding to emergency cases.",
    " at Makati Medical Center, handling adult and geriatric patients with renal failure.",
  )
  expect by_ward(text) == [(:intensive_care, (60, 60))]
  expect status_of(text, "over four years in intensive care") == :supported
}

const posts: List<Text> = [
  "in the ICU",
  "in the ER",
  "on the neuro ward",
  "as a dialysis nurse",
  "in the OR and the PACU",
]

const kinds: List<Text> = ["pediatric", "geriatric", "psychiatric", "oncology", "emergency", "ICU"]

const treatments: List<Text> = [
  "dialysis",
  "telemetry",
  "renal replacement therapy",
  "critical care",
]

const origins: List<Text> = ["the ER", "the operating room", "a nursing home", "the burn unit"]

test "words about the patients change no ward's total" (dates: Dates, picks: (u8, u8, u8, u8)) {
  job = "I worked {one_of(posts, picks.0)} {dates.words()}"
  (kind, treatment, origin) =
    (one_of(kinds, picks.1), one_of(treatments, picks.2), one_of(origins, picks.3))
  expected = by_ward(job)
  for patients in [
    "{kind} patients",
    "{kind} and trauma cases",
    "patients who needed {treatment}",
    "adults on {treatment}",
    "patients transferred from {origin} and the recovery room",
    "very ill patients, including those on {treatment}",
  ] {
    for joint in [", caring for", " with", ", where I handled", ". I mostly looked after"] {
      text = "{job}{joint} {patients}."
      expect (text, by_ward(text)) == (text, expected)
    }
  }
}

test "a second ward still shares the job, even after words about patients" {
  rest = each(
    "and in the ER",
    "and then the ER",
    "and later moved to the ER",
    "and was an ER nurse",
    "and handled the ER",
  )
  expect by_ward("{five_years_in_icu}, caring for patients on dialysis, {rest}.")
    == [(:intensive_care, (0, 60)), (:emergency, (0, 60))]
}

test "a job's patients stand in for its ward only if it names none" {
  job = "From January 2018 to December 2022 I was a staff nurse caring for dialysis patients."
  expect by_ward(job) == [(:dialysis, (60, 60))]
  expect by_ward("{job} I was assigned to the ICU.") == [(:intensive_care, (60, 60))]
}
