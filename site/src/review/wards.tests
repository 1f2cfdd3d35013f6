import ./helpers { Dates, er_months, icu_months, nursing_months, one_of, status_of }

test "a job on an unknown ward and a known one is shared" {
  text = "I worked in the COVID ward and the ICU from January 2020 to December 2022."
  expect nursing_months(text) == (36, 36)
  expect icu_months(text) == (0, 36)
  expect status_of(text, "three years in intensive care") == :undecided
}

const five_years = "from January 2018 to December 2022"

test "neither occasional cover nor a step-down unit is sure to be intensive care" {
  text = each(
    "I worked as a staff nurse {five_years}, and sometimes covered the ICU.",
    "I worked as a staff nurse on the neuro ward {five_years}, and occasionally floated to the ICU.",
    "I was a staff nurse {five_years}. Sometimes, I worked in the ICU.",
    "I worked in the ICU step-down unit {five_years}.",
  )
  expect nursing_months(text) == (60, 60)
  expect icu_months(text).0 == 0
}

const unknown_wards: List<Text> = [
  "the COVID-19 ward",
  "the burn unit",
  "an isolation ward",
  "the infectious diseases unit",
  "the palliative care ward",
  "the endoscopy department",
  "Ward 5",
  "the step-down unit",
  "the ICU step-down unit",
]

test "a job that was partly elsewhere is all nursing, and none of it is surely ICU" (
  dates: Dates,
  pick: u8,
) {
  other = one_of(unknown_wards, pick)
  for text in [
    "I worked in {other} and the ICU {dates.words()}.",
    "I worked in the ICU and {other} {dates.words()}.",
    "{dates.words()} I rotated between {other} and intensive care.",
    "I worked in {other} {dates.words()}, and later in the ICU.",
    "I worked in the ICU {dates.words()}. I later moved to {other}.",
  ] {
    expect (text, nursing_months(text)) == (text, (dates.length(), dates.length()))
    expect (text, icu_months(text)) == (text, (0, dates.length()))
  }
}

const cover: List<Text> = [
  "sometimes worked in the ICU", "floated to intensive care", "covered the ICU and the OR",
  "did occasional ICU shifts", "was pulled to the ICU", "helped out in critical care",
  "worked in the ICU when needed", "worked in the ICU from time to time",
]

test "occasional cover leaves every lowest total as it was" (dates: Dates, picks: (u8, u8)) {
  post = one_of(["as a staff nurse", "in the ER", "on the neuro ward"], picks.0)
  job = "I worked {post} {dates.words()}"
  for joint in [", and", " and", ". I", ". I also"] {
    text = "{job}{joint} {one_of(cover, picks.1)}."
    expect (text, icu_months(text)) == (text, (0, dates.length()))
    expect (text, er_months(text)) == (text, er_months(job))
    expect nursing_months(text) == nursing_months(job)
  }
}

test "a step-down unit is nursing, and none of it is intensive care" {
  unit = each(
    "ICU step-down unit",
    "step-down ICU",
    "intensive care stepdown",
    "step-down unit of the ICU",
  )
  text = "I worked in the {unit} {five_years}."
  expect nursing_months(text) == (60, 60) and icu_months(text) == (0, 0)
}

test "two wards may share a noun" {
  wards = each("burn and intensive care units", "ICU and COVID wards")
  expect icu_months("I worked in the {wards} {five_years}.") == (0, 60)
}

test "describing a ward doesn't make it two" {
  ward = each(
    "the COVID ICU",
    "the intensive care unit",
    "the ICU, a busy 20-bed unit,",
    "the ICU, a trauma-surgical referral unit,",
    "the ICU of the surgery department",
    "the ICU, coordinating with the pharmacy department,",
    "the ICU, mostly a cardiothoracic unit,",
    "the ICU and led unit meetings",
    "the ICU and was the unit manager",
    "the ICU, always in the same unit,",
  )
  expect icu_months("I worked in {ward} {five_years}.") == (60, 60)
}

test "one unknown ward doesn't support a claim about another" {
  job = "I worked in the {each("neuro ward", "ICU")} {five_years}."
  ward = each("the burn unit", "the ICU step-down unit", "the ICU and the burn unit")
  expect status_of(job, "three years in {ward}") == :unchecked
}

test "a department is a ward only beside some sign of nursing" {
  expect nursing_months("I worked in the logistics department {five_years}.") == (0, 60)
  expect icu_months(
    "I worked in the ICU and {each("the endoscopy department", "step-down")} {five_years}."
  ) == (0, 60)
}
