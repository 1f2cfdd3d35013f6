import ../rules/entry { Ward }
import ./helpers { months, status_of }

// Each ward that has a total, with its lowest and highest.
fn by_ward(text: Str) -> List<(Ward, (Int, Int))> {
  Ward.all.map(ward => (ward, months(text, ward: ward))).filter(row => row.1 != (0, 0))
}

const icu_job = "From January 2018 to December 2022 I worked in the ICU"

test "describing the patients doesn't share the job with their wards" {
  text = icu_job + each(
    ", caring for patients on dialysis and responding to emergency cases.",
    " at Makati Medical Center, handling adult and geriatric patients with renal failure.",
  )
  expect by_ward(text) == [(:intensive_care, (60, 60))]
  expect status_of(text, "over four years in intensive care") == :supported
}
