// Leave that has no dates, and no job in its paragraph.
import ../rules/entry { Scope }
import ./helpers { Dates, icu_months, months, one_of, status_of, told, unexplained_months }

const job = "I worked in the ICU from January 2019 to December 2022."

test "its length comes off the lowest total" {
  text = "{job}\n\nI took six months of maternity leave."
  expect icu_months(text) == (42, 48)
  expect status_of(text, "four years of ICU experience") == :undecided
  expect status_of(text, "three years of ICU experience") == :supported
}

test "with no length, the job before it adds only to the highest total" {
  expect icu_months("{job}\n\nI took maternity leave.") == (0, 48)
}

test "'after that' puts it outside the jobs" {
  expect icu_months("{job}\n\nAfter that I took six months of maternity leave.") == (48, 48)
}

const kinds: List<Text> = ["leave", "maternity leave", "unpaid sick leave", "time off"]

const scopes: List<Scope> = [
  Scope {},
  Scope { is_full_time: true },
  Scope { wards: [:intensive_care] },
  Scope { wards: [:emergency] },
  Scope { wards: [:intensive_care, :emergency] },
]

test "wherever it's told, every lowest total loses its length, and nothing else changes" (
  dates: (Dates, Dates),
  picks: (u8, u8),
) {
  away = 1 + Int(picks.0) % 30
  jobs = [
    "I worked full-time in the ICU {dates.0.words()}.",
    "I worked in the ER {dates.1.words()}.",
  ]
  plain = jobs.join("\n\n")
  for at in 0..=2 {
    text =
      (jobs[..at] + ["I took {away} months of {one_of(kinds, picks.1)}."] + jobs[at..]).join("\n\n")
    (with_leave, without) = (told(text).history, told(plain).history)
    for scope in scopes {
      expect (text, with_leave.total(scope).lowest)
        == (text, max(0, without.total(scope).lowest - away))
      expect with_leave.total(scope).highest == without.total(scope).highest
    }

    expect unexplained_months(text) == unexplained_months(plain)
  }
}

test "with no length, it does what it would in the paragraph of the job before it" (
  dates: (Dates, Dates),
  pick: u8,
) {
  (icu, er) = ("I worked in the ICU {dates.0.words()}.", "I worked in the ER {dates.1.words()}.")
  for layout in ["{icu}#\n\n{er}", "{icu}\n\n{er}#", "{icu} {er}#"] {
    leave = "I took {one_of(kinds, pick)}."
    (apart, together) = (layout.replace("#", "\n\n{leave}"), layout.replace("#", " {leave}"))
    expect (apart, months(apart), icu_months(apart))
      == (apart, months(together), icu_months(together))
  }
}
