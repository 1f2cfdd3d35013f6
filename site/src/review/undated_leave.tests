// Leave that has no dates, and no job in its paragraph.
import ../rules/entry { Scope }
import ./helpers {
  Dates, er_months, hints, icu_months, nursing_months, one_of, status_of, statuses, told,
  unexplained_months,
}

const job = "I worked in the ICU from January 2019 to December 2022."

test "its length comes off the lowest total" {
  text = "{job}\n\nI took six months of maternity leave."
  expect icu_months(text) == (42, 48)
  expect status_of(text, "four years of ICU experience") == :undecided
  expect status_of(text, "three years of ICU experience") == :supported
}

test "with no length, the job before it adds only to the highest total" {
  expect icu_months("{job}\n\nI took maternity leave.") == (0, 48)
}

test "'after that' puts it outside the jobs" {
  expect icu_months("{job}\n\nAfter that I took six months of maternity leave.") == (48, 48)
}

const kinds: List<Text> = ["leave", "maternity leave", "unpaid sick leave", "time off"]

const scopes: List<Scope> = [
  Scope {},
  Scope { is_full_time: true },
  Scope { wards: [:intensive_care] },
  Scope { wards: [:emergency] },
  Scope { wards: [:intensive_care, :emergency] },
]

test "wherever it's told, every lowest total loses its length, and nothing else changes" (
  dates: (Dates, Dates),
  picks: (u8, u8),
) {
  away = 1 + Int(picks.0) % 30
  jobs = [
    "I worked full-time in the ICU {dates.0.words()}.",
    "I worked in the ER {dates.1.words()}.",
  ]
  plain = jobs.join("\n\n")
  for at in 0..=2 {
    text =
      (jobs[..at] + ["I took {away} months of {one_of(kinds, picks.1)}."] + jobs[at..]).join("\n\n")
    (with_leave, without) = (told(text).history, told(plain).history)
    for scope in scopes {
      expect (text, with_leave.total(scope).lowest)
        == (text, max(0, without.total(scope).lowest - away))
      expect with_leave.total(scope).highest == without.total(scope).highest
    }

    expect unexplained_months(text) == unexplained_months(plain)
  }
}

test "with no length, it does what it would in the paragraph of the job before it" (
  dates: (Dates, Dates),
  pick: u8,
) {
  (icu, er) = ("I worked in the ICU {dates.0.words()}.", "I worked in the ER {dates.1.words()}.")
  for layout in ["{icu}#\n\n{er}", "{icu}\n\n{er}#", "{icu} {er}#"] {
    leave = "I took {one_of(kinds, pick)}."
    (apart, together) = (layout.replace("#", "\n\n{leave}"), layout.replace("#", " {leave}"))
    expect (apart, nursing_months(apart), icu_months(apart))
      == (apart, nursing_months(together), icu_months(together))
  }
}

test "a hint says what it took off" {
  (leave, hint) = each(
    (
      "I took six months of leave",
      "This leave has no dates, so its length comes off every lowest total.",
    ),
    ("I took leave", "When was this leave? Give its dates or its length, or the job before it"),
    ("Then I took leave", "This leave has no dates, so it hasn't been taken off any job."),
  )
  expect hints("{job}\n\n{leave}.") is [only] and only.starts_with(hint)
}

test "two spells add up, days are rounded up, and one that's mentioned twice comes off once" {
  leave = each(
    "I took 105 days of maternity leave",
    "I took three months of maternity leave and a month of sick leave",
    "I took a month of leave.\n\nI took three months of leave",
    "I took maternity leave. The leave lasted four months",
    "My son was born in 2021, and I took four months off",
  )
  expect (leave, icu_months("{job}\n\n{leave}.")) == (leave, (44, 48))
}

test "leave that wasn't taken, or wasn't from the job, takes nothing off" {
  remark = each(
    "I never took sick leave",
    "I will need two weeks of leave",
    "I can leave Manila at any time",
    "Before that I took a career break",
    "I married in 2014 and took {each("a break", "six months off")}",
    "I worked in a call center throughout 2023.\n\nI took maternity leave",
  )
  expect (remark, icu_months("{job}\n\n{remark}.")) == (remark, (48, 48))
}

test "a move doesn't shield its job from the leave that's told after it" {
  move = each("In January 2021 I moved to the ER", "Throughout 2021 I was assigned to the ER")
  text = "{job}\n\n{move}.{each(" ", "\n\n")}I took maternity leave."
  expect nursing_months(text) == (0, 48) and er_months(text).0 == 0
}

test "it comes off what's said of one job" {
  text = "I worked in the ICU for four years, from January 2019 to December 2022.\n\n"
    + "I took a month of leave."
  expect statuses(text) == [:undecided]
}
