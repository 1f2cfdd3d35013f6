import ../rules/entry { Scope }
import ../rules/months { month_of }
import ./helpers { current_job, er_job, icu_job, in_icu, months_of, told }
import ./wording { note_on }

// Its result, and the note that goes with it.
fn judged(text: Str, asked: Requirement, registered: Int? = none) -> (Result, Text) {
  story = told(text, registered: registered)
  [found] = assess(story.history, [asked]) else panic("it has one requirement")
  (found.result, note_on(found, story))
}

const lately = Scope { ..in_icu, within_last: 60 }

test "the lowest total meets a requirement, and the highest falls short of one" {
  expect judged(icu_job, months_of(36, in_icu)) == (:met, "It needs 3 yr. The dates give 4 yr.")
  expect judged(icu_job, months_of(48, in_icu)).0 == :met
  expect judged(icu_job, months_of(36, lately))
    == (:not_met, "It needs 3 yr. The dates give 2 yr 9 mo, 3 months short.")
  expect judged(er_job, months_of(36, in_icu))
    == (:not_met, "It needs 3 yr. The dates give 0 mo, 3 years short.")
}

test "between the two it's not yet met" {
  text = "{icu_job} During that time I took six months of maternity leave."
  expect judged(text, months_of(30, lately))
    == (:not_yet_met, "It needs 2 yr 6 mo. The dates give 2 yr 3 mo to 2 yr 9 mo.")
  expect judged(text, months_of(30, Scope { is_continuous: true }))
    == (:not_yet_met, "It needs 2 yr 6 mo in a row. The dates give 1 yr 9 mo to 3 yr 6 mo.")
}

test "the note asks for a missing month of registration" {
  asked = months_of(24, Scope { is_after_registration: true })
  expect judged(er_job, asked)
    == (:not_yet_met, "It needs 2 yr. The dates give 0 mo to 2 yr. Give the month of registration.")
  expect judged(er_job, asked, registered: month_of(2018, 7))
    == (:not_met, "It needs 2 yr. The dates give 1 yr 6 mo, 6 months short.")
  expect judged(er_job, asked, registered: month_of(2018, 1)).0 == :met
}

test "the note ends with the month in which it will be met" {
  text = each(current_job, "I worked in the ICU from January 2026 to the present.")
  expect judged(text, months_of(24, in_icu))
    == (
      :not_met,
      "It needs 2 yr. The dates give 1 yr 3 mo, 9 months short. "
        + "If the current work goes on, it will be met in December 2027.",
    )
  expect judged(text, months_of(15, in_icu))
    == (:met, "It needs 1 yr 3 mo. The dates give 1 yr 3 mo.")
  expect judged(text, months_of(40, in_icu))
    == (:not_met, "It needs 3 yr 4 mo. The dates give 1 yr 3 mo, 2 years 1 month short.")
}

test "so does that of one that's not yet met" {
  expect judged("I have worked in the ICU since 2026.", months_of(12, in_icu))
    == (
      :not_yet_met,
      "It needs 1 yr. The dates give 4 mo to 1 yr 3 mo. "
        + "If the current work goes on, it will be met in November 2027.",
    )
}

const with_gap = "{er_job}\n\nI have worked in the ICU since October 2020."

test "a gap that's too long is named" {
  expect judged(with_gap, :no_gap_over(6))
    == (:not_met, "The longest gap is 9 mo. Jan – Sep 2020 is unexplained, 3 months too long.")
  expect judged(with_gap, :no_gap_over(8)).0 == :not_met
  expect judged(with_gap, :no_gap_over(9)) == (:met, "The longest gap is 9 mo.")

  // The time since the last job is the longer of two.
  expect judged("{er_job}\n\n{icu_job}", :no_gap_over(6)).1.contains("Jan 2025 – Mar 2027")
}

test "a possible gap has to fit too, with any unexplained months beside it" {
  text = "{er_job}\n\nI have worked in the ICU since 2020."
  expect judged(text, :no_gap_over(6)) == (:not_yet_met, "The longest gap is 0 mo to 11 mo.")
  expect judged(text, :no_gap_over(11)).0 == :met

  later = text.replace("2020", "2021")
  expect [11, 12, 22, 23].map(limit => judged(later, :no_gap_over(limit)).0)
    == [:not_met, :not_yet_met, :not_yet_met, :met]
}

test "study explains a gap, and changes no total" {
  text = "{with_gap}\n\nI studied for a master's degree from January 2020 to September 2020."
  expect judged(text, :no_gap_over(0)) == (:met, "There's no gap.")
  for scope in [Scope {}, lately, Scope { is_continuous: true }, Scope { is_paid: true }] {
    expect judged(text, months_of(24, scope)) == judged(with_gap, months_of(24, scope))
  }
}

test "no limit is met with nothing dated" {
  expect judged("I love nursing.", :no_gap_over(600)) == (:not_yet_met, "Nothing has dates yet.")
}

test "nor with a job of any kind that may hide a gap" {
  job = each(
    "I worked on and off in the ICU from January 2020 to March 2027.",
    "I worked on and off at a call center from January 2020 to March 2027.",
    "I began a ten-year contract in the ICU in January 2020, but I left early.",
  )
  (result, note) = judged("{er_job}\n\n{job}", :no_gap_over(600))
  expect result == :not_yet_met and note.contains("on and off")
}

test "but leave of unknown length explains its months" {
  text = "I have worked in the ICU since January 2020. I took maternity leave."
  expect judged(text, :no_gap_over(0)).0 == :met
}
