// The statement that a first visit shows. It has one of everything that the page can find, and
// its people and places are made up.
import ./rules/entry { Scope }
import ./rules/months { month_of }
import ./rules/requirement { Experience, Requirement }

pub const name = "Luz Villareal (example)"

pub const text = [
  "I am a registered nurse from Quezon City with more than seven years of nursing experience, "
    + "including over four years in intensive care and three years in emergency.",
  "I studied nursing at San Isidro College from June 2011 to April 2015. From May to December 2015 "
    + "I reviewed for the board exam.",
  "I joined Tandang Sora General Hospital in January 2016 on the medical-surgical ward, working "
    + "48 hours a week. In March 2017 I transferred to the emergency room, 40 hours a week, where I "
    + "stayed until June 2019.",
  "From early 2020 to 2024 I worked in the ICU at Santa Clara Medical Center, 40 hours a week. I "
    + "cared for ventilated patients through the worst of the pandemic.",
  "Between August 2022 and March 2023 I also worked weekends at a dialysis clinic, 16 hours a week.",
  "I was on maternity leave from October 2024 to February 2025. Since March 2025 I have been a "
    + "senior nurse in cardiac care at Pasig Riverside Hospital, 40 hours a week.",
].join("\n\n")

pub const registered = month_of(2016, 1)

pub const employer_name = "Eastmere Hospital (example)"

pub const requirements: List<Requirement> = [
  :experience(Experience {
    needed: 60,
    scope: Scope { is_full_time: true, is_paid: true, is_after_registration: true },
  }),
  :experience(Experience {
    needed: 24,
    scope: Scope { wards: [:intensive_care], within_last: 60 },
  }),
  :no_gap_over(3),
]
