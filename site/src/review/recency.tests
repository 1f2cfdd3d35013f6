// The totals that leave out a career's earlier months.
import ../rules/entry { Scope }
import ../rules/months { month_of }
import ./helpers { counted, er_job, icu_job, icu_months }

const last_five_years = Scope { wards: [:intensive_care], within_last: 60 }
const once_registered = Scope { is_after_registration: true }

test "the last 60 months begin in April 2022" {
  expect icu_months(icu_job) == (48, 48)
  expect counted(icu_job, last_five_years) == (33, 33)
  expect counted(icu_job, Scope { within_last: 600 }) == (48, 48)
  expect counted(icu_job, Scope { within_last: 27 }) == (0, 0)
  expect counted("I have worked in the ICU since 2020.", Scope { within_last: 1 }) == (1, 1)
}

test "leave with no dates may have fallen inside those months, or before them" {
  leave = "I took six months of maternity leave."
  expect counted("{icu_job} During that time {leave}", last_five_years) == (27, 33)
  expect counted("{icu_job}\n\n{leave}", last_five_years) == (27, 33)

  // Only 15 months of the job come before them.
  expect counted("{icu_job} I took 20 months of leave.", last_five_years) == (13, 28)
}

test "a job of known length loses only what may have come before them" {
  expect counted("I worked in the ICU for three years from 2022.", last_five_years) == (33, 36)
}

test "the month of registration counts, and none is sure until it's given" {
  expect counted(er_job, once_registered) == (0, 24)
  expect counted(er_job, once_registered, registered: month_of(2018, 7)) == (18, 18)
  expect counted(er_job, once_registered, registered: month_of(2018, 1)) == (24, 24)
  expect counted(er_job, once_registered, registered: month_of(2027, 3)) == (0, 0)
  expect counted(er_job, Scope {}, registered: month_of(2018, 7)) == (24, 24)
}

test "with both options, the later start decides" {
  both = Scope { ..last_five_years, is_after_registration: true }
  expect counted(icu_job, both) == (0, 33)
  expect counted(icu_job, both, registered: month_of(2021, 6)) == (33, 33)
  expect counted(icu_job, both, registered: month_of(2024, 1)) == (12, 12)
}
