import ./helpers { exactly, history_of, on_ward }
import ./months { whole_year }

test "a date matters only where no other job covers it" {
  history = history_of([
    on_ward(:emergency, whole_year(2016), whole_year(2019)),
    on_ward(:dialysis, exactly(2019, 5), exactly(2022, 1)),
  ])
  expect swing(history, Scope {}, 0, :start) == 11
  expect swing(history, Scope {}, 0, :end) == 3
  expect swing(history, Scope { wards: [:emergency] }, 0, :end) == 11
  expect swing(history, Scope { wards: [:dialysis] }, 0, :end) == 0
}
