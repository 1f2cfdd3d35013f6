import ./entry { Activity }
import ./helpers { doing, exactly, history_of, on_ward }
import ./months { whole_year }

const icu = Scope { wards: [:intensive_care] }

fn range(history: History, scope: Scope = Scope {}) -> (Int, Int) {
  total = history.total(scope)
  (total.lowest, total.highest)
}

test "an empty history supports nothing" {
  expect range(history_of([])) == (0, 0)
  expect history_of([]).verdict(Scope {}, 1) == :unsupported
}

test "a claim is supported up to the lowest total, and undecided up to the highest" {
  history = history_of([on_ward(:intensive_care, whole_year(2019), whole_year(2023))])
  expect range(history, scope: icu) == (38, 60)
  expect [38, 39, 60, 61].map(needed => history.verdict(icu, needed))
    == [:supported, :undecided, :undecided, :unsupported]
}

test "only nursing adds months" {
  activity = each(Activity.study, Activity.leave, Activity.personal, Activity.other_work)
  job = on_ward(:emergency, exactly(2018, 1), exactly(2018, 12))
  expect range(history_of([job, doing(activity, exactly(2018, 12), exactly(2020, 1))])) == (12, 12)
}

test "leave during a job comes off it, and study beside a job doesn't" {
  job = on_ward(:emergency, exactly(2018, 1), exactly(2018, 12))
  expect range(history_of([job, doing(:leave, exactly(2018, 3), exactly(2018, 5))])) == (9, 9)
  expect range(history_of([job, doing(:study, exactly(2018, 3), exactly(2018, 5))])) == (12, 12)
}

test "a job on two wards is sure for both together, and for neither alone" {
  job = on_ward(:emergency, exactly(2018, 1), exactly(2018, 12))
  history = history_of([Entry { ..job, wards: [:emergency, :intensive_care] }])
  expect range(history, scope: icu) == (0, 12)
  expect range(history, scope: Scope { wards: [:intensive_care, :emergency] }) == (12, 12)
  expect range(history, scope: Scope { wards: [:dialysis] }) == (0, 0)
}

test "a full-time claim is sure only of jobs that are known to be full-time" {
  history = history_of([
    Entry { ..on_ward(:emergency, exactly(2018, 1), exactly(2018, 1)), load: :full_time },
    Entry { ..on_ward(:emergency, exactly(2019, 1), exactly(2019, 2)), load: :unknown },
    Entry { ..on_ward(:emergency, exactly(2020, 1), exactly(2020, 4)), load: :part_time },
  ])
  expect range(history, scope: Scope { is_full_time: true }) == (1, 3)
}

test "a ward's full-time total goes by both the ward and the hours" {
  // The jobs last 1, 2, 4, 8 and 16 months, so a total shows which of them were counted.
  history = history_of([
    Entry { ..on_ward(:intensive_care, exactly(2015, 1), exactly(2015, 1)), load: :full_time },
    Entry { ..on_ward(:intensive_care, exactly(2016, 1), exactly(2016, 2)), load: :unknown },
    Entry { ..on_ward(:intensive_care, exactly(2017, 1), exactly(2017, 4)), load: :part_time },
    Entry {
      ..on_ward(:emergency, exactly(2018, 1), exactly(2018, 8)),
      load: :full_time,
      covered: [:intensive_care],
    },
    Entry { ..on_ward(:emergency, exactly(2019, 1), exactly(2020, 4)), load: :full_time },
  ])
  expect range(history, scope: Scope { ..icu, is_full_time: true }) == (1, 1 + 2 + 8)
  expect range(history, scope: icu) == (1 + 2 + 4, 1 + 2 + 4 + 8)
}

test "work that may not be nursing raises only the highest total" {
  expect range(history_of([doing(:unnamed_work, exactly(2018, 1), exactly(2018, 6))])) == (0, 6)
}

test "a contract counts only up to this month" {
  expect range(history_of([on_ward(:emergency, exactly(2026, 1), exactly(2029, 1))])) == (6, 6)
  expect range(history_of([on_ward(:emergency, exactly(2028, 1), exactly(2029, 1))])) == (0, 0)
}
