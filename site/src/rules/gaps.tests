import ./entry { Activity, Entry }
import ./helpers { doing, exactly, history_of, months_in, on_ward }
import ./months { whole_year }

fn labels(runs: [Run]) -> List<Text> { runs.map(run => run.label()) }

fn two_jobs() -> List<Entry> {
  [
    on_ward(:intensive_care, exactly(2019, 12), exactly(2026, 3)),
    on_ward(:emergency, exactly(2016, 1), exactly(2019, 6)),
  ]
}

test "gaps are found between jobs and since the last, in whatever order they're told" {
  expect labels(unexplained(history_of(two_jobs()))) == ["Jul – Nov 2019", "Apr – Jun 2026"]
  expect unexplained(history_of([])) == [] and doubtful(history_of([])) == []
}

test "anything that has dates explains just those months" {
  activity = Activity.all[each(0..Activity.all.size)]
  history = history_of(two_jobs() + [doing(activity, exactly(2019, 7), exactly(2019, 10))])
  expect labels(unexplained(history)) == ["Nov 2019", "Apr – Jun 2026"]
}

test "a change of job in a bare year may hide a gap" {
  history = history_of([
    on_ward(:emergency, whole_year(2016), whole_year(2019)),
    on_ward(:dialysis, whole_year(2019), exactly(2026, 6)),
  ])
  expect unexplained(history) == [] and overlaps(history) == []
  expect labels(doubtful(history)) == ["Feb – Nov 2019"]
}

test "a short first job may have ended early in its year, and left a gap" {
  history = history_of([
    Entry { period: months_in(2, whole_year(2019)), activity: :nursing },
    on_ward(:dialysis, exactly(2020, 1), exactly(2026, 6)),
  ])
  expect labels(doubtful(history)) == ["Mar – Dec 2019"]
}

test "jobs overlap with jobs and with leave, but not with study" {
  history = history_of(
    two_jobs() + [
      on_ward(:dialysis, exactly(2019, 6), exactly(2020, 2)),
      doing(:study, exactly(2021, 1), exactly(2022, 1)),
      doing(:leave, exactly(2023, 1), exactly(2023, 3)),
      doing(:leave, exactly(2026, 3), exactly(2026, 6)),
    ]
  )
  expect overlaps(history).map(it => (it.job, it.other, it.months.label()))
    == [(1, 2, "Jun 2019"), (0, 2, "Dec 2019 – Feb 2020"), (0, 4, "Jan – Mar 2023")]
}

test "an overlap whose months aren't known isn't called sure" {
  side_job = Entry { period: months_in(3, whole_year(2017)), activity: :nursing }
  expect overlaps(history_of(two_jobs() + [side_job]))
    == [Overlap { job: 1, other: 2, months: whole_year(2017), is_sure: false }]
}

test "a month is doubled once, however many jobs it had, and only if it's sure and has come" {
  history = history_of([
    on_ward(:emergency, exactly(2018, 1), exactly(2027, 1)),
    on_ward(:dialysis, whole_year(2018), whole_year(2020)),
    doing(:unnamed_work, exactly(2019, 6), exactly(2020, 3)),
    doing(:other_work, exactly(2022, 1), exactly(2022, 6)),
    on_ward(:dialysis, exactly(2026, 5), exactly(2027, 1)),
  ])
  expect labels(doubled(history)) == ["Dec 2018 – Mar 2020", "May – Jun 2026"]
  expect doubled(history_of([])) == []
}
