import ./helpers { dated, exactly, months_in }
import ./months { whole_year }

test "bare years are sure only from the first December to the last January" {
  period = dated(whole_year(2015), whole_year(2018))
  expect period.core().label() == "Dec 2015 – Jan 2018"
  expect period.reach().label() == "Jan 2015 – Dec 2018"
}

test "one date narrows the other" {
  expect dated(exactly(2019, 10), whole_year(2019)).end.label() == "Oct – Dec 2019"
  expect months_in(9, whole_year(2019)).start.label() == "Jan – Apr 2019"
}

test "a length gives the date that's missing" {
  two_years = Length { least: 24, most: 24 }
  expect starting(exactly(2015, 3), two_years)?.end == exactly(2017, 2)
  expect ending(exactly(2017, 2), two_years)?.start == exactly(2015, 3)
}

test "nothing ends before it starts" {
  expect between(exactly(2019, 5), exactly(2019, 4)) is none
  expect between(exactly(2019, 5), exactly(2019, 5)) is not none
}

test "periods that only meet don't run side by side" {
  job = dated(exactly(2015, 1), exactly(2019, 3))
  expect not job.runs_beside(dated(exactly(2019, 3), exactly(2020, 1)))
  expect not job.runs_beside(dated(whole_year(2019), whole_year(2020)))
  expect job.runs_beside(dated(exactly(2019, 2), exactly(2020, 1)))
  expect job.runs_beside(dated(whole_year(2015), whole_year(2015)))
}
