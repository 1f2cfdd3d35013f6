test "months are named, on both sides of a new year" {
  expect full_name(month_of(2019, 12)) == "December 2019"
  expect short_name(month_of(2019, 12) + 1) == "Jan 2020"
}

test "a number of months is said in years and months" {
  expect [0, 1, 12, 49].map(in_words) == ["0 months", "1 month", "1 year", "4 years 1 month"]
  expect [11, 24, 30].map(in_brief) == ["11 mo", "2 yr", "2 yr 6 mo"]
}

test "a run includes both of its ends" {
  march = month_of(2018, 3)
  expect Run(march, month_of(2020, 6)).length() == 28
  expect Run(march, march).length() == 1
  expect Run(march, march - 5).length() == 0
}

test "a run's label doesn't repeat itself" {
  march = month_of(2018, 3)
  expect Run(march, march).label() == "Mar 2018"
  expect Run(march, march + 2).label() == "Mar – May 2018"
  expect Run(march, march + 12).label() == "Mar 2018 – Mar 2019"
}
