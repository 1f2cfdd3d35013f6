import test_tabs { open_tab }
import ../helpers { experience_rows, tab_with }

with test_tabs

test "the example's totals, by ward" {
  expect experience_rows(open_tab("/")) == [
    "All nursing | 9 yr 5 mo | 10 yr 7 mo",
    "All nursing, full-time | 9 yr 5 mo | 10 yr 7 mo",
    "Intensive care | 3 yr 10 mo | 5 yr",
    "Emergency | 2 yr 4 mo | 2 yr 4 mo",
    "Cardiac care | 2 yr 1 mo | 2 yr 1 mo",
    "Medical-surgical | 1 yr 3 mo | 1 yr 3 mo",
    "Dialysis | 8 mo | 8 mo",
  ]
}

test "a job on two wards, with no hours, is sure only as nursing" {
  tab = tab_with(["Throughout 2020 I rotated between the ER and the ICU."])
  expect experience_rows(tab) == [
    "All nursing | 1 yr | 1 yr",
    "All nursing, full-time | 0 mo | 1 yr",
    "Intensive care | 0 mo | 1 yr",
    "Emergency | 0 mo | 1 yr",
  ]
}

test "study alone is no experience" {
  tab = tab_with(["I was a student nurse in the ICU from 2019 to 2023."])
  expect tab.is_visible("No nursing job has dates yet.")
}

test "a ward that was only covered has no lowest total" {
  tab = tab_with([
    "Throughout 2020 I worked on the neuro ward part-time, and sometimes covered the ICU.",
  ])
  expect experience_rows(tab)
    == ["All nursing | 1 yr | 1 yr", "Other wards | 1 yr | 1 yr", "Intensive care | 0 mo | 1 yr"]
}
