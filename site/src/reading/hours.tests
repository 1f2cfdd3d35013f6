import ./tokens { tokens_of }

fn hours(text: Str) -> Text {
  found = hours_at(tokens_of(text), 0) else return "none"
  "{found.value.label}, {found.value.load.name}"
}

test "weekly hours say whether a job was full-time" {
  expect hours(each("40 hours a week", "forty hrs/wk", "40-hour week")) == "40 h a week, full_time"
  expect hours("three 12-hour shifts per week") == "36 h a week, full_time"
  expect hours("8 hours a day, six days a week") == "48 h a week, full_time"
  expect hours("35 hours weekly") == "35 h a week, full_time"
  expect hours("34.5 hours weekly") == "34.5 h a week, part_time"
  expect hours("30-40 hours a week") == "30–40 h a week, unknown"
  expect hours(each("12-hour shifts", "8 hours a day", "400 hours a week")) == "none"
}
