fn refusal_of(months: Str, within_last: Str = "") -> Refusal? {
  Row { id: 0, months, within_last }.refusal()
}

const not_numbers: List<Text> = ["two", "1.5", "-1", "601", "99999999999999999999", "1e2"]

test "an amount is from 1 to 600" {
  expect ["1", " 24 ", "600"].all(typed => refusal_of(typed) is none)
  for typed in not_numbers + ["0", ""] { expect (typed, refusal_of(typed)) == (typed, :amount) }
}

test "the last N months are from the amount to 600" {
  expect ["", " ", "24", "600"].all(typed => refusal_of("24", within_last: typed) is none)
  for typed in not_numbers + ["23", "12"] {
    expect (typed, refusal_of("24", within_last: typed)) == (typed, :within_last)
  }
}

test "a gap is from 0 to 600" {
  expect ["0", "600"].all(months => Row { id: 0, is_gap: true, months }.refusal() is none)
  for months in not_numbers + [""] {
    expect (months, Row { id: 0, is_gap: true, months }.refusal()) == (months, :gap)
  }
}

test "opening a requirement and saving it changes nothing" (saved: Requirement) {
  expect row_for(0, saved).requirement() == saved
}
