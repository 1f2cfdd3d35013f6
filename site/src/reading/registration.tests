import ../rules/months { month_of }

const today = month_of(2027, 3)

test "one month is taken, up to the current one" {
  typed = each("July 2018", " jul 2018 ", "07/2018", "2018-07", "15 July 2018")
  expect registration_from(typed, today) == month_of(2018, 7)
  expect registration_from("March 2027", today) == today
  expect registration_from("April 2027", today) fails Refusal.in_future
  expect registration_from(" ", today) is none
}

test "a vague or unfinished date is refused" {
  typed = each("2018", "July", "July 201", "early 2018", "July 2018 or so", "03/04/2018", "soon")
  expect registration_from(typed, today) fails Refusal.not_a_month
}
