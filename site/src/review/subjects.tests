// What a claim is about, when that's a few words away from its amount.
import ./checks { Status, checks_of }
import ./helpers { Dates, one_of, status_of, told }

const in_er = "I worked in the ER from January 2019 to December 2022, 20 hours a week."

test "part-time years in the ER support no claim about another ward, or about full-time work" {
  words = each(
    "four years as a nurse assigned to the ICU",
    "four years of solid, hands-on ICU experience",
    "four years of ICU experience with emergency patients",
    "four years in the ER, full-time",
  )
  expect status_of(in_er, words) == :unsupported
}

test "a ward that narrows another isn't added to it" {
  expect status_of(in_er, "four years in the pediatric ER") == :unchecked
}
