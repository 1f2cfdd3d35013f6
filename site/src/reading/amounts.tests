import ./tokens { tokens_of }

fn first_amount(text: Str) -> Amount? {
  words = tokens_of(text)
  for at in 0..words.size {
    if amount_at(words, at) is some(found) { return found.value }
  }

  none
}

fn needed(text: Str) -> Int? { first_amount(text)?.needed() }

test "a length can be written in figures or in words" {
  expect needed(each("four and a half years", "4.5 yrs", "4 years and 6 months", "54-month")) == 54
  expect needed("for a year and a half") == 18
  expect needed("four (4) years") == 48
  expect needed("half a year") == 6
  expect needed("twenty-five years") == 300
  expect needed("for many years, four of them in the ER") == 48
}

test "only 'over' asks for more, and only 'nearly' for less" {
  expect needed(each("four years", "at least 4 years", "4+ years", "about four years")) == 48
  expect needed(each("over four years", "more than 4 years")) == 49
  expect needed("over a decade") == 121
  expect needed("nearly four years") == 45
  expect needed("almost a year") == 11
}

test "a vague length is a range" {
  expect first_amount("about two years")?.length() == Length { least: 22, most: 26 }
  expect first_amount("over two years")?.length() == Length { least: 25, most: 35 }
}

test "ages and rates aren't lengths" {
  expect needed(
    each("32 years old", "aged 5 years", "two years ago", "twice a year", "0 years", "nan years")
  ) is none
}
