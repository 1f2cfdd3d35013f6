import ./tokens { tokens_of }

// The months that the whole text is read as.
fn read(text: Str) -> Text {
  words = tokens_of(text)
  found = date_at(words, 0) else return "no date"
  :known(run) = found.value else return "no year"
  if found.next == words.size { run.label() } else { "{run.label()} and more" }
}

test "a month can be written in many ways" {
  written = each(
    "March 2018",
    "Mar. 2018",
    "march of 2018",
    "March, 2018",
    "March 15, 2018",
    "Mar-2018",
    "Mar '18",
    "the 3rd of March 2018",
    "15 March 2018",
    "03/2018",
    "3/15/2018",
    "15/03/2018",
    "2018-03",
    "2018-03-15",
  )
  expect read(written) == "Mar 2018"
}

test "a vague date is every month that it could mean" {
  expect read("2018") == "Jan – Dec 2018"
  expect read("early 2018") == "Jan – Apr 2018"
  expect read("mid-2018") == "May – Aug 2018"
  expect read("late in 2018") == "Sep – Dec 2018"
  expect read("the summer of 2018") == "Mar – Aug 2018"
  expect read("the second half of 2018") == "Jul – Dec 2018"
  expect read("Q3 2018") == "Jul – Sep 2018"
  expect read("around 2018") == "Jan 2017 – Dec 2019"
  expect read("about January 2018") == "Nov 2017 – Mar 2018"
  expect read("2017 or 2018") == "Jan 2017 – Dec 2018"
  expect read("May or June 2018") == "May – Jun 2018"
  expect read("03/06/2018") == "Mar – Jun 2018"
}

test "two years with a dash aren't a month" {
  expect read("2010-11") == "Jan – Dec 2010 and more"
  expect read("2010-11 to 2012-03") == "Nov 2010 and more"
  expect read("2015-03/2018") == "Jan – Dec 2015 and more"
}

test "other numbers aren't dates" {
  expect read(each("2000 patients", "2000-bed", "1900", "13/2018", "40", "99999999999999999999"))
    == "no date"
  expect read("may") == "no year"
}

test "the late 2010s aren't late in 2010" { expect read("the late 2010s") == "Jan 2016 – Dec 2019" }

type Year = Int where 1980 <= it <= 2029
type Number = Int where 1 <= it <= 12

test "any vague way to tell a month is read as a date that has it" (year: Year, number: Number) {
  (thirds, decade) = (["early", "mid", "late"], year - year % 10)
  for words in [
    "{thirds[(number - 1) / 4]} {year}",
    "Q{(number + 2) / 3} {year}",
    "around {year + 1}",
    "{year - 1} or {year}",
    "the {decade}s",
    "the {decade}'s",
    "the {thirds[year % 10 * 3 / 10]} {decade}s",
    "the {thirds[year % 10 * 3 / 10]}-{decade}s",
  ] {
    written = tokens_of(words)
    found = date_at(written, 0)
    has_month = found?.value is some(:known(run)) and run.has(month_of(year, number))
    expect (words, has_month, found?.next) == (words, true, some(written.size))
  }
}
