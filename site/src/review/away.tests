// Time away from nursing, told in words that name a job or a hospital.
import ../rules/gaps { unexplained }
import ./helpers { Dates, from_to, icu_months, labels, nursing_months, one_of, told }

test "looking for a nursing job isn't one" {
  text = "From January 2019 to December 2022 I was looking for a nursing job."
  expect nursing_months(text) == (0, 0)
}

test "a college that's named for its hospital is still a college" {
  text = "From June 2011 to April 2015 I attended Chinese General Hospital College of Nursing."
  expect labels(text) == ["Study"]
}

test "months that a job's dates leave out aren't worked" {
  text = "I worked in the ICU from January 2019 to December 2022, except from March to August 2020."
  expect icu_months(text) == (42, 42)
}

const posts: List<Text> = ["a nurse", "a staff nurse", "an ICU nurse", "a hospital nurse"]

test "time without a job explains its months and adds none, whatever post is named" (
  dates: Dates,
  pick: u8,
) {
  post = one_of(posts, pick)
  for did in [
    "was looking for a post as {post}",
    "was applying to work as {post}",
    "searched for work as {post}",
    "was waiting for my visa to work as {post}",
    "could not find a job as {post}",
    "was unable to get work as {post}",
    "had no job as {post}",
    "didn't practice as {post}",
    "was not {post}",
    "took up nursing at Makati Medical Center College to become {post}",
    "was confined in the hospital",
  ] {
    for text in ["I {did} {dates.words()}.", "{dates.words()}, I {did}."] {
      expect (text, nursing_months(text), labels(text).size) == (text, (0, 0), 1)
      expect unexplained(told(text).history).all(gap => gap.first > dates.run().last)
    }
  }
}

test "time away from a job comes off it, even if it isn't called leave" (dates: Dates, pick: u8) {
  (first, away) = (dates.run().first + 3, 2 + Int(pick) % 12)
  when = from_to(first, first + away - 1)
  for words in [
    ", except",
    " excluding the months",
    ". I was away from the ward",
    ". I stopped work",
  ] {
    text = "I worked in the ICU {dates.words()}{words} {when}."
    expect (text, nursing_months(text)) == (text, (dates.length() - away, dates.length() - away))
  }
}

test "a job that only has such words near it is still a job" {
  when = "from January 2018 to December 2022"
  text = each(
    "I worked in the ICU {when} waiting for my visa.",
    "While looking for a job abroad, I was an ICU nurse {when}.",
    "With no hospital experience I became an ICU staff nurse {when}.",
    "ICU, {when}, nursing people waiting to have surgery",
    "I was an ICU nurse for people seeking asylum {when}.",
    "{when}, although I was not a head nurse, I worked in the ICU.",
    "I worked in the ICU {when}. In 2020 I had no patients fall.",
    "I was not only an ICU nurse {when}.",
    "ICU, {when}, but not as a head nurse.",
    "I worked in the ICU {when}. In 2020 I never missed a day of work.",
  )
  expect (text, icu_months(text)) == (text, (60, 60))
}
