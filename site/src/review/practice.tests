import ../rules/gaps { unexplained }
import ./helpers { labels, months, told }

fn gaps_in(text: Str) -> List<Text> { unexplained(told(text).history).map(gap => gap.label()) }

test "clinical rotations and OJT are study" {
  words = each("did my clinical rotations in the ICU", "had my OJT in the ER")
  text = "From June 2014 to March 2015 I {words} at PGH."
  expect labels(text) == ["Study"]
  expect months(text) == (0, 0) and gaps_in(text) == ["Apr 2015 – Jun 2026"]
}

test "caring for a relative is personal time" {
  words = each(
    "took care of my aunt who was in the hospital",
    "looked after my brother, who was on dialysis",
  )
  text = "From January 2021 to June 2021 I {words}."
  expect labels(text) == ["Personal time"]
  expect months(text) == (0, 0) and gaps_in(text) == ["Jul 2021 – Jun 2026"]
}
