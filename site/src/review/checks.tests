import ./helpers { told }

// Each claim's status, with its lowest and highest total.
fn judged(text: Str) -> List<(Status, Int, Int)> {
  checks_of(told(text)).map(check => {
    total = check.outcome?.total else panic("it isn't checked")
    (check.status(), total.lowest, total.highest)
  })
}

const three_years = "I worked in the ICU for three years, from November 2018 to October 2021."

test "leave comes off what's said of one job" {
  expect judged("{three_years}\n\nI was on leave from March to May 2020.")
    == [(:unsupported, 33, 33)]
}

test "it does so even if only a second job shows that the leave wasn't between jobs" {
  text = [
    "I worked in dialysis from January 2015 to December 2024.",
    three_years,
    "I took three months of leave in 2021.",
    "I have three years in the ICU.",
  ].join("\n\n")
  expect judged(text) == [(:unsupported, 33, 35), (:unsupported, 33, 35)]
}

test "each job's length is tested against that job, in whichever paragraph it's told" {
  text = [
    "I studied nursing from 2006 to 2009. I worked in the ER for a year, from January to October 2010.",
    "I was on leave from January 2012. I worked in the ER for two years, from January 2013 to June 2015.",
    three_years,
  ].join("\n\n")
  expect judged(text) == [(:unsupported, 10, 10), (:supported, 30, 30), (:supported, 36, 36)]
}
