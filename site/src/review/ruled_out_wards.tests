// Wards that are named in a job's paragraph, but aren't where that job was.
import ./helpers { Dates, icu_months, labels, nursing_months, one_of }

test "a job doesn't take its ward from the next job's heading" {
  text = "Staff Nurse, PGH\nJanuary 2015 - December 2019\n"
    + "Staff Nurse, ICU, Makati Hospital\nJanuary 2020 - December 2020"
  expect icu_months(text) == (12, 12)
}

test "nor from a ward that the nurse never worked in" {
  remark = each("I never worked in the ICU", "I hold a critical care certificate")
  expect labels("I was a staff nurse from 2015 to 2019. {remark}.") == ["Nursing"]
}

const posts: List<Text> = ["Staff Nurse", "Staff Nurse, ICU", "ER Nurse", "BSN student"]

test "a résumé's entries read the same without a blank line between them" (
  dates: (Dates, Dates),
  picks: (u8, u8),
) {
  for layout in [
    "POST\nWHEN",
    "POST\nMakati Hospital\nWHEN\n• Cared for ten patients a shift",
    "POST\nMakati Hospital, WHEN",
    "WHEN\nPOST",
    "POST, WHEN",
  ] {
    entries = [(picks.0, dates.0), (picks.1, dates.1)].map(((pick, when)) => {
      layout.replace("POST", one_of(posts, pick)).replace("WHEN", when.run().label())
    })

    (joined, apart) = (entries.join("\n"), entries.join("\n\n"))
    expect (joined, labels(joined), nursing_months(joined))
      == (joined, labels(apart), nursing_months(apart))
    expect labels(apart).size == 2
  }
}

test "a ward that wasn't worked in changes no job" (dates: Dates, picks: (u8, u8)) {
  job = "I worked {one_of(["as a staff nurse", "in the ER"], picks.0)} {dates.words()}"
  ward = one_of(["ICU", "dialysis", "critical care", "oncology"], picks.1)
  for remark in [
    "never worked in {ward}",
    "was never assigned to {ward}",
    "have no {ward} experience",
    "hold a certificate in {ward}",
    "took a {ward} course",
    "am applying for your {ward} post",
  ] {
    for text in ["{job}. I {remark}.", "{job}, and I {remark}."] {
      expect (text, labels(text)) == (text, labels(job))
    }
  }
}

test "the next job may be named a sentence before its dates" {
  text = "I was a staff nurse from 2015 to 2019. My next job was in the ICU. I worked there throughout 2020."
  expect labels(text) == ["Nursing", "Intensive care"]
}

test "neither a résumé's title nor its lack of capitals joins its entries" {
  text = each(
    "Ana Reyes, RN\nJan 2015 - Dec 2016\nStaff Nurse, ICU\nJan 2017 - Dec 2022\nStaff Nurse",
    "icu nurse, jan 2015 - dec 2016\nstaff nurse, jan 2017 - dec 2022",
    "staff nurse, jan 2010 - dec 2014\nicu nurse, jan 2015 - dec 2016",
  )
  expect icu_months(text) == (24, 24)
}
