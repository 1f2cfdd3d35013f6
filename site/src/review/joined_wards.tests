// Claims that name several wards, which are added together.
import ./checks { Status, checks_of }
import ./doubts { doubts_of }
import ./helpers { Dates, check_of, status_of, told }
import ./wording { reason_for }

const er = "I worked in the ER from January 2019 to December 2022."

fn note_on(jobs: Str, words: Str) -> Text {
  check = check_of(jobs, words)
  reason_for(check.outcome else panic("it isn't checked"), check.needed)
}

test "with 'and', a ward that has no job makes the claim unsupported" {
  expect status_of(er, "four years in the ICU and the ER") == :unsupported
  expect note_on(er, "four years in the ICU and the ER").contains("intensive care")
}

test "with 'or', either ward will do" {
  expect status_of(er, "four years in the ICU or the ER") == :supported
}

test "a short job on the second ward is enough" {
  jobs = "I worked in the ER from January 2019 to October 2022. "
    + "I worked in the ICU from November 2022 to December 2022."
  expect status_of(jobs, "four years in the ICU and the ER") == :supported
}

// What's known of the nurse's time in the ICU, and the most that a claim of both wards can then be.
table InIcu | words: Str                     | best: Status {
  absent    | ""                             | :unsupported
  covered   | "I sometimes covered the ICU." | :undecided
  one_month | "\n\nI worked in the ICU throughout January 2024." | :supported
}

test "no claim of several wards is supported unless the nurse was surely on each" (
  dates: Dates,
  in_icu: InIcu,
  is_met: Bool,
) {
  jobs = "I worked full-time in the ER {dates.words()}. {in_icu.words}"
  needed = if is_met { dates.length() } else { dates.length() + 2 }
  for wards in ["the ICU and the ER", "ER and ICU", "both the ER and intensive care", "ICU & ER"] {
    expect (wards, status_of(jobs, "{needed} months in {wards}"))
      == (wards, if is_met { in_icu.best } else { :unsupported })
  }

  for wards in ["the ICU or the ER", "ICU, dialysis or ER", "ICU/ER"] {
    expect (wards, status_of(jobs, "{needed} months in {wards}"))
      == (wards, if is_met { Status.supported } else { :unsupported })
  }

  expect status_of(jobs, "{needed} months in the ER, the ICU and dialysis") == :unsupported
}

test "the note names each ward that has no month, or no sure one" {
  figures = "It needs 4 yr. The dates give 4 yr."
  expect note_on(er, "four years in the ER, the NICU and dialysis")
    == "{figures} Each ward needs a month, and there's none in neonatal ICU or dialysis."
  expect note_on("{er} I sometimes covered the ICU.", "four years in the ER and the ICU")
    == "{figures} Each ward needs a month, and none is sure in intensive care."
}

test "a full-time claim needs a full-time month on each ward" {
  jobs =
    "I worked full-time in the ER from 2010 to 2020. I worked part-time in the ICU throughout 2021."
  expect status_of(jobs, "four years in the ICU and the ER") == :supported
  expect status_of(jobs, "four years of full-time work in the ICU and the ER") == :unsupported
}

test "a claim that waits only for one ward's month depends on no other ward's date" {
  story = told(
    "I worked in the ER from 2010 to May 2020. I worked in the ICU from early 2021 to April 2021.\n\n"
      + "I took a month of leave.\n\nI have four years in the ICU and the ER."
  )
  expect doubts_of(story, checks_of(story)).map(it => (it.quote, it.waiting is not none))
    == [("early 2021", true), ("2010", false)]
}
