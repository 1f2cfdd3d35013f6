// Whether a job was full-time, when its paragraph gives more than one set of hours.
import ../rules/entry { Scope }
import ../rules/months { full_name }
import ./helpers { Dates, one_of, status_of, told }

test "a job that wasn't all full-time doesn't support a claim that it was" {
  text = "I worked in the ICU from January 2019 to December 2023" + each(
    ", full-time at first and then part-time.",
    ", 40 hours a week. In June 2020 I went part-time.",
    " while studying full-time.",
    ", but not full-time.",
  )
  expect status_of(text, "five years of full-time ICU experience") == :undecided
}

fn full_time_months(text: Str) -> (Int, Int) {
  total = told(text).history.total(Scope { wards: [:intensive_care], is_full_time: true })
  (total.lowest, total.highest)
}

const full: List<Text> = ["full-time", "40 hours a week", "three 12-hour shifts a week"]
const part: List<Text> = ["part-time", "20 hours a week"]

test "a job whose hours changed is sure of no full-time month" (dates: Dates, picks: (u8, u8)) {
  (more, fewer) = (one_of(full, picks.0), one_of(part, picks.1))
  month = full_name(dates.run().first + 6)
  for (first, second) in [(more, fewer), (fewer, more)] {
    for change in [
      ", and later {second}",
      ". After my son was born I worked {second}",
      ". In {month} I switched to {second}",
      ". From {month} I worked {second}",
      ". From {month} to {full_name(dates.run().last)} I worked {second}",
    ] {
      text = "I worked in the ICU {dates.words()}, {first}{change}."
      expect (text, full_time_months(text)) == (text, (0, dates.length()))
    }
  }
}

test "the hours of something else change no job's" (dates: Dates, picks: (u8, u8)) {
  job = "I worked {one_of(full + part + [""], picks.0)} in the ICU {dates.words()}"
  hours = one_of(full + part, picks.1)
  for rest in [
    " while studying {hours}",
    ", supervising ten full-time nurses",
    ". I also worked {hours} as a tutor",
    ". From 2023 to 2024 I worked {hours}",
  ] {
    expect (rest, full_time_months("{job}{rest}.")) == (rest, full_time_months(job))
  }
}
