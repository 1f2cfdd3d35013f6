// What a claim is about, when that's a few words away from its amount.
import ./checks { Status }
import ./helpers { Dates, one_of, status_of, statuses }

const part_time_in_er = "I worked in the ER from January 2019 to December 2022, 20 hours a week."

test "part-time years in the ER support no claim about another ward, or about full-time work" {
  words = each(
    "four years as a nurse assigned to the ICU",
    "four years of solid, hands-on ICU experience",
    "four years of ICU experience with emergency patients",
    "four years in the ER, full-time",
  )
  expect status_of(part_time_in_er, words) == :unsupported
}

test "a ward that narrows another isn't added to it" {
  expect status_of(part_time_in_er, "four years in the pediatric ER") == :unchecked
}

fn statuses_after(job: Str, sentence: Str) -> List<Status> { statuses("{job}.\n\n{sentence}.") }

const wards: List<Text> = ["ICU", "ER", "dialysis", "oncology", "operating room"]

test "only a job on a claim's own ward supports it" (dates: Dates, pick: u8) {
  (ward, other) = (one_of(wards, pick), wards[(Int(pick) + 1) % wards.size])
  for sentence in [
    "I have two years as a nurse assigned to the {ward}",
    "I have devoted two years of my career to {ward}",
    "I have two years of solid, hands-on {ward} experience",
    "I have two years of extensive, direct and varied {ward} experience",
    "I have two years of experience, specifically in the {ward}",
    "I have two years of nursing experience, in {ward}",
    "I have two years of experience, working in the {ward}",
    "I have two years of experience\nin the {ward}",
    "I have two years of experience in the\n{ward}",
    "I am a {ward} nurse, with two years of experience",
    "I have two years of {ward} experience with {other} patients",
  ] {
    for (worked_in, status) in [(ward, Status.supported), (other, Status.unsupported)] {
      expect (sentence, statuses_after("I worked in {worked_in} {dates.words()}", sentence))
        == (sentence, [status])
    }
  }
}

test "only a full-time job supports a claim of full-time work" (dates: Dates) {
  for hours in [
    "full-time",
    "working 40 hours a week",
    "at 48 hours a week",
    "entirely full-time",
  ] {
    for (load, status) in [("full-time", Status.supported), ("part-time", Status.unsupported)] {
      job = "I worked {load} in the ICU {dates.words()}"
      expect (hours, statuses_after(job, "I have two years in the ICU, {hours}"))
        == (hours, [status])
    }
  }
}

test "a ward that's another matter leaves a claim about all nursing" {
  rest = each(
    " to offer your ICU",
    ", including the ICU",
    ", in Manila and Cebu",
    ", in addition to my ICU certificate",
    ", as well as an ICU certificate",
    " and some ICU experience",
    ", and hope to work in the ICU",
  )
  expect status_of(part_time_in_er, "four years of nursing experience{rest}") == :supported
}

test "a claim that has its ward takes no other from after a comma" {
  expect status_of(part_time_in_er, "four years in the ICU, on top of my ER work") == :unsupported
}
