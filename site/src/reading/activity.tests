import ./pieces { sentences_of }

fn read(text: Str) -> Activity? {
  clause = sentences_of(text)[0]
  stated_activity(clause) else implied_activity(clause)
}

test "nursing" {
  expect read(
    each(
      "I was a staff nurse from 2015 to 2018",
      "I worked at the University of Santo Tomas Hospital from 2015 to 2018",
      "ICU, University of Santo Tomas Hospital, 2015–2018",
      "I worked on the maternity ward from 2015 to 2018 while studying for my master's",
      "After a career break, I worked in the ER from 2015 to 2018 to support my family",
      "From 2015 to 2018 I was the company nurse of a call center",
    )
  ) == :nursing
}

test "study isn't nursing, even on a ward" {
  expect read(
    each(
      "From 2012 to 2014 I worked as a student nurse in the ICU",
      "From 2012 to 2014 at Philippine General Hospital, I was an intern",
      "I took dialysis nurse training from March to June 2019",
      "Far Eastern University, 2010–2014",
      "After working as a staff nurse, from 2018 to 2019, I studied German",
    )
  ) == :study
}

test "leave isn't nursing, even if the job is named" {
  expect read(
    each(
      "I took leave from my job as an ICU staff nurse from 2019 to 2020",
      "I was on maternity leave in 2019",
      "I didn't work as a nurse from 2019 to 2020",
      "ICU nurse, 2019–2020 (on leave)",
    )
  ) == :leave
}

test "other ways to spend the time" {
  expect read("I worked in a hospital from 2015 to 2016, as a receptionist") == :other_work
  expect read("From 2015 to 2016 I looked after my father in the ICU") == :personal
  expect read("I worked in Dubai from 2015 to 2016") == :unnamed_work
  expect read("From 2015 to 2016 I was") is none
}
