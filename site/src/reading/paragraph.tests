import ../rules/months { month_of }

const today = month_of(2026, 6)

fn asserted(text: Str) -> Text {
  read_paragraph(text, today).assertions
    .map(it => {
      job = it.stint.map(at => " of job {at}") else ""
      "{it.needed} {it.scope?.label() else "untracked"}{job}"
    })
    .join("; ")
}

fn hints(text: Str) -> List<Hint> { read_paragraph(text, today).hints }

test "a claim's ward may come before its length or after it" {
  expect asserted(
    each(
      "I have over four years in intensive care.",
      "I bring more than 4 years' ICU experience to your hospital.",
      "In intensive care, I have over four years of experience.",
      "I have worked in critical care for over four years.",
      "I am an ICU nurse with over four years of experience.",
      "Over four years in a busy ICU have taught me to stay calm in an emergency.",
    )
  ) == "49 Intensive care"
}

test "a claim about nursing as a whole" {
  expect asserted(
    each(
      "I have ten years of clinical experience.",
      "I am an ICU nurse with a decade of nursing experience.",
      "I have been a registered nurse for 10 years.",
      "In all, I have worked ten years as a staff nurse.",
    )
  ) == "120 All nursing"
}

test "a claim that the page can't scope isn't passed off as one about all nursing" {
  expect asserted(
    each(
      "I have five years in wound care.",
      "I have five years of dermatology experience.",
      "I have worked in dermatology for five years.",
      "I was a head nurse for five years.",
      "As a head nurse, I have five years of experience.",
      "I have five years as head nurse in the ICU.",
      "In dermatology, I have five years of experience.",
      "I have been a dermatology nurse for five years.",
      "I am an ICU nurse with five years of teaching experience.",
      "I spent five years at St. Luke's.",
    )
  ) == "60 untracked"
}

test "several claims in a sentence" {
  expect asserted("I have nine years of nursing experience, four of them in the ER.")
    == "108 All nursing; 48 Emergency"
  expect asserted("I have 6 years in the ER and ICU and 2 years of full-time dialysis work.")
    == "72 Emergency + Intensive care; 24 Dialysis, full-time"
}

test "other lengths aren't claims" {
  expect asserted(
    each(
      "I am 32 years old, and have been married for five years.",
      "I have no more than two years in the ICU.",
      "I studied nursing for four years.",
      "I nursed children under five years in the ER.",
      "I hope to spend five years in your ICU.",
      "In 2019 I spent six months in the ER.",
    )
  ) == ""
}

test "a length that's given with a job's dates is a claim about that job" {
  expect asserted("I studied in 2014. I worked at PGH hospital for five years, from 2018 to 2020.")
    == "60 All nursing of job 1"
}

test "a claim isn't evidence for itself" {
  expect read_paragraph("Since 2019 I have gained six years of ICU experience.", today).stints == []
  reading =
    read_paragraph("I was a staff nurse from 2015 to 2020 and spent two years in the ICU.", today)
  expect reading.stints.map(stint => stint.entry.label()) == ["Nursing"]
}

test "hints say what's missing" {
  expect hints("I worked in the ICU at Makati Medical Center.") == [:no_dates]
  expect hints("I love my work.") == []
  expect hints("I worked in Dubai from 2015 to 2018.") == [:no_role]
  expect hints("I was a staff nurse from 2015 to 2018.") == [:no_ward]
  expect hints("I worked in the ER and the ICU from 2015 to 2018.") == [:several_wards]
  expect hints("I worked in the ER in 2019.") == [:only_a_year(Span { from: 22, to: 26 })]
  expect hints("I worked in the ER from 2015 to 2018, and took six months of leave.") == []
  expect hints("I worked in the ER from 2015 to 2018, and took leave.") == [:unmeasured_leave]
  expect hints("I took six months of leave.") == [:undated_leave]
}

const fragments: List<Text> = (
  "I worked|from|to|-|since|in|and|,|.|2018|March 2019|late 2020|around 2026|June|present|21|"
    + "joined|moved|left|graduated|the ICU|ER|leave|studied|six months|over two years|experience|there|throughout|40 hours a week|é|"
    + "with|(|during|after|before|that|which|then|off|105 days|each|last|paid|hospital|at|a|the|I have|"
    + "burn|unit|ward|department|step-down|sometimes|floated|patients|who|my|aunt|cared for|OJT|"
    + "for|I|two|past|a week|hundred|It lasted|ended|extended|plus|break|as|03/04/2021"
).split('|')
  .list()
  .map(part => Text(part))

test "any jumble of words reads to periods that make sense" (picks: List<u8>) {
  set_time_limit(120s)
  text = picks.map(pick => fragments[pick % fragments.size]).join(" ")
  var reading = read_paragraph(text, today)
  jobs = reading.stints.map(stint => stint.entry).filter(entry => entry.may_be_practice())
  reading.settle_open_ends(jobs, today)
  for stint in reading.stints {
    period = stint.entry.period
    expect not period.start.is_empty() and not period.end.is_empty()
    expect period.start.first <= today and period.start.first <= period.end.first
  }

  expect reading.assertions.all(it => it.needed > 0 and (it.stint else -1) < reading.stints.size)
}
