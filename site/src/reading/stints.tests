import ../rules/months { month_of }
import ./drafts { drafts_of }
import ./pieces { sentences_of }

const today = month_of(2026, 6)

fn describe(draft: Draft) -> Text {
  stint = stint_of(draft, today) catch unread { return unread.name }
  hours = stint.hours.map(it => ", {it.label}") else ""
  "{stint.entry.label()}, {stint.entry.period.reach().label()}{hours}"
}

fn read(text: Str) -> Text {
  drafts_of(sentences_of(text), today).map(describe).join("; ")
}

test "a job in one sentence, or on a line of a résumé" {
  expect read("From March 2018 to June 2020 I worked full-time in the ICU, 48 hours a week.")
    == "Intensive care, Mar 2018 – Jun 2020, 48 h a week"
  expect read("Staff Nurse, NICU (part-time)\nJan. 2024 – Present")
    == "Neonatal ICU, Jan 2024 – Jun 2026, Part-time"
}

test "a job told over several sentences" {
  expect read(
    "I joined St. Luke's in March 2015. I took leave from May to July 2017. I worked 40 hours a week in dialysis. I left in June 2018 for the ICU."
  ) == "Dialysis, Mar 2015 – Jun 2018, 40 h a week; Leave, May – Jul 2017"
}

test "other ways to say the same job" {
  expect read(
    each(
      "I became an ICU staff nurse in June 2015 and stayed until May 2018.",
      "I was assigned to the ICU in June 2015. I left in May 2018.",
      "I joined the ICU in June 2015, was promoted to charge nurse in 2017 and left in May 2018.",
      "I worked in the ICU from June 2015 to May 2018. I left in May 2018.",
      "From June 2015 to May 2018 I was a licensed ICU nurse training new staff.",
      "From June 2015 to May 2018 I worked in the ICU mentoring student nurses.",
    )
  ) == "Intensive care, Jun 2015 – May 2018"
}

test "coming back ends the leave" {
  expect read("I went on maternity leave in March 2020 and returned to work in July 2020.")
    == "Leave, Mar – Jul 2020"
}

test "a job that goes on" {
  expect read(
    each(
      "I have worked in the ER since May 2024.",
      "I worked in the ER from May 2024 onwards.",
      "I joined the ER in May 2024, and I still work there.",
      "I currently work in the ER. I started in May 2024.",
    )
  ) == "Emergency, May 2024 – Jun 2026"
  expect read("I joined the ER in May 2024. I now live in Cebu.") == "no_end"
  expect read("I joined the ER in May 2024. I now work in a call center.") == "no_end"
}

test "a job that the nurse has left doesn't go on" {
  expect read("I joined the ICU in March 2015. I no longer work there now.") == "no_end"
}

test "a job goes on just if it's the nurse who is there now" {
  (who, is_there) = each(
    ("I work", true),
    ("I am", true),
    ("I have stayed", true),
    ("I don't work", false),
    ("I no longer work", false),
    ("I am not", false),
    ("I stopped working", false),
    ("I have left", false),
    ("I have resigned from", false),
    ("My sister works", false),
    ("My husband works", false),
  )
  sentence = each("{who} there now", "Currently {who} there", "{who} here presently")
  expect (sentence, read("I joined the ER in May 2024. {sentence}."))
    == (sentence, if is_there { "Emergency, May 2024 – Jun 2026" } else { "no_end" })
}

test "a move ends one job and starts the next" {
  expect read(
    each(
      "I joined the ER in May 2015 and transferred to the ICU in June 2018, where I stayed until July 2021.",
      "From May 2015 to July 2021 I worked in the ER. In June 2018, I moved to the ICU.",
    )
  ) == "Emergency, May 2015 – Jun 2018; Intensive care, Jun 2018 – Jul 2021"
}

test "a move with no date leaves the job shared between wards" {
  expect read("I worked in the ER from 2015 to 2020. I later moved to the ICU.")
    == "Emergency / Intensive care, Jan 2015 – Dec 2020"
  expect read(
    each(
      "I was a staff nurse from 2015 to 2020. I later moved to the ICU.",
      "I was a staff nurse from 2015 to 2020. For the last year I was in the ICU.",
      "I was a staff nurse from 2015 to 2020, and later in the ICU.",
    )
  ) == "Intensive care / Other wards, Jan 2015 – Dec 2020"
}

test "a ward that's only hoped for isn't the job's" {
  expect read("I was a staff nurse from 2015 to 2020. I hope to work in the ICU.")
    == "Nursing, Jan 2015 – Dec 2020"
}

test "a ward that's named in passing isn't the job's" {
  remark = each(". I often took patients to the ICU.", ", but not in the ICU.")
  expect read("I was a staff nurse from 2015 to 2020{remark}") == "Nursing, Jan 2015 – Dec 2020"
}

test "a second range goes on from the first" {
  expect read("I worked in the ICU from 2015 to 2016, and again from 2019 to 2020.")
    == "Intensive care, Jan 2015 – Dec 2016; Intensive care, Jan 2019 – Dec 2020"
  expect read(
    "I was an intern in the ER from May to June 2013 and in the ICU from July to August 2013."
  ) == "Study, May – Jun 2013; Study, Jul – Aug 2013"
}

test "a length stands in for a date" {
  expect read("I joined the ER in March 2015. I stayed for two years.")
    == "Emergency, Mar 2015 – Feb 2017"
  expect read("I completed a six-month course in March 2019.") == "Study, Oct 2018 – Mar 2019"
  expect read("In 2019 I worked in the ER for six months.") == "Emergency, Jan – Dec 2019"
  expect read("In 2019 I spent six months in the ER.") == "Emergency, Jan – Dec 2019"
  expect read("I joined the ER in March 2015 and had three months of training.") == "no_end"
}

test "finishing a degree ends study, but not a job" {
  expect read("I enrolled at Far Eastern University in June 2010 and graduated in April 2014.")
    == "Study, Jun 2010 – Apr 2014"
  expect read("I joined the ER in 2015. I completed my master's in May 2018.")
    == "no_end; Study, May 2018"
}

test "events aren't periods" {
  expect read(
    each(
      "I became a registered nurse in 2014.",
      "I have been a licensed nurse since 2014.",
      "In 2020 I was named ICU Nurse of the Year.",
      "I moved to Manila in 2012.",
      "The ICU was full in 2020.",
    )
  ) == ""
}

test "what can't be counted says why" {
  expect read("I worked in the ER until 2018.") == "no_start"
  expect read("I worked in the ER from 2020 to 2018.") == "out_of_order"
  expect read("From July 2019 to November 2019 I was") == "no_activity"
  expect read("I have been a nurse since 2014.") == "no_workplace"
  expect read("I have worked in the ER since 2062.") == "in_future"
}
