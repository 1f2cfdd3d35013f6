// Which of the wards that are named with a job it takes, when it's given none of its own.
import ../rules/entry { Ward }
import ./helpers {
  Dates, counted, four_years_in_icu, hints, icu_months, nursing_months, on_ward, one_of, statuses,
}

const heading = "Staff Nurse, January 2020 - December 2024"

test "responding to emergencies isn't working in the ER" {
  text = "{heading}\n• Responded to emergency situations"
  expect nursing_months(text) == (60, 60)
  expect statuses("{text}\n\nI have four years of ER experience.") == [:undecided]
}

test "a ward that was only dealt with, or was joined lately, supports no claim" {
  job = each(
    "I worked as a company nurse from January 2020 to December 2024. I coordinated with the ICU.",
    "I have worked at Makati Medical Center since January 2018. I recently joined the ICU.",
  )
  expect statuses("{job}\n\n{four_years_in_icu}") == [:undecided]
}

test "the ward that she was assigned to does, and so does her patients'" {
  job = each(
    "I worked at Makati Medical Center from January 2020 to December 2024. I was assigned to the ICU.",
    "{heading}\n• Cared for ICU patients",
  )
  expect statuses("{job}\n\n{four_years_in_icu}") == [:supported]
}

const jobs: List<Text> = [
  "I worked as a company nurse WHEN. REMARK.",
  "REMARK. I worked at Makati Medical Center WHEN.",
  "Staff Nurse, WHEN\n• REMARK.",
]

const names: List<Text> = ["ICU", "ER", "operating room", "dialysis unit", "oncology unit"]

const mentions: List<Text> = [
  "I coordinated with the WARD",
  "I worked closely with the WARD",
  "I liaised with WARD nurses",
  "I sent reports to the WARD",
  "I referred employees to the WARD",
  "I received patients from the WARD",
  "I prepared patients for the WARD",
  "I ordered WARD supplies",
  "I once visited the WARD",
  "I have friends in the WARD",
  "my dream is the WARD",
  "the hospital has a large WARD",
  "my desk was near the WARD",
  "I responded to emergency situations",
  "I handled emergency calls",
  "I gave emergency first aid",
  "I took part in emergency drills",
  "I stayed calm in an emergency",
  "I coordinated WARD transfers",
]

const late_arrivals: List<Text> = [
  "I recently joined the WARD",
  "last month I joined the WARD",
  "I was recently assigned to the WARD",
  "I have lately been working in the WARD",
  "I have been in the WARD since the pandemic",
  "I was assigned to the WARD in June",
]

fn told_with(job: Str, remark: Str, ward: Str, dates: Dates) -> Text {
  job.replace("WHEN", dates.words()).replace("REMARK", remark).replace("WARD", ward)
}

test "a ward that's mentioned, or joined partway, gets no sure month, and a hint asks for one" (
  dates: Dates,
  picks: (u8, u8),
) {
  for job in jobs + ["I was a staff nurse WHEN, and REMARK."] {
    text = told_with(job, one_of(mentions + late_arrivals, picks.0), one_of(names, picks.1), dates)
    sure = Ward.all.filter(ward => ward != :other and counted(text, on_ward(ward)).0 > 0)
    expect (text, sure, hints(text).size) == (text, [], 1)
    expect (text, nursing_months(text)) == (text, (dates.length(), dates.length()))
  }
}

test "nor does one that she started in, or came to after something else" {
  remark = each(
    "I joined the ICU",
    "I started in the ICU",
    "I became an ICU nurse",
    "After my promotion, I was assigned to the ICU",
    "I was assigned to the ICU after my promotion",
  )
  expect (remark, icu_months("{heading}\n{remark}.")) == (remark, (0, 60))
}

const postings: List<Text> = [
  "I was assigned to the ICU",
  "I worked in the ICU",
  "I was in the ICU",
  "I was an ICU nurse",
  "I was hired as an ICU nurse",
  "I was part of the ICU team",
  "my ward was the ICU",
  "I cared for ICU patients",
  "I looked after patients in the ICU",
  "I provided critical care to ventilated patients",
]

test "the ward that she was posted to is sure, whatever else is mentioned" (
  dates: Dates,
  picks: (u8, u8),
) {
  mention = one_of(mentions, picks.1).replace("WARD", "ER")
  for job in jobs {
    posted = told_with(job, one_of(postings, picks.0), "", dates)
    for text in [posted, "{posted}\n{mention}."] {
      expect (text, icu_months(text)) == (text, (dates.length(), dates.length()))
    }
  }
}

test "so is one on a line of its own" {
  line = each("ICU", "Area: Intensive Care Unit", "Medical ICU, PGH", "• Assigned to the ICU")
  expect (line, icu_months("{heading}\n{line}")) == (line, (60, 60))
}

test "two kinds of patient still share a job" {
  text = "{heading}\n• Cared for pediatric and geriatric patients"
  expect counted(text, on_ward(each(Ward.pediatrics, Ward.elderly_care))) == (0, 60)
}

test "a ward that's only mentioned doesn't make a job nursing" {
  job = "I worked in Dubai from January 2020 to December 2024."
  expect nursing_months("{job} {each("My dream is", "I coordinated with")} the ICU.") == (0, 60)
}
