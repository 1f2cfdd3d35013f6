// Text that's pasted, which the page has to divide into paragraphs.
import ../statement { Paragraph, Statement }
import ./checks { checks_of }
import ./helpers { Dates, er_months, four_years_in_icu, icu_months, one_of, statuses, today }
import ./story { Story }

fn pasted(text: Str) -> List<Text> {
  var statement = Statement(1, "", "")
  _ = statement.paste(0, (0, 0), text)
  statement.paragraphs.map(it => it.text)
}

test "an employer's name that ends in a point doesn't give its dates to the next job" {
  resume = "ER Nurse\nAsian Hospital, Inc.\nJanuary 2020 - December 2024\n"
    + "ICU Nurse\nManila Doctors, Inc.\nJanuary 2025 - June 2025"
  expect er_months(resume) == (60, 60)
  expect icu_months(resume) == (6, 6)
  expect statuses("{resume}\n\n{four_years_in_icu}") == [:unsupported]
}

test "a bullet that says a post was unpaid stays with that post" {
  entry = "ICU Nurse, January 2020 - December 2024\n• Monitored ventilated patients.\n"
    + "• Unpaid volunteer post."
  expect statuses("{entry}\n\nI have four years of paid ICU experience.") == [:unsupported]
}

test "prose that's pasted a paragraph to a line is still divided" {
  lines: List<Text> = [
    "I worked in the ICU from January 2020 to December 2024.",
    "I have worked in the ER since January 2025.",
  ]
  expect pasted(lines.join("\n")) == lines
}

const posts: List<Text> = ["ICU Nurse", "ER Nurse.", "Staff Nurse I, Dialysis", "Volunteer R.N."]

const employers: List<Text> = [
  "Asian Hospital, Inc.",
  "Manila Doctors, Inc.",
  "The Medical City Corp.",
  "PGH, Taft Ave.",
  "PGH",
]

const remarks: List<Text> = [
  "Monitored ventilated patients.",
  "Unpaid volunteer post.",
  "Part-time, 20 hrs.",
  "I took six months of leave.",
  "It was on-and-off work.",
  "Assigned to the ICU",
]

const layouts: List<Text> = [
  "POST\nPLACE\nWHEN\nFIRST\nSECOND",
  "PLACE\nPOST\nWHEN.\nFIRST\nSECOND",
  "POST, WHEN\nPLACE\nFIRST\nSECOND",
  "WHEN.\nPOST\nFIRST\nSECOND",
  "POST, PLACE\nFIRST\nWHEN\nSECOND",
]

data Choices { dates: Dates, post: u8, employer: u8, first: u8, second: u8 }

fn entry_of(layout: Str, bullet: Str, chosen: Choices) -> Text {
  layout
    .replace("POST", one_of(posts, chosen.post))
    .replace("PLACE", one_of(employers, chosen.employer))
    .replace("WHEN", chosen.dates.run().label())
    .replace("FIRST", bullet + one_of(remarks, chosen.first))
    .replace("SECOND", bullet + one_of(remarks, chosen.second))
}

fn story_of(texts: [Text]) -> Story {
  Story(List.filled_by(texts.size, at => Paragraph { id: at, text: texts[at] }), today)
}

test "a résumé that's pasted is read just as it is when it's typed" (
  jobs: (Choices, Choices),
  picks: (u8, u8, u8),
) {
  (layout, bullet) = (one_of(layouts, picks.0), one_of(["• ", "- ", "* ", ""], picks.1))
  (first, second) = (entry_of(layout, bullet, jobs.0), entry_of(layout, bullet, jobs.1))
  entries: List<Text> = if picks.2 % 2 == 0 { [first, second] } else { ["{first}\n{second}"] }
  typed = entries + ["I have two years of paid ICU experience."]
  text = typed.join("\n\n")
  (by_paste, by_hand) = (story_of(pasted(text)), story_of(typed))
  expect (text, by_paste.history) == (text, by_hand.history)
  expect checks_of(by_paste).map(it => it.status()) == checks_of(by_hand).map(it => it.status())
}

const prose: List<Text> = [
  "I worked in the ICU from January 2020 to December 2024.",
  "Since 2025 I have been at Asian Hospital, Inc.",
  "I worked at Makati Medical\nCenter from 2015 to 2018.",
  "My contract ends in June 2027.",
  "The hospital has served Manila since 1969.",
  "The hospital served Manila from 1969 to 2025.",
  "Ana worked in the ER from 2010 to 2012.",
  "Thank you for your time.",
  "Ana Reyes, RN\n8 January 2027\nI am applying for your ICU post.",
]

type Picks = List<u8> where 1 <= it.size <= 6

test "any prose is divided at each line that ends in a point" (picks: Picks) {
  lines = picks.map(pick => one_of(prose, pick))
  expect pasted(lines.join("\n")) == lines
}

test "an entry's dates may be in a sentence under its heading" {
  entry = "ICU Nurse\n{each("", "Asian Hospital, Inc.\n")}I worked there from 2020 to 2024.\nIt was unpaid."
  expect pasted(entry) == [entry]
}

test "prose is divided from the résumé under it, but not from its own bullets" {
  (summary, job) = ("I am an ICU nurse.", "I worked in the ER from 2015 to 2018.")
  entry = "Staff Nurse\nAsian Hospital, Inc.\n2019 - 2021"
  expect pasted("{summary}\n{entry}") == [summary, entry]
  profile = "Ana Reyes, RN\nCompassionate ICU nurse."
  expect pasted("{profile}\n{entry}") == [profile, entry]
  bulleted = "{job}\n• Triaged patients.\n• I was unpaid."
  expect pasted("{summary}\n{bulleted}") == [summary, bulleted]
}
