// Leave and study that have a date, and a length in days or weeks.
import ../rules/gaps { doubtful }
import ./helpers { hints, icu_months, labels, nursing_months, status_of, told, unexplained_months }

const job = "I worked in the ICU from January 2019 to March 2023"

test "days or weeks of leave come off a job, with any kind of date" {
  length = each("105 days", "sixteen weeks")
  date = each("in March 2021", "in 2021", "from March 2021")
  text = "{job}. I took {length} of maternity leave {date}."
  expect icu_months(text) == (47, 48)
  expect hints(text) == []
  expect status_of(text, "over four years in intensive care") == :unsupported
}

test "days or weeks of leave or study explain a gap" {
  away = each("105 days of maternity leave", "a 16-week IELTS review course")
  text = "{job}.\n\nI took {away} from April 2023.\n\nI have worked in the ER since August 2023."
  expect unexplained_months(text) == 0
  expect doubtful(told(text).history).map(run => run.label()) == ["Jul 2023"]
  expect icu_months(text) == (51, 51) and nursing_months(text) == (95, 95)
}

// Each has LENGTH for "six weeks", or LONG for "six-week".
const wordings: List<Text> = [
  "{job}. I took LENGTH of maternity leave in March 2021.",
  "{job}, with LENGTH of leave in 2021.",
  "{job}. I went on leave in March 2021 for LENGTH.",
  "{job}. I went on leave in March 2021. It lasted LENGTH.",
  "{job}. I went on leave in March 2021 and came back after LENGTH.",
  "{job}. I went on leave in April 2023, for LENGTH without pay.",
  "{job}. I enrolled in a review course in April 2023, which ran for LENGTH.",
  "{job}. My LONG leave ended in March 2021.",
  "{job}.\n\nMaternity leave, March 2021 (LENGTH)",
  "{job}.\n\nI took LENGTH off in March 2021.",
  "{job}.\n\nI took a LONG break from April 2023.",
  "{job}.\n\nI was on leave for LENGTH until May 2024.",
  "{job}.\n\nFrom April 2023 I studied for LENGTH, three days a week.",
  "{job}.\n\nI completed a LONG course in May 2024.",
  "{job}.\n\nIn April 2023 I spent LENGTH at a language school.",
  "{job}. I took a LONG course in March 2021.",
  "I joined the ICU in January 2019. I took LENGTH of leave from March 2021. I left in March 2023.",
  "ICU, January 2019 – March 2023, including LENGTH of leave",
]

fn with_length(wording: Str, count: Int, unit: Str) -> Text {
  wording.replace("LENGTH", "{count} {unit}s").replace("LONG", "{count}-{unit}")
}

type Days = Int where 1 <= it <= 320

test "days and weeks span the whole months on either side, in any wording" (
  drawn: Days,
  is_in_weeks: Bool,
) {
  (count, unit) = if is_in_weeks { (drawn.ceil_div(7), "week") } else { (Int(drawn), "day") }
  days = if is_in_weeks { count * 7 } else { count }
  for wording in wordings {
    text = with_length(wording, count, unit)
    shorter = with_length(wording, max(1, days / 30), "month")
    longer = with_length(wording, days.ceil_div(30), "month")
    expect (text, labels(text), hints(text)) == (text, labels(longer), hints(longer))
    expect (text, nursing_months(text)) == (text, (icu_months(longer).0, icu_months(shorter).1))
    expect (text, unexplained_months(text)) == (text, unexplained_months(longer))
  }
}

test "days and weeks that measure something else leave its end open" {
  remark = each(
    "at 36 weeks",
    "with two weeks' notice",
    "and was in hospital for five days",
    "two weeks before my due date",
    "when I was 30 weeks pregnant",
    "after a three-day stay in hospital",
    "and gave birth two weeks later",
    "and had therapy two days a week",
  )
  text = "{job}.\n\nI went on maternity leave in March 2021, {remark}."
  expect icu_months(text) == (26, 50)
}

test "so do those of other leave, which has no dates and takes off a month of its own" {
  text = "{job}.\n\nI went on maternity leave in March 2021, and took five days of sick leave."
  expect icu_months(text) == (26 - 1, 50)
}

test "days and weeks are still no job's length, and a roster isn't leave" {
  expect labels("I joined the ER in March 2015 for six weeks.") == []
  roster =
    each(", with two days off a week", " with three days off", ", four days on and four days off")
  expect icu_months("{job}{roster}.") == (51, 51)
}

test "they may be spelled out, hedged or added to months" {
  (length, total) = each(
    ("a week", (50, 50)),
    ("one hundred and five days", (47, 48)),
    ("one hundred five (105) calendar days", (47, 48)),
    ("up to 105 days", (47, 50)),
    ("over eight weeks", (47, 50)),
    ("two months and two weeks", (48, 49)),
  )
  leave = each("{length} of leave in March 2021", "leave in March 2021 for {length}")
  expect icu_months("{job}. I took {leave}.") == total
}

test "a length that's only part of the leave doesn't end it" {
  leave = "{job}. I took {each("60 days", "two months")} of leave"
  expect icu_months("{leave} in March 2021, {each("and extended it", "plus 30 days unpaid")}.")
    == (26, 49)
  expect icu_months("{leave} each year from March 2021.") == (26, 50)
}
