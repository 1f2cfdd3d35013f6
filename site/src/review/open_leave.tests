// Leave that's given a month, but no end and no length.
import ../rules/months { full_name, year_of }
import ./helpers {
  Dates, er_months, hints, icu_months, nursing_months, one_of, status_of, statuses,
  unexplained_months,
}

const job = "I worked in the ICU from January 2019 to March 2023"

fn asks_for_end(text: Str) -> Bool {
  hints(text) is [hint] and hint.starts_with("When did the leave that began in")
}

test "leave with only a starting month may last for the rest of the job" {
  text = "{job}. I {each("went on", "took", "started my")} maternity leave in March 2021."
  expect icu_months(text) == (26, 50)
  expect asks_for_end(text)
  expect status_of(text, "over four years in intensive care") == :undecided
}

test "leave that's said to have lasted one month takes off just that" {
  leave = each("one month of sick leave in", "sick leave for the month of", "leave throughout")
  text = "{job}. I took {leave} March 2021."
  expect icu_months(text) == (50, 50) and hints(text) == []
}

test "one month of leave between two jobs comes off neither, and raises no question" {
  joint = each(" ", "\n\n")
  text = "{job}.{joint}In April 2023 I was on leave.{joint}I have worked in the ER since May 2023."
  expect icu_months(text) == (51, 51) and er_months(text) == (47, 47)
  expect unexplained_months(text) == 0 and hints(text) == []
}

test "that holds when the second job's start is vague" {
  text = "{job}. In April 2023 I was on leave. I have worked in the ER since spring 2023."
  expect er_months(text) == (46, 49) and hints(text) == []
}

// Ways to say when leave began, and no more.
fn beginnings(leave: Str, month: Str) -> List<Text> {
  [
    "I went on {leave} in {month}",
    "In {month} I took {leave}",
    "My {leave} began in {month}",
    "I was on {leave} from {month}",
    "I left for {leave} on 15 {month}",
    "I did not work in {month}",
  ]
}

fn arrangements(work: Str, leave: Str) -> List<Text> {
  ["{work}, and {leave}.", "{work}. {leave}.", "{work}.\n\n{leave}.", "{leave}.\n\n{work}."]
}

const kinds: List<Text> = ["leave", "maternity leave", "unpaid sick leave", "furlough"]

test "only the job's months before the leave are sure, wherever it's told" (
  dates: Dates,
  picks: (u8, u8),
) {
  before = picks.0 % dates.length()
  for leave in beginnings(one_of(kinds, picks.1), full_name(dates.run().first + before)) {
    for text in arrangements("I worked in the ICU {dates.words()}", leave) {
      expect (text, icu_months(text), asks_for_end(text))
        == (text, (before, dates.length() - 1), true)
    }
  }
}

// The job's dates may be vague too. What's left unexplained is what the jobs alone leave.
test "giving the real dates never moves a total outside its range" (
  dates: Dates,
  is_vague: Bool,
  picks: (u8, u8, u8),
) {
  run = dates.run()
  first = run.first + picks.0 % run.length()
  last = first + picks.1 % (run.last - first + 1)
  next = "Throughout 2024 I worked in the ER."
  (real, _) = nursing_months(
    "I worked in the ICU {dates.words()}. I was on leave from {full_name(first)} to {full_name(last)}. {next}"
  )

  when = if is_vague { "from {year_of(run.first)} to {year_of(run.last)}" } else { dates.words() }
  jobs = "I worked in the ICU {when}. {next}"
  text = "{jobs}\n\n{one_of(beginnings("leave", full_name(first)), picks.2)}."
  expect nursing_months(text).0 <= real <= nursing_months(text).1
  expect er_months(text) == (12, 12)
  expect unexplained_months(text) == unexplained_months(jobs)
}

test "the length of something else doesn't end the leave" (pick: u8) {
  length = "{2 + pick % 7} months"
  for leave in [
    "After {length} on nights I went on maternity leave in March 2021",
    "I went on sick leave in March 2021 after {length} of illness",
    "I went on maternity leave in March 2021, at {length}",
    "I went on maternity leave in March 2021, when I was {length} pregnant",
    "I went on maternity leave in March 2021, {length} before my due date",
  ] {
    expect (leave, icu_months("{job}. {leave}.")) == (leave, (26, 50))
  }

  expect asks_for_end(
    "{job}. I went on maternity leave in March 2021, and took {length} of sick leave."
  )
}

test "a month that's vague is still only a start" {
  (date, total) = each(("on 03/04/2021", (26, 50)), ("around March 2021", (24, 50)))
  text = "{job}. I went on maternity leave {date}."
  expect icu_months(text) == total and asks_for_end(text)
}

test "leave in a year or a season stays within it" {
  expect icu_months("{job}. I went on maternity leave in 2021.") == (39, 50)
  expect icu_months("{job}. I went on maternity leave in early 2021.") == (47, 50)
}

test "a colleague's leave leaves the rest of the job sure" {
  expect icu_months("{job}. I covered for a colleague on maternity leave from March 2021.")
    == (51, 51)
}

test "leave that the words put in a job may run to that job's latest end" {
  work = "I worked in the ICU for four years from 2019"
  expect icu_months("{work}, with maternity leave in March 2023.").0 == 39
  expect icu_months("{work}. In March 2023 I was on leave.") == (47, 48)
}

test "leave that starts outside any job still needs an end to be counted" {
  text = "{job}. I was on leave from April 2023. I worked in the ER for two years, from June 2024 to now."
  expect unexplained_months(text) == 14
  expect hints(text) is [hint]
    and hint.starts_with("“April 2023” isn't counted yet. When did it end?")
  expect statuses(text) == [:supported]
}

test "the month in which the nurse came back isn't taken for the start" {
  remark = each(
    "I returned from maternity leave in March 2021",
    "I took maternity leave, and returned in March 2021",
    "After my leave I started on nights in March 2021",
  )
  expect icu_months("{job}. {remark}.") == (0, 51)
}

test "an end or a length in another sentence settles it" {
  leave = "I {each("went on", "started my")} maternity leave in March 2021. " + each(
    "I returned in August 2021",
    "My leave ended in August 2021",
    "The leave lasted six months",
    "It lasted six months",
  )
  (text, left) = each(
    ("{job}. {leave}.", 45),
    ("{job}.\n\n{leave}.", 45),
    ("I have worked in the ICU since January 2019. {leave}.", 93),
  )
  expect icu_months(text) == (left, left) and hints(text) == []
}

test "a length may be told first, but it has to be of the same leave" {
  expect icu_months("{job}. I took six months of maternity leave. The leave began in March 2021.")
    == (45, 45)
  expect asks_for_end(
    "{job}. I went on maternity leave in March 2021. My annual leave was 15 days."
  )
}

test "leaving ends the job, and not the leave from it" {
  leave = "I {each("went on", "started my")} maternity leave in March 2021."
  expect icu_months("I joined the ICU in January 2019. {leave} I left in March 2023.") == (26, 50)
}

test "two spells of open leave are each set against their own job" {
  text = "{job}.\n\nThroughout 2024 I worked in the ER.\n\n"
    + "I went on maternity leave in March 2021. I was on leave from June 2023. I went on sick leave in May 2024."
  expect icu_months(text) == (26, 50) and er_months(text) == (4, 11)
}
