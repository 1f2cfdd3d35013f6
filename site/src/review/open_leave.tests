// Leave that's given a month, but no end and no length.
import ../rules/months { full_name, year_of }
import ./helpers { Dates, hints, icu_months, one_of, status_of, unexplained_months }

const job = "I worked in the ICU from January 2019 to March 2023"

fn asks_for_end(text: Str) -> Bool {
  hints(text) is [hint] and hint.starts_with("When did the leave that began in")
}

test "leave with only a starting month may last for the rest of the job" {
  text = "{job}. I {each("went on", "took", "started my")} maternity leave in March 2021."
  expect icu_months(text) == (26, 50)
  expect asks_for_end(text)
  expect status_of(text, "over four years in intensive care") == :undecided
}

test "leave that's said to have lasted one month takes off just that" {
  leave = each("one month of sick leave in", "sick leave for the month of", "leave throughout")
  text = "{job}. I took {leave} March 2021."
  expect icu_months(text) == (50, 50) and hints(text) == []
}

test "one month of leave between two jobs comes off neither, and raises no question" {
  joint = each(" ", "\n\n")
  text = "{job}.{joint}In April 2023 I was on leave.{joint}I have worked in the ER since May 2023."
  expect icu_months(text) == (51, 51) and helpers.months(text, ward: :emergency) == (38, 38)
  expect unexplained_months(text) == 0 and hints(text) == []
}

// Ways to say when leave began, and no more.
fn beginnings(leave: Str, month: Str) -> List<Text> {
  [
    "I went on {leave} in {month}",
    "In {month} I took {leave}",
    "My {leave} began in {month}",
    "I was on {leave} from {month}",
    "I left for {leave} on 15 {month}",
    "I did not work in {month}",
  ]
}

fn arrangements(work: Str, leave: Str) -> List<Text> {
  ["{work}, and {leave}.", "{work}. {leave}.", "{work}.\n\n{leave}.", "{leave}.\n\n{work}."]
}

const kinds: List<Text> = ["leave", "maternity leave", "unpaid sick leave", "furlough"]

test "only the job's months before the leave are sure, wherever it's told" (
  dates: Dates,
  picks: (u8, u8),
) {
  before = picks.0 % dates.length()
  for leave in beginnings(one_of(kinds, picks.1), full_name(dates.run().first + before)) {
    for text in arrangements("I worked in the ICU {dates.words()}", leave) {
      expect (text, icu_months(text), asks_for_end(text))
        == (text, (before, dates.length() - 1), true)
    }
  }
}

// The job's dates may be vague too. What's left unexplained is what the jobs alone leave.
test "giving the real dates never moves a total outside its range" (
  dates: Dates,
  is_vague: Bool,
  picks: (u8, u8, u8),
) {
  run = dates.run()
  first = run.first + picks.0 % run.length()
  last = first + picks.1 % (run.last - first + 1)
  next = "Throughout 2024 I worked in the ER."
  (real, _) = helpers.months(
    "I worked in the ICU {dates.words()}. I was on leave from {full_name(first)} to {full_name(last)}. {next}"
  )

  when = if is_vague { "from {year_of(run.first)} to {year_of(run.last)}" } else { dates.words() }
  jobs = "I worked in the ICU {when}. {next}"
  text = "{jobs}\n\n{one_of(beginnings("leave", full_name(first)), picks.2)}."
  expect helpers.months(text).0 <= real <= helpers.months(text).1
  expect helpers.months(text, ward: :emergency) == (12, 12)
  expect unexplained_months(text) == unexplained_months(jobs)
}

test "the length of something else doesn't end the leave" (pick: u8) {
  length = "{2 + pick % 7} months"
  for leave in [
    "After {length} on nights I went on maternity leave in March 2021",
    "I went on sick leave in March 2021 after {length} of illness",
    "I went on maternity leave in March 2021, at {length}",
    "I went on maternity leave in March 2021, when I was {length} pregnant",
    "I went on maternity leave in March 2021, {length} before my due date",
  ] {
    expect (leave, icu_months("{job}. {leave}.")) == (leave, (26, 50))
  }

  expect asks_for_end(
    "{job}. I went on maternity leave in March 2021, and took {length} of sick leave."
  )
}
