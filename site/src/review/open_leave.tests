// Leave that's given a month, but no end and no length.
import ./helpers { hints, icu_months, months, status_of, unexplained_months }

const job = "I worked in the ICU from January 2019 to March 2023"

fn asks_for_end(text: Str) -> Bool {
  hints(text) is [hint] and hint.starts_with("When did the leave that began in")
}

test "leave with only a starting month may last for the rest of the job" {
  text = "{job}. I {each("went on", "took", "started my")} maternity leave in March 2021."
  expect icu_months(text) == (26, 50)
  expect asks_for_end(text)
  expect status_of(text, "over four years in intensive care") == :undecided
}

test "leave that's said to have lasted one month takes off just that" {
  leave = each("one month of sick leave in", "sick leave for the month of", "leave throughout")
  text = "{job}. I took {leave} March 2021."
  expect icu_months(text) == (50, 50) and hints(text) == []
}

test "one month of leave between two jobs comes off neither, and raises no question" {
  joint = each(" ", "\n\n")
  text = "{job}.{joint}In April 2023 I was on leave.{joint}I have worked in the ER since May 2023."
  expect icu_months(text) == (51, 51) and months(text, ward: :emergency) == (38, 38)
  expect unexplained_months(text) == 0 and hints(text) == []
}
