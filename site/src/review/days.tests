// Leave and study that have a date, and a length in days or weeks.
import ../rules/gaps { doubtful }
import ./helpers { hints, icu_months, status_of, told, unexplained_months }

const job = "I worked in the ICU from January 2019 to March 2023"

test "days or weeks of leave come off a job, with any kind of date" {
  length = each("105 days", "sixteen weeks")
  date = each("in March 2021", "in 2021", "from March 2021")
  text = "{job}. I took {length} of maternity leave {date}."
  expect icu_months(text) == (47, 48)
  expect hints(text) == []
  expect status_of(text, "over four years in intensive care") == :unsupported
}

test "days or weeks of leave or study explain a gap" {
  away = each("105 days of maternity leave", "a 16-week IELTS review course")
  text = "{job}.\n\nI took {away} from April 2023.\n\nI have worked in the ER since August 2023."
  expect unexplained_months(text) == 0
  expect doubtful(told(text).history).map(run => run.label()) == ["Jul 2023"]
  expect icu_months(text) == (51, 51) and helpers.months(text) == (86, 86)
}
