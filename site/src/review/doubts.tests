import ../rules/months { month_of }
import ../rules/requirement { Experience }
import ./assessments { assess }
import ./checks { Status, checks_of }
import ./helpers { er_job, today, told }
import ./wording { stakes_of }

fn story_of(statement: Statement) -> Story { Story(statement.paragraphs, today) }

fn doubts_in(statement: Statement) -> List<Doubt> {
  story = story_of(statement)
  doubts_of(story, checks_of(story))
}

test "a date that a claim is waiting for comes before one that moves the total more" {
  jobs =
    "I worked in the ER from 2010 to May 2015. I worked in the ICU from early 2020 to March 2022."
  expect doubts_in(Statement(1, "", jobs)).map(it => it.quote) == ["2010", "early 2020"]
  with_claim = Statement(1, "", "{jobs} I have over two years in the ICU.")
  expect doubts_in(with_claim).map(it => it.quote) == ["early 2020", "2010"]
}

test "a date's stakes add up over the claims that wait for it, and over no others" {
  text = "I worked in the ICU from 2010 to May 2012. "
    + "I worked in the ICU for two years, from early 2020 to January 2022.\n\n"
    + "I have four years in the ICU. I have over four years in the ICU."

  // The first job's start is nothing to the claim about the second job's length.
  expect doubts_in(Statement(1, "", text)).map(it => (it.quote, it.claim_swing))
    == [("2010", 11 + 11), ("early 2020", 3 + 3 + 3)]
}

test "pinning each date in turn narrows the range, and ends at one figure" {
  var statement = Statement(
    1,
    "",
    each(
      "I worked in the ER, 2010–11.",
      "I worked in the ER from early to mid-2018.",
      "I joined the ER around 2015, moved to the ICU in 2018 and left in the summer of 2021.",
      "In 2019 I spent six months in the ER.",
      "I graduated from nursing school in 2014, and have worked in the ER since 2027.",
    ),
  )

  picks_late = each(false, true)
  for left in reverse 0..doubts_in(statement).size {
    before = story_of(statement).history.total(Scope {})
    doubt = doubts_in(statement)[0]
    pin(edit statement, doubt, if picks_late { doubt.window.last } else { doubt.window.first })
    after = story_of(statement).history.total(Scope {})
    expect before.lowest <= after.lowest <= after.highest <= before.highest
    expect doubts_in(statement).size == left
  }

  total = story_of(statement).history.total(Scope {})
  expect 0 < total.lowest and total.lowest == total.highest
}

test "a claim waits for the answer that says whether some leave was inside the job" {
  var statement = Statement(
    1,
    "",
    "I worked in the ICU from January 2019 to March 2023.\n\n"
      + "I was on leave from early 2023 to June 2023.\n\nI have over four years in the ICU.",
  )
  expect checks_of(story_of(statement))[0].status() == :undecided

  doubt = doubts_in(statement)[0]
  expect doubt.total_swing == 3
  (month, status) = each((1, Status.unsupported), (3, Status.supported), (4, Status.supported))
  pin(edit statement, doubt, month_of(2023, month))
  expect checks_of(story_of(statement))[0].status() == status
}

test "a stale prompt leaves the text alone" {
  doubt = doubts_in(Statement(1, "", "ER, 2010 to May 2015"))[0]
  var edited = Statement(1, "", "The ER, 2010 to May 2015")
  pin(edit edited, doubt, doubt.window.first)
  expect edited.text() == "The ER, 2010 to May 2015"
}

test "no claim depends on the month of leave that's inside its job either way" {
  statement = Statement(
    1,
    "",
    "I worked in the ICU from January 2019 to December 2022.\n\n"
      + "I took 105 days of maternity leave in 2021.\n\nI have 45 months in the ICU.",
  )
  expect checks_of(story_of(statement))[0].status() == :undecided
  expect doubts_in(statement).map(stakes_of)
    == ["It leaves the total as it is, but may hide a gap or an overlap."]
}

type Days = Int where 1 <= it <= 200
type Ending = Int where 0 <= it <= 30

test "a date is said to move the total by just what two answers to it differ by" (
  days: Days,
  ending: Ending,
  pick: u8,
) {
  job = "I worked in the ICU from January 2019 to {full_name(month_of(2020, 10) + ending)}."

  // A job or personal time that may be just one month gets a hint, and no prompt.
  months = 3 + days / 30
  told = [
    "I took {days} days of maternity leave in 2021.",
    "I took about {months} months of leave in 2021.",
    "I stayed at home for about {months} months in 2021.",
    "In 2021 I spent {months} or {months + 2} months in the ER.",
  ][pick % 4]
  statement = Statement(1, "", "{job}\n\n{told}")
  [doubt] = doubts_in(statement) else panic("it has one vague date")
  totals = List.filled_by(doubt.window.length(), at => {
    var answered = copy statement
    pin(edit answered, doubt, doubt.window.first + at)
    story_of(answered).history.total(Scope {})
  })

  moves = totals.flat_map(a => totals.map(b => max(a.lowest - b.lowest, a.highest - b.highest)))
  expect (statement.text(), some(doubt.total_swing)) == (statement.text(), moves.max())
}

fn doubts_for(text: Str, asked: Requirement) -> List<Doubt> {
  story = told(text)
  doubts_of(story, [], assessments: assess(story.history, [asked]))
}

test "a requirement that's not yet met asks for its date, and the answer settles it" {
  var statement = Statement(1, "", "{er_job}\n\nI worked in the ICU from 2020 to December 2022.")
  asked = Requirement.experience(Experience { needed: 36, scope: Scope { is_continuous: true } })
  [doubt] = doubts_for(statement.text(), asked) else panic("it has one vague date")
  expect (doubt.quote, stakes_of(doubt))
    == ("2020", "The requirement “3 years: All nursing, continuous” depends on it.")

  (month, result, months) = each((1, "Met", 60), (2, "Not met", 35))
  pin(edit statement, doubt, month_of(2020, month))
  expect assess(told(statement.text()).history, [asked])
      .map(it => (it.result.label, it.total.lowest, it.total.highest))
    == [(result, months, months)]
}

test "a gap limit waits only for the dates of gaps that may be too long" {
  text = "I worked in the ER from 2010 to late 2015. I worked in dialysis from January 2016 to "
    + "December 2019. I have worked in the ICU since 2020."
  expect doubts_for(text, :no_gap_over(6)).map(it => (it.quote, it.claim_swing))
    == [("2020", 5), ("2010", 0), ("late 2015", 0)]

  // One that's settled waits for nothing.
  expect doubts_for(text, :no_gap_over(11)).all(it => it.waiting is none)
}
