// Half-typed statements, whose paragraphs are set against each other.
import ./checks { checks_of }
import ./doubts { doubts_of }
import ./helpers { hints, told }
import ./wording { reason_for }

const fragments: List<Text> = (
  "I worked in the ICU from 2019 to March 2023|.|.\n\n|,|and|or|I|was|a|the|as|with|in|from|until|for|"
    + "2021|June 2020|2019 or 2020|throughout|three months|105 days|I moved to|assigned to|returned to|"
    + "ER|ICU|also|stayed at home|while working|I took leave|after|before|pharmacist|nurse|midwife|"
    + "pneumonia|patient|sent my CV|on and off|contract|left|early|I have two years|including|of them|full-time|"
    + "paid|unpaid|volunteer|hired|continuous|in the last|five years|registration|registered nurse|in all"
).split('|')
  .list()
  .map(part => Text(part))

type Picks = List<u8> where it.size <= 40

test "any jumble of words about time away reads to totals that make sense" (picks: Picks) {
  expect_sense(picks.map(pick => fragments[pick % fragments.size]).join(" "))
}

const remarks: List<Text> = (
  "I have worked in the ICU since 2024|Staff Nurse, 2019 - present|.|.\n|.\n\n|\n•|,|and|I|my|me|the|a|"
    + "has|was|been|who|that|which|it|she|sister|hospital|member|of|with|to|for|in|at|since|until|"
    + "2025|June 2026|2027|the end of|late|year|resigned|left|ended|currently|on leave|wanted|dream|"
    + "ER|emergency|patients|recently|joined|assigned to|here|six years|again|Association|worked"
).split('|')
  .list()
  .map(part => Text(part))

test "so does any jumble of remarks, résumés and resignations" (picks: Picks) {
  expect_sense(picks.map(pick => remarks[pick % remarks.size]).join(" "))
}

fn expect_sense(text: Str) {
  story = told(text)
  checks = checks_of(story)
  for check in checks {
    outcome = check.outcome else continue
    expect 0 <= outcome.total.lowest <= outcome.total.highest
    expect reason_for(outcome, check.needed).ends_with(".")
  }

  expect doubts_of(story, checks).all(doubt => doubt.window.length() > 1)
  expect hints(text).all(hint => not hint.is_blank())
}
