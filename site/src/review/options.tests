// Claims that are counted as a requirement with the same options is.
import ../rules/entry { Scope }
import ../rules/months { month_of }
import ../rules/requirement { Experience }
import ./assessments { assess }
import ./checks { Check, checks_of }
import ./helpers { Dates, icu_job, in_icu, one_of, told }
import ./wording { reason_for, why_unchecked }

fn check(sentence: Str, registered: Int? = none) -> Check {
  [only] = checks_of(told("{icu_job}\n\n{sentence}.", registered: registered))
    else panic("“{sentence}” hasn't just one claim")
  only
}

fn note(found: Check) -> Text? { found.outcome.map(it => reason_for(it, found.needed)) }

test "a claim within the last N years gets a verdict" {
  expect check("I have two years of ICU experience in the last five years").status() == :supported
  found = check("I have three years of ICU experience in the last five years")
  expect found.status() == :unsupported
  expect note(found)
    == "It needs 3 yr. The dates give 2 yr 9 mo, 3 months short. Counted: within the last 5 years."
}

test "so does one that's continuous or paid, and its note says which were applied" {
  found = check("I have four years of continuous paid experience")
  expect (found.status(), note(found))
    == (:supported, "It needs 4 yr in a row. The dates give 4 yr. Counted: paid, continuous.")
}

test "one after registration waits for the month" {
  sentence = "I have two years of post-registration experience"
  expect (check(sentence).status(), note(check(sentence)))
    == (
      :undecided,
      "It needs 2 yr. The dates give 0 mo to 4 yr. Counted: after registration. Give the month of registration.",
    )
  expect check(sentence, registered: month_of(2023, 1)).status() == :supported
  expect check(sentence, registered: month_of(2023, 2)).status() == :unsupported
}

test "words that plainly say the same are read the same" {
  cases: List<(Scope, List<Text>)> = [
    (
      Scope { ..in_icu, within_last: 60 },
      [
        "I have two years of ICU work in the last five",
        "I have two years of ICU experience within the past 60 months",
        "I have two years of experience in the last five years in the ICU",
        "I have two years in the ICU during the most recent five years",
        "Over the past five years, I have worked in the ICU for two years",
        "In the last five years I have gained two years of ICU experience",
        "Of the last five years, I spent two years in the ICU",
        "I have two years of ICU experience in the preceding five years",
      ],
    ),
    (
      Scope { ..in_icu, is_continuous: true },
      [
        "I have two consecutive years in the ICU",
        "I have two years in a row in the ICU",
        "I have two years of uninterrupted ICU experience",
        "I have worked continuously in the ICU for two years",
        "I have two years in the ICU with no gaps",
        "For two years, without a break, I was an ICU nurse",
      ],
    ),
    (
      Scope { ..in_icu, is_after_registration: true },
      [
        "I have two years of post-licensure ICU experience",
        "I have two years of experience after registration in the ICU",
        "I have two years in the ICU since I was licensed",
        "I have two years as a registered nurse in the ICU",
        "I have two years as a licensed ICU nurse",
        "I have two years of ICU experience, post-registration",
        "I have two years in the ICU since I became a registered nurse",
        "Since becoming a registered nurse, I have gained two years in the ICU",
      ],
    ),
    (
      Scope { ..in_icu, is_paid: true, is_full_time: true },
      [
        "I have two years of paid, full-time ICU experience",
        "I have two years of full-time, salaried ICU work",
        "I have two years of paid and full-time ICU experience",
        "I have two years of full-time ICU experience, all paid",
        "I have two years of full-time ICU work with pay",
        "I have two years of solid, full-time, paid ICU experience",
        "I have two years of full-time paid adult ICU experience",
        "I am an ICU nurse with two years of paid full-time experience",
      ],
    ),
  ]
  for (scope, wordings) in cases {
    for sentence in wordings {
      expect (sentence, check(sentence).outcome?.scope) == (sentence, some(scope))
    }
  }

  expect check("I have six months of experience in the past year").outcome?.scope
    == Scope { within_last: 12 }
}

test "any other condition leaves a claim unchecked, and so does a field that isn't tracked" {
  for words in [
    "of recent ICU experience",
    "of paid experience abroad",
    "of unpaid ICU experience",
    "of paid and volunteer ICU experience",
    "of mostly paid ICU experience",
    "of non-continuous ICU experience",
    "of almost continuous ICU experience",
    "of ICU experience with gaps",
    "of ICU experience with continuous monitoring",
    "of continuous hospital experience",
    "of continuous, full-time, recent ICU experience",
    "of pre-registration ICU experience",
    "of ICU experience before registration",
    "of ICU experience after registration in the UK",
    "of ICU experience after my licensure exam",
    "as a UK registered nurse",
    "of ICU experience in the last two or three years",
    "of ICU experience in the last five years of my contract",
    "of ICU experience in the last three jobs",
    "of experience in the last five years in wound care",
    "of paid dermatology experience",
  ] {
    expect (words, check("I have two years {words}").status()) == (words, :unchecked)
  }
}

test "the note on one of those names only what isn't tested" {
  story = told("I have two years of paid experience abroad.")
  expect why_unchecked(checks_of(story)[0], story.passages[0])
    == "The page doesn't test the country (“abroad”)."
}

type Needed = Int where 1 <= it <= 90
type Window = Int where 90 <= it <= 220

data Asked {
  needed: Needed,
  is_icu: Bool,
  is_full_time: Bool,
  is_paid: Bool,
  is_continuous: Bool,
  is_after_registration: Bool,
  within_last: Window?,
}

fn Asked.sentence(self) -> Text {
  adjectives = [
    (@is_continuous, "continuous"),
    (@is_paid, "paid"),
    (@is_after_registration, "post-registration"),
    (@is_full_time, "full-time"),
    (@is_icu, "ICU"),
  ]
    .filter(it => it.0)
    .map(it => "{it.1} ")
    .join("")
  window = @within_last.map(months => " in the last {months} months") else ""
  "I have {@needed} months of {adjectives}experience{window}."
}

fn Asked.scope(self) -> Scope {
  Scope {
    wards: if @is_icu { [:intensive_care] } else { [] },
    is_full_time: @is_full_time,
    is_paid: @is_paid,
    is_continuous: @is_continuous,
    is_after_registration: @is_after_registration,
    within_last: @within_last.map(months => Int(months)),
  }
}

const remarks: List<Text> = ["", "I took three months of leave.", "I was a volunteer."]

test "a claim and a requirement that ask the same thing get the same totals" (
  asked: Asked,
  dates: (Dates, Dates),
  registered: Dates?,
  pick: u8,
) {
  text = [
    "I worked full-time in the ICU {dates.0.words()}. {one_of(remarks, pick)}",
    "I worked in the ER {dates.1.words()}.",
    "I worked in the ICU from 2019 to 2021, 40 hours a week.",
    asked.sentence(),
  ].join("\n\n")
  story = told(text, registered: registered?.run().first)
  wanted = Experience { needed: asked.needed, scope: asked.scope() }
  expect (text, checks_of(story).map(it => it.outcome?.total))
    == (text, assess(story.history, [:experience(wanted)]).map(it => some(it.total)))
}
