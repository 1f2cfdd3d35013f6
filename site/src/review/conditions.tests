import ./checks { Check, Status, checks_of }
import ./helpers { Dates, check_of, one_of, status_of, told }

const icu = "I worked in the ICU from January 2012 to March 2016."

test "a claim with a condition that can't be tested isn't checked, and is quoted whole" {
  (jobs, words) = each(
    (icu, "two years in the ICU since 2021"),
    (icu, "four years of ward experience"),
    (icu, "three years of recent ICU experience"),
    (icu, "been an ICU nurse for the past four years"),
    ("I was a school nurse from January 2012 to March 2016.", "four years of hospital experience"),
  )
  expect status_of(jobs, words) == :unchecked
  expect check_of(jobs, words).quote == words
}

test "one with a condition that can be is quoted whole too, and is held to it" {
  (jobs, words, status) = each(
    (icu, "two years of ICU experience in the last five years", Status.unsupported),
    (icu, "four consecutive years in the ICU", Status.supported),
    (icu, "four years as a registered nurse", Status.undecided),
    (
      "I worked in the ICU from January 2012 to March 2014. I worked in the ICU from January 2018 to March 2020.",
      "four years of continuous ICU experience",
      Status.unsupported,
    ),
    (
      "I was a volunteer nurse in the ICU from January 2012 to March 2016.",
      "four years of paid ICU experience",
      Status.unsupported,
    ),
    (
      "I worked in the ICU from January 2019 to March 2023. I was licensed in June 2021.",
      "four years of post-registration experience",
      Status.undecided,
    ),
  )
  expect status_of(jobs, words) == status
  expect check_of(jobs, words).quote == words
}

test "'each' needs every ward to meet the amount" {
  jobs = "I worked in the ICU from January 2019 to March 2023.\n\nI worked in the ER from April 2023 to March 2024."
  expect status_of(jobs, "two years each in ICU and ER") == :unsupported
  expect status_of(jobs, "one year each in ICU and ER") == :supported
  expect status_of(jobs, "five years in ICU and ER") == :supported
}

type Needed = Int where 1 <= it <= 100

const adjectives: List<Text> = [
  "recent", "current", "continuous", "uninterrupted", "paid", "salaried", "continuous, paid",
  "paid and continuous", "post-licensure", "hospital", "tertiary hospital", "bedside", "overseas",
]

const circumstances: List<Text> = [
  "in the last five years", "within the past decade", "over the past 3 years", "since 2020",
  "before 2013", "without a break", "after registration", "since I was licensed",
  "in a government hospital", "at the bedside", "while abroad", "in Saudi Arabia",
]

// The options that a condition gives its claim. It's none if the claim isn't checked.
table options_for(condition: Str) -> Str? {
  "continuous" or "uninterrupted" or "without a break" => "continuous"
  "paid" or "salaried"                        => "paid"
  "continuous, paid" or "paid and continuous" => "paid, continuous"
  "post-licensure" or "after registration" or "since I was licensed" => "after registration"
  "in the last five years"                    => "within the last 5 years"
  "within the past decade"                    => "within the last 10 years"
  "over the past 3 years"                     => "within the last 3 years"
  else                                        => none
}

fn expect_held_to(condition: Str, check: Check, plain: Check, quote: Str) {
  expect check.quote == quote
  expect (quote, check.outcome?.scope.label())
    == (quote, options_for(condition).map(it => "{plain.outcome?.scope.label() else ""}, {it}"))
}

test "a condition is applied, or else stops its claim from being checked, wherever it stands" (
  dates: Dates,
  needed: Needed,
  picks: (u8, u8, u8),
) {
  job = "I worked in the ICU {dates.words()}."
  subject = one_of(["ICU experience", "nursing experience", "work in critical care"], picks.0)
  (adjective, circumstance) = (one_of(adjectives, picks.1), one_of(circumstances, picks.2))
  plain = "{needed} months of {subject}"
  expect status_of(job, plain) == if needed <= dates.length() { :supported } else { :unsupported }

  for (condition, words) in [
    (adjective, "{needed} months of {adjective} {subject}"),
    (circumstance, "{plain} {circumstance}"),
    (circumstance, "{plain}, {circumstance}"),
  ] {
    expect_held_to(condition, check_of(job, words), check_of(job, plain), words)
  }

  for sentence in ["{circumstance} I gained {plain}", "{circumstance}, I gained {plain}"] {
    [check] = checks_of(told("{job}\n\n{sentence}.")) else panic("there isn't just one claim")
    expect_held_to(circumstance, check, check_of(job, plain), sentence)
  }
}

test "'each' is supported just when both wards meet it" (a: Dates, b: Dates, needed: Needed) {
  jobs = "I worked in the ICU {a.words()}.\n\nI worked in the ER {b.words()}."
  is_met = needed <= a.length() and needed <= b.length()
  for rest in [
    "each in ICU and ER",
    "in each of the ER and the ICU",
    "of experience in ER and ICU each",
  ] {
    expect status_of(jobs, "{needed} months {rest}")
      == if is_met { :supported } else { :unsupported }
  }
}

test "words that put no condition on a claim leave it checked" {
  sentence = each(
    "I have four years of ICU experience at Philippine General Hospital",
    "I have four years in the ICU at Al Noor International Hospital in Dubai",
    "At Makati Medical Center, I gained four years of ICU experience",
    "I bring four years of ICU experience to a hospital abroad",
    "I have four years of ICU experience and want to work abroad",
    "I have four years of ICU experience, a current license and good English",
    "I spent three years in the ICU before moving abroad",
    "I am a licensed nurse with four years of ICU experience",
    "As a registered nurse, I currently have four years of ICU experience",
    "I was licensed in 2011, and I have four years of ICU experience",
    "I worked in a hospital abroad for two years, from January 2018 to December 2019",
  )
  expect checks_of(told("{icu}\n\n{sentence}.")).map(it => it.status()) == [:supported]
}

test "a condition is its own claim's, unless it opens the sentence" {
  (sentence, statuses) = each(
    (
      "I have four years in the ICU and two years of unpaid ER work",
      [Status.supported, :unchecked],
    ),
    (
      "I have four years in the ICU and two years of post-registration ICU work",
      [Status.supported, :undecided],
    ),
    (
      "I have two years of recent ER work and four years in the ICU",
      [Status.unchecked, :supported],
    ),
    (
      "In the last five years I have gained one year in the ER and two years in the ICU",
      [Status.unsupported, :unsupported],
    ),
  )
  expect checks_of(told("{icu}\n\n{sentence}.")).map(it => it.status()) == statuses
}

test "with 'each', a ward that's surely short outweighs one that may be" {
  jobs = "I worked in the ICU from 2019 to 2020. I worked in the ER throughout 2022."
  expect status_of(jobs, "one year each in ICU and ER") == :undecided
  expect status_of(jobs, "two years each in ICU and ER") == :unsupported
  expect status_of(jobs, "two months each in ICU{each("", ", ER")} and wound care") == :unchecked
}

test "what's said of one job may have a condition too" {
  kind = each("paid", "continuous", "unpaid")
  checks = checks_of(told("{icu} I had four years of {kind} work there."))
  expect checks.map(it => it.outcome?.scope.options().join(", "))
    == [options_for(kind).map(it => Text(it))]
}
