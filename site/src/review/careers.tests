// Makes up a career with exact dates, tells it vaguely, and answers the page's prompts truthfully.
// The answers are compared with a count by hand, which shares no code with the rules.
import ../rules/entry { Scope }
import ../rules/gaps
import ../rules/months { Run, full_name, month_of, year_of }
import ../rules/requirement { Experience, Requirement }
import ../statement { Statement }
import ./assessments { assess }
import ./checks { checks_of }
import ./doubts { doubts_of, pin }
import ./helpers { today }
import ./story { Story }

table Kind | words: Str {
  icu      | "I worked in the ICU"
  er       | "I worked in the ER"
  unpaid   | "I volunteered in the ICU"
  study    | "I was studying"
  leave    | "I was on leave"
}

type Precision = month | part_of_year | year | around_month
type Delay = Int where 0 <= it <= 36

data Sketch {
  kind: Kind,
  delay: Delay,
  extra: Delay,
  start: Precision,
  end: Precision,
  gives_length: Bool,
}

type Career = List<Sketch> where it.size <= 4

data Spell { kind: Kind, run: Run, sentence: Text }

fn date_in_words(month: Int, precision: Precision) -> Text {
  match precision {
    :month => full_name(month)
    :part_of_year => "{["early", "mid", "late"][month % 12 / 4]} {year_of(month)}"
    :year => "{year_of(month)}"
    :around_month => "around {full_name(month)}"
  }
}

fn Sketch.spell(self) -> Spell {
  first = month_of(2016, 1) + @delay
  (start, end) = (date_in_words(first, @start), date_in_words(first + @extra, @end))
  when = if @gives_length {
    "for {@extra + 1} months from {start}"
  } else {
    "from {start} to {end}"
  }

  Spell { kind: @kind, run: Run(first, first + @extra), sentence: "{@kind.words} {when}." }
}

// Where there's leave, a long job goes round it. Leave between jobs has tests of its own.
fn spells_of(career: Career) -> List<Spell> {
  spells = career.map(sketch => sketch.spell())
  if not career.any(sketch => sketch.kind == :leave) { return spells }
  run = Run(month_of(2014, 1), month_of(2024, 12))
  spells
    + [Spell { kind: :er, run, sentence: "I worked in the ER from January 2014 to December 2024." }]
}

fn kinds_in(spells: [Spell], month: Int) -> List<Kind> {
  spells.filter(spell => spell.run.first <= month <= spell.run.last).map(spell => spell.kind)
}

const calendar: List<Int> =
  List.filled_by(today + 1 - month_of(2013, 1), at => month_of(2013, 1) + at)

fn really_worked(spells: [Spell], wards: [Kind]) -> Int {
  calendar.count(month => {
    kinds = kinds_in(spells, month)
    kinds.any(kind => wards.has(kind)) and not kinds.has(:leave)
  })
}

fn marked(runs: [Run]) -> List<Int> { calendar.filter(month => runs.any(run => run.has(month))) }

// With no date left to pin down, the page has to be exactly right.
fn expect_agreement(story: Story, spells: [Spell], needed: Int, is_exact: Bool) {
  in_icu = really_worked(spells, [:icu, :unpaid])
  for (scope, real) in [
    (Scope {}, really_worked(spells, [:icu, :er, :unpaid])),
    (Scope { wards: [:intensive_care] }, in_icu),
  ] {
    total = story.history.total(scope)
    expect total.lowest <= real <= total.highest
    if is_exact { expect total.lowest == total.highest }
  }

  status = checks_of(story).last()?.status()
  if is_exact or status != :undecided {
    expect status == if in_icu >= needed { :supported } else { :unsupported }
  }

  idle = calendar.filter(
    month => kinds_in(spells, month).is_empty() and spells.any(spell => spell.run.last < month)
  )
  (sure, possible) = (marked(gaps.unexplained(story.history)), marked(gaps.doubtful(story.history)))
  expect sure.all(month => idle.has(month))
    and idle.all(month => sure.has(month) != possible.has(month))

  twice = calendar.filter(
    month => kinds_in(spells, month).count(kind => kind is :icu | :er | :unpaid) > 1
  )
  doubled = marked(gaps.doubled(story.history))
  expect doubled.all(month => twice.has(month))
  if is_exact { expect possible == [] and doubled == twice }
}

type Lately = Int where 79 <= it <= 149

data Wish { in_icu: Bool, is_paid: Bool, is_continuous: Bool, within_last: Lately?, since: Delay? }

fn Wish.registered(self) -> Int? { @since.map(delay => month_of(2016, 1) + delay) }

fn Wish.requirement(self, needed: Int) -> Requirement {
  scope = Scope {
    wards: if @in_icu { [:intensive_care] } else { [] },
    is_paid: @is_paid,
    is_continuous: @is_continuous,
    is_after_registration: @since is not none,
    within_last: @within_last.map(months => Int(months)),
  }

  :experience(Experience { needed, scope })
}

fn Wish.counts(self, spells: [Spell], month: Int) -> Bool {
  kinds = kinds_in(spells, month)
  kinds.any(
    kind => kind == :icu or (kind == :er and not @in_icu) or (kind == :unpaid and not @is_paid)
  )
    and not kinds.has(:leave)
    and today - month < (@within_last else 600)
    and month >= (@registered() else 0)
}

fn longest_streak(passes: fn(Int) -> Bool) -> Int {
  var streak = 0, longest = 0
  for month in calendar {
    streak = if passes(month) { streak + 1 } else { 0 }
    longest = max(longest, streak)
  }

  longest
}

// The gap limit is as many months as the experience needs.
fn expect_true_results(story: Story, spells: [Spell], wish: Wish, needed: Int, is_exact: Bool) {
  months = if wish.is_continuous {
    longest_streak(month => wish.counts(spells, month))
  } else {
    calendar.count(month => wish.counts(spells, month))
  }

  gap = longest_streak(
    month => kinds_in(spells, month).is_empty() and spells.any(spell => spell.run.last < month)
  )
  found = assess(story.history, [wish.requirement(needed), :no_gap_over(needed)])
  for at, (real, is_met) in [(months, months >= needed), (gap, gap <= needed)] {
    (total, result) = (found[at].total, found[at].result)
    expect total.lowest <= real <= total.highest
    if is_exact { expect total.lowest == total.highest }
    if result != :not_yet_met or (is_exact and not spells.is_empty()) {
      expect result == if is_met { :met } else { :not_met }
    }
  }
}

test "at every answer the page agrees with the real career, and at the last it's exact" (
  career: Career,
  extra: Delay,
  pick: u8,
  wish: Wish,
) {
  set_time_limit(120s)
  (spells, needed) = (spells_of(career), 2 + extra)
  sentences = spells.map(spell => spell.sentence) + ["I have {needed} months in the ICU."]
  var statement = Statement(1, "", sentences.join("\n\n"))
  for answered in 0..=2 * spells.size {
    story = Story(statement.paragraphs, today, registered: wish.registered())
    doubts = doubts_of(story, checks_of(story))
    expect answered + doubts.size <= 2 * spells.size
    expect_agreement(story, spells, needed, doubts.is_empty())
    expect_true_results(story, spells, wish, needed, doubts.is_empty())
    if doubts.is_empty() { break }

    doubt = doubts[pick % doubts.size]
    real = spells[doubt.paragraph].run
    answer = if doubt.edge == :start { real.first } else { real.last }
    expect doubt.window.has(answer)
    pin(edit statement, doubt, answer)
  }
}
