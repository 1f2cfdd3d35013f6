// The sentences that the page writes about what it has read.
import ../reading/conditions { Topic }
import ../reading/hints { Hint }
import ../reading/stints { Stint, Unread }
import ../reading/tokens { Span }
import ../rules/entry { Scope, Ward }
import ../rules/gaps { Overlap, longest_unexplained }
import ../rules/history { History, Total }
import ../rules/months { Run, full_name, in_brief, in_words, short_name }
import ../rules/requirement { Requirement }
import ./assessments { Assessment }
import ./checks { Check, Outcome }
import ./doubts { Doubt }
import ./story { Passage, Story }

pub fn range_in_brief(lowest: Int, highest: Int) -> Text {
  if lowest == highest { in_brief(lowest) } else { "{in_brief(lowest)} to {in_brief(highest)}" }
}

// An exact date is shown as the page understood it, and a vague one as it was written.
pub fn dates_of(stint: Stint, passage: Passage) -> Text {
  if stint.date_span() is none and not stint.entry.is_job() { return "during the job" }

  period = stint.entry.period
  start = date_label(period.start, stint.start, passage)
  end = match stint.end {
    :resigned(_, _, quote) if period.end.length() > 1 => some(quote)
    :ongoing => some("now")
    else => date_label(period.end, stint.end.span(), passage)
  }

  match (start, end) {
    (some(first), some(last)) => if first == last { first } else { "{first} – {last}" }
    (some(first), none) => if stint.is_during { "in {first}" } else { "from {first}" }
    (none, _) => "until {end else period.end.label()}"
  }
}

fn date_label(window: Run, span: Span?, passage: Passage) -> Text? {
  if window.length() == 1 { short_name(window.first) } else { passage.quote(try span) }
}

pub fn length_of(stint: Stint) -> Text {
  period = stint.entry.period
  range_in_brief(
    max(period.length.least, period.core().length()),
    min(period.length.most, period.reach().length()),
  )
}

pub fn advice_for(hint: Hint, passage: Passage) -> Text {
  match hint {
    :unread(reason, span) =>
      "“{shortened(passage.quote(span))}” isn't counted yet. {remedy_for(reason)}"
    :only_a_year(span) =>
      "“{passage.quote(span)}” may be as little as one month. Say which months, or how many."
    :no_role =>
      "Was this nursing? Name the role or the ward, or it counts only toward the highest total."
    :no_ward => "This counts as nursing. Name the ward to have it count toward that ward too."
    :several_wards => "This job is shared between wards, so none of them is sure of its months. Give each ward its own dates."
    :broken_service => "Which months did you work in this job? Give the dates of each spell, or the date that you left, or it counts only toward the highest totals."
    :no_dates => "If this is a job, give its dates, as in “from March 2018 to June 2020”."
    :undated_leave => "This leave has no dates, so it hasn't been taken off any job."
    :leave_off_every_total =>
      "This leave has no dates, so its length comes off every lowest total. Give its dates."
    :leave_from_last_job => "When was this leave? Give its dates or its length, or the job before it counts only toward the highest totals."
    :unmeasured_leave => "When was this leave? Give its dates or its length, or the job counts only toward the highest totals."
    :open_leave(span) => "When did the leave that began in “{passage.quote(span)}” end? Give its last month or its length, or the rest of the job counts only toward the highest totals."
    :open_move(span) => "The move in “{passage.quote(span)}” has no end, so it runs to the end of the job that it began in. If it didn't, give its last month."
    :moved_away(span, ward) => "The months after the move in “{passage.quote(span)}” come off the lowest total for {name_of(ward)}. If this was a second job, write “also”."
    :personal_time => "This personal time may have been taken from a job, so it comes off the lowest totals. If you kept working, write “while working”."
    :partly_unpaid => "Which months of this job were paid? Tell them as a job with its own dates, or it counts only toward the highest totals of paid work."
  }
}

// A ward's name, as it's written inside a sentence.
fn name_of(ward: Ward) -> Text { "{ward.label[..1].lower_ascii()}{ward.label[1..]}" }

table remedy_for(reason: Unread) -> Str {
  :no_start     => "When did it start?"
  :no_end       => "When did it end? If it hasn't, write “since” or “to the present”."
  :out_of_order => "It ends before it starts."
  :no_activity  => "Say whether you were nursing, studying, on leave or in other work."
  :no_job       => "If it was a job of yours, give it a sentence that says “I worked”."
  :no_workplace => "If it's one job, name the ward or the hospital."
  :in_future    => "It's in the future."
}

// A job's two dates may be sentences apart.
fn shortened(quote: Str) -> Text {
  if quote.size <= 48 { quote } else { "{quote.first_bytes(20)}…{quote.last_bytes(20)}" }
}

pub fn subject_of(outcome: Outcome) -> Text {
  // The note gives its other options.
  label = Scope { wards: outcome.scope.wards, is_full_time: outcome.scope.is_full_time }.label()
  if outcome.is_for_each { return "{label}, the least of its wards" }
  if outcome.is_about_one_job { "This job alone" } else { label }
}

pub fn reason_for(outcome: Outcome, needed: Int) -> Text {
  options = outcome.scope.options()
  applied = if options.is_empty() { "" } else { " Counted: {options.join(", ")}." }
  figures_for(outcome, needed)
    + missing_wards(outcome)
    + applied
    + ask_for_registration(outcome.evidence, outcome.scope)
}

fn missing_wards(outcome: Outcome) -> Text {
  (absent, unsure) =
    (wards_where(outcome, it => it.highest == 0), wards_where(outcome, it => it.lowest == 0))
  if absent != "" {
    return " Each ward needs a month, and there's none in {absent}."
  }

  if unsure != "" {
    return " Each ward needs a month, and none is sure in {unsure}."
  }

  ""
}

fn wards_where(outcome: Outcome, passes: fn(Total) -> Bool) -> Text {
  outcome.shares
    .filter(it => passes(it.total))
    .flat_map(it => it.scope.wards.map(name_of))
    .join(" or ")
}

fn figures_for(outcome: Outcome, needed: Int) -> Text {
  if outcome.total.highest == 0 { return "No job with dates counts toward this." }
  compared(outcome.total, outcome.scope, needed)
}

fn compared(total: Total, scope: Scope, needed: Int) -> Text {
  (lowest, highest) = (total.lowest, total.highest)
  need = if scope.is_continuous { "{in_brief(needed)} in a row" } else { in_brief(needed) }
  figures = "It needs {need}. The dates give {range_in_brief(lowest, highest)}"
  if highest >= needed { return "{figures}." }
  "{figures}, {if lowest < highest { "at least " } else { "" }}{in_words(needed - highest)} short."
}

pub fn title_of(requirement: Requirement) -> Text {
  match requirement {
    :experience(asked) => "{in_words(asked.needed)}: {asked.scope.label()}"
    :no_gap_over(0) => "No gaps"
    :no_gap_over(limit) => "No gap over {in_words(limit)}"
  }
}

pub fn note_on(found: Assessment, story: Story) -> Text {
  history = story.history
  note = match found.requirement {
    :experience(asked) =>
      compared(found.total, asked.scope, asked.needed) + ask_for_registration(history, asked.scope)
    :no_gap_over(limit) => note_on_gaps(found.total, limit, history)
  }

  month = found.month_ahead(story) else return note
  "{note} If the current work goes on, it will be met in {full_name(month)}."
}

fn ask_for_registration(history: History, scope: Scope) -> Text {
  if history.awaits_registration(scope) { " Give the month of registration." } else { "" }
}

fn note_on_gaps(longest: Total, limit: Int, history: History) -> Text {
  if history.entries.is_empty() { return "Nothing has dates yet." }
  figures = "The longest gap is {range_in_brief(longest.lowest, longest.highest)}."
  if longest_unexplained(history) is some(gap) and gap.length() > limit {
    return "{figures} {gap.label()} is unexplained, {in_words(gap.length() - limit)} too long."
  }

  if history.entries.any(entry => entry.may_hide_gap) {
    return "{figures} A job that was worked on and off, or left early, may hide a longer one. Give its dates."
  }

  if longest.highest == 0 { "There's no gap." } else { figures }
}

pub fn why_unchecked(check: Check, passage: Passage) -> Text {
  if check.conditions.is_empty() {
    return "The page adds up only nursing as a whole and the wards that it knows."
  }

  named = Topic.all.filter_map(topic => {
    quotes =
      check.conditions.filter(it => it.topic == topic).map(it => "“{passage.quote(it.span)}”")
    if quotes.is_empty() { none } else { some("{topic.label} ({quotes.join(", ")})") }
  })

  "The page doesn't test {named.join(" or ")}."
}

pub fn stakes_of(doubt: Doubt) -> Text {
  if doubt.waiting is some(:assertion(quote)) { return "The claim of “{quote}” depends on it." }
  if doubt.waiting is some(:requirement(asked)) {
    return "The requirement “{title_of(asked)}” depends on it."
  }

  if doubt.total_swing == 0 {
    return "It leaves the total as it is, but may hide a gap or an overlap."
  }

  "It moves the total by up to {in_words(doubt.total_swing)}."
}

pub fn describe_overlap(overlap: Overlap, history: History) -> Text {
  (job, other) = (history.entries[overlap.job], history.entries[overlap.other])
  months = overlap.months
  when = if overlap.is_sure {
    "in {months.label()} ({in_words(months.length())})"
  } else {
    "at some time in {months.label()}"
  }

  if other.activity == :leave {
    return "Leave overlaps {job.label()} {when}, which isn't counted as practice."
  }

  "{other.label()} overlaps {job.label()} {when}, which is counted once."
}
