// The vague dates in a statement, with the one that's most worth pinning down first.
import ../reading/tokens { Span }
import ../rules/entry { Scope }
import ../rules/months { Month, Run, full_name }
import ../rules/pinning { Edge, window_of }
import ../rules/requirement { Requirement }
import ../rules/swing { gap_swing, swing }
import ../statement { Statement }
import ./assessments { Assessment }
import ./checks { Check, Outcome }
import ./story { Story }

pub data Doubt {
  paragraph: Int,
  span: Span,
  quote: Text,
  // What the date is the start or the end of.
  subject: Text,
  edge: Edge,
  window: Run,
  // How many months it can move the undecided claims and requirements, and the total of all
  // nursing.
  claim_swing: Int,
  total_swing: Int,
  // The one of those that depends on it most.
  waiting: Waiting?,
}

// A claim is given by its quote.
pub type Waiting = assertion(Text) | requirement(Requirement)

// Its paragraph and its offset there, which tell it from the others.
pub fn Doubt.place(self) -> (Int, Int) { (@paragraph, @span.from) }

pub fn doubts_of(story: Story, checks: [Check], assessments: [Assessment] = []) -> List<Doubt> {
  var all = List<Doubt>()
  for entry in 0..story.sources.size {
    all.append(Edge.all.filter_map(edge => doubt_about(story, checks, assessments, entry, edge)))
  }

  // The date of a move is both an end and a start, and is asked for once.
  var doubts = List<Doubt>()
  for doubt in all.sorted_by(it => (-it.claim_swing, -it.total_swing)) {
    if not doubts.any(it => it.place() == doubt.place()) { doubts.push(doubt) }
  }

  doubts
}

fn doubt_about(
  story: Story,
  checks: [Check],
  assessments: [Assessment],
  entry: Int,
  edge: Edge,
) -> Doubt? {
  (own, stint) = (story.sources[entry].paragraph, story.sources[entry].stint)
  if stint.is_bounded { return none }
  (paragraph, span) = if edge == :start { (own, try stint.start) } else { try stint.end.place(own) }
  window = window_of(stint.entry.period, edge)
  if window.length() == 1 or window.first > story.history.today or stint.has_no_length() {
    return none
  }

  stakes = stakes_in(checks, entry, edge) + stakes_in_requirements(story, assessments, entry, edge)
  Doubt {
    paragraph,
    span,
    quote: (try story.passage(paragraph)).quote(span),
    subject: stint.entry.label(),
    edge,
    window,
    claim_swing: stakes.sum(it => it.1),
    total_swing: swing(story.history, Scope {}, entry, edge),
    waiting: stakes.max_by(it => it.1)?.0,
  }
}

// The undecided claims that depend on a date, each with how many months it can move their total.
fn stakes_in(checks: [Check], entry: Int, edge: Edge) -> List<(Waiting, Int)> {
  var stakes = List<(Waiting, Int)>(), career_swings = Map<Scope, Int>()
  for check in checks {
    outcome = check.outcome else continue
    if outcome.verdict != :undecided { continue }

    var months = 0
    for scope in unmet_scopes(outcome, check.needed) {
      // Claims about the same part of the whole career have the same swing, which is slow to find.
      known = if outcome.is_about_one_job { none } else { career_swings.get(scope) }
      moved = known else swing(outcome.evidence, scope, entry, edge)
      if not outcome.is_about_one_job { career_swings[scope] = moved }
      months = max(months, moved)
    }

    if months > 0 { stakes.push((:assertion(check.quote), months)) }
  }

  stakes
}

fn stakes_in_requirements(
  story: Story,
  assessments: [Assessment],
  entry: Int,
  edge: Edge,
) -> List<(Waiting, Int)> {
  assessments.filter(it => it.result == :not_yet_met).filter_map(found => {
    months = match found.requirement {
      :experience(asked) => swing(story.history, asked.scope, entry, edge)
      :no_gap_over(limit) => gap_swing(story.history, limit, entry, edge)
    }

    if months > 0 { some((Waiting.requirement(found.requirement), months)) } else { none }
  })
}

// A claim may be waiting only for a sure month on one of its wards.
fn unmet_scopes(outcome: Outcome, needed: Int) -> List<Scope> {
  wards = outcome.shares.filter(share => share.total.lowest == 0).map(share => share.scope)
  if outcome.total.lowest < needed { wards + [outcome.scope] } else { wards }
}

// Writes a month in place of the vague date. It does nothing if those words have since changed.
pub fn pin(edit statement: Statement, doubt: Doubt, month: Month) {
  at = statement.position_of(doubt.paragraph) else return
  edit text = statement.paragraphs[at].text
  if text.slice(doubt.span.from, doubt.span.to) != doubt.quote { return }
  text = "{text[..doubt.span.from]}{full_name(month)}{text[doubt.span.to..]}"
}
