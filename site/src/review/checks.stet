// Tests each claim in a statement against the jobs that it describes.
import ../reading/assertions { Assertion }
import ../reading/conditions { Condition }
import ../reading/tokens { Span }
import ../rules/entry { Entry, Scope }
import ../rules/history { History, Total, Verdict, same_leave_comes_off }
import ./story { Passage, Story, first_entry_of }

pub type Check {
  pub readonly paragraph: Int,
  pub readonly span: Span,
  pub readonly quote: Text,
  pub readonly needed: Int,
  pub readonly conditions: List<Condition>,
  pub readonly outcome: Outcome?,
}
  // A claim with a condition that the page doesn't test gets no verdict.
  claim @conditions.is_empty() or @outcome is none
  // The total that's shown with a verdict is its evidence's, and is the one that decided it.
  claim if @outcome is some(outcome) { outcome.is_sound(@needed) }

// `evidence` is the history that the claim was tested against. If it's for each of several wards,
// `scope` is the one that decides it. If its wards are joined by "and", `shares` has each one's
// total.
pub data Outcome {
  scope: Scope,
  is_for_each: Bool,
  is_about_one_job: Bool,
  evidence: History,
  total: Total,
  shares: List<Share>,
  verdict: Verdict,
}

pub data Share { scope: Scope, total: Total }

spec fn Outcome.is_sound(self, needed: Int) -> Bool {
  @total == @evidence.total(@scope)
    and @shares.all(share => share.total == @evidence.total(share.scope))
    and (@verdict == :supported) == @is_met(needed)
    and (@verdict == :unsupported) == @falls_short(needed)
}

spec fn Outcome.is_met(self, needed: Int) -> Bool {
  needed <= @total.lowest and every share in @shares { share.total.lowest >= 1 }
}

spec fn Outcome.falls_short(self, needed: Int) -> Bool {
  @total.highest < needed or any share in @shares { share.total.highest < 1 }
}

// Its evidence is the whole history, or else the one job that the assertion is about.
spec fn Outcome.rests_on(self, whole: History, assertion: Assertion, first_entry: Int) -> Bool {
  match assertion.stint {
    none => @evidence == whole and not @is_about_one_job
    some(stint) => is_evidence_for(@evidence, whole, first_entry + stint) and @is_about_one_job
  }
}

// It's supported exactly when each total that it's about meets it at the lowest, and unsupported
// exactly when one of them falls short even at the highest. A ward that's joined by "and" has to
// meet one month.
spec fn Outcome.decides(self, assertion: Assertion) -> Bool {
  (scopes, needed) = (assertion.scopes(), assertion.needed)
  joined = assertion.joined_scopes()
  is_met = (every scope in scopes { @evidence.total(scope).lowest >= needed })
    and (every scope in joined { @evidence.total(scope).lowest >= 1 })
  falls_short = (any scope in scopes { @evidence.total(scope).highest < needed })
    or (any scope in joined { @evidence.total(scope).highest < 1 })
  scopes.has(@scope)
    and (@verdict == :supported) == is_met
    and (@verdict == :unsupported) == falls_short
}

spec fn Check.answers(self, assertion: Assertion, whole: History, first_entry: Int) -> Bool {
  can_be_checked = assertion.conditions.is_empty() and not assertion.scopes().is_empty()
  is_same =
    @span == assertion.span and @needed == assertion.needed and @conditions == assertion.conditions
  is_same and match @outcome {
    none => not can_be_checked
    some(outcome) => can_be_checked
      and outcome.decides(assertion)
      and outcome.rests_on(whole, assertion, first_entry)
  }
}

// An assertion, with its paragraph and the position of that paragraph's first entry in the history.
spec data Asked { paragraph: Int, first_entry: Int, assertion: Assertion }

spec fn asked_in(passages: [Passage]) -> [Asked] {
  last = passages.last() else return []
  first_entry = first_entry_of(passages, passages.size - 1)
  asked_in(passages[..passages.size - 1])
    + last.reading.assertions.map(assertion => Asked { paragraph: last.id, first_entry, assertion })
}

spec fn are_answers(checks: [Check], questions: [Asked], whole: History) -> Bool {
  checks.size == questions.size and every at, asked in questions {
    checks[at].paragraph == asked.paragraph
      and checks[at].answers(asked.assertion, whole, asked.first_entry)
  }
}

pub fn checks_of(story: Story) -> List<Check> {
  // Each assertion gets one check, in order, which is made against the statement's own history.
  claim are_answers(result, asked_in(story.passages), story.history)

  var checks = List<Check>(), first_entry = 0
  for at, passage in story.passages {
    invariant first_entry == first_entry_of(story.passages, at)
    invariant are_answers(checks, asked_in(story.passages[..at]), story.history)

    checks.append(
      passage.reading.assertions.map(it => check_of(it, passage, story.history, first_entry))
    )
    first_entry += passage.reading.stints.size
  }

  checks
}

fn check_of(assertion: Assertion, passage: Passage, whole: History, first_entry: Int) -> Check {
  claim result.paragraph == passage.id and result.answers(assertion, whole, first_entry)

  Check {
    paragraph: passage.id,
    span: assertion.span,
    quote: passage.quote(assertion.span),
    needed: assertion.needed,
    conditions: assertion.conditions,
    outcome: outcome_of(assertion, whole, first_entry),
  }
}

fn outcome_of(assertion: Assertion, take evidence: History, first_entry: Int) -> Outcome? {
  claim (result is none) == (assertion.scopes().is_empty() or not assertion.conditions.is_empty())
  claim if result is some(outcome) { outcome.decides(assertion) }
  claim if result is some(outcome) { outcome.is_sound(assertion.needed) }
  claim if result is some(outcome) { outcome.rests_on(old evidence, assertion, first_entry) }

  if not assertion.conditions.is_empty() { return none }
  if assertion.stint is some(stint) { set_other_jobs_aside(edit evidence, first_entry + stint) }
  scope = try evidence.weakest(assertion.scopes(), assertion.needed)
  shares = assertion.joined_scopes().map(ward => Share { scope: ward, total: evidence.total(ward) })
  Outcome {
    scope,
    is_for_each: assertion.is_for_each,
    is_about_one_job: assertion.stint is not none,
    total: evidence.total(scope),
    verdict: with_every_ward(evidence.verdict(scope, assertion.needed), shares),
    shares,
    evidence,
  }
}

fn with_every_ward(verdict: Verdict, shares: [Share]) -> Verdict {
  if shares.any(share => share.total.highest < 1) { return :unsupported }
  if verdict == :supported and shares.any(share => share.total.lowest < 1) {
    :undecided
  } else {
    verdict
  }
}

// The job is as it was told, no other adds to any total, just the same leave comes off, and each
// move is still one.
spec fn is_evidence_for(evidence: History, whole: History, job: Int) -> Bool {
  evidence.today == whole.today
    and evidence.registered == whole.registered
    and evidence.undated_leave == whole.undated_leave
    and evidence.entries.size == whole.entries.size
    and every at, told in whole.entries {
      kept = evidence.entries[at]
      kept.period == told.period
        and kept.is_move == told.is_move
        and kept.wards == told.wards
        and (if at == job and told.may_be_practice() {
          kept == told
        } else {
          not kept.may_be_practice()
        })
        and evidence.is_leave_from_job(kept) == whole.is_leave_from_job(told)
        and evidence.may_be_away_from_job(kept) == whole.may_be_away_from_job(told)
    }
}

// They stay in the list, so that each entry keeps its position.
fn set_other_jobs_aside(edit history: History, job: Int) {
  claim is_evidence_for(history, old history, job)

  spec whole = history
  history.entries = List.filled_by(history.entries.size, at => as_evidence(history, at, job))
  prove every at, kept in history.entries {
    history.may_be_away_from_job(kept) == whole.may_be_away_from_job(whole.entries[at])
      and history.is_leave_from_job(kept) == whole.is_leave_from_job(whole.entries[at])
  } by {
    same_leave_comes_off(history, whole, kept, whole.entries[at])
  }
}

fn as_evidence(whole: History, at: Int, job: Int) -> Entry {
  told = whole.entries[at]
  if told.may_be_practice() {
    return if at == job { told } else { Entry { ..told, activity: :other_work } }
  }

  // It may be only the other jobs that show that some leave comes off.
  Entry {
    ..told,
    is_inside_job: whole.is_leave_from_job(told),
    may_be_inside_job: whole.may_be_away_from_job(told),
  }
}

pub table Status | label: Str {
  supported      | "Supported"
  undecided      | "Not yet supported"
  unsupported    | "Not supported"
  unchecked      | "Not checked"
}

pub fn Check.status(self) -> Status {
  claim if not @conditions.is_empty() { result == :unchecked }
  claim (result == :unchecked) == (@outcome is none)

  // What the nurse is told agrees with the verdict, and with the figures beside it.
  claim if @outcome is some(outcome) {
    (result == :supported) == (outcome.verdict == :supported)
      and (result == :unsupported) == (outcome.verdict == :unsupported)
  }

  claim if @outcome is some(outcome) {
    (result == :supported) == outcome.is_met(@needed)
      and (result == :unsupported) == outcome.falls_short(@needed)
  }

  // Whatever its wards, no claim is supported unless its lowest total meets it.
  claim if result == :supported { @outcome?.total is some(total) and @needed <= total.lowest }

  match @outcome?.verdict {
    some(:supported) => :supported
    some(:undecided) => :undecided
    some(:unsupported) => :unsupported
    none => :unchecked
  }
}
