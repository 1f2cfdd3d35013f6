// Tests each claim in a statement against the jobs that it describes.
import ../reading/assertions { Assertion }
import ../reading/conditions { Condition }
import ../reading/tokens { Span }
import ../rules/entry { Scope }
import ../rules/history { History, Total, Verdict }
import ./story { Story }

pub type Check {
  pub readonly paragraph: Int,
  pub readonly span: Span,
  pub readonly quote: Text,
  pub readonly needed: Int,
  pub readonly conditions: List<Condition>,
  pub readonly outcome: Outcome?,
}
  // A claim with a condition that the page doesn't test gets no verdict.
  claim @conditions.is_empty() or @outcome is none
  // The total that's shown with a verdict is its evidence's, and is the one that decided it.
  claim if @outcome is some(outcome) { outcome.is_sound(@needed) }

// `evidence` is the history that the claim was tested against. If it's for each of several wards,
// `scope` is the one that decides it.
pub data Outcome {
  scope: Scope,
  is_for_each: Bool,
  is_about_one_job: Bool,
  evidence: History,
  total: Total,
  verdict: Verdict,
}

spec fn Outcome.is_sound(self, needed: Int) -> Bool {
  @total == @evidence.total(@scope)
    and (@verdict == :supported) == (needed <= @total.lowest)
    and (@verdict == :unsupported) == (@total.highest < needed)
}

// Its evidence is the whole history, or else the one job that the assertion is about.
spec fn Outcome.rests_on(self, whole: History, assertion: Assertion, first_entry: Int) -> Bool {
  match assertion.stint {
    none => @evidence == whole and not @is_about_one_job
    some(stint) => is_evidence_for(@evidence, whole, first_entry + stint) and @is_about_one_job
  }
}

pub fn checks_of(story: Story) -> List<Check> {
  var checks = List<Check>(), first_entry = 0
  for passage in story.passages {
    for assertion in passage.reading.assertions {
      checks.push(Check {
        paragraph: passage.id,
        span: assertion.span,
        quote: passage.quote(assertion.span),
        needed: assertion.needed,
        conditions: assertion.conditions,
        outcome: outcome_of(assertion, story.history, first_entry),
      })
    }

    first_entry += passage.reading.stints.size
  }

  checks
}

fn outcome_of(assertion: Assertion, take evidence: History, first_entry: Int) -> Outcome? {
  claim (result is none) == (assertion.scopes().is_empty() or not assertion.conditions.is_empty())

  // It's supported exactly when each total that it's about meets it, at the lowest.
  claim if result is some(outcome) {
    (outcome.verdict == :supported) == every scope in assertion.scopes() {
      outcome.evidence.total(scope).lowest >= assertion.needed
    }
  }

  // It's unsupported exactly when one of them falls short, even at the highest.
  claim if result is some(outcome) {
    (outcome.verdict == :unsupported) == any scope in assertion.scopes() {
      outcome.evidence.total(scope).highest < assertion.needed
    }
  }

  claim if result is some(outcome) {
    assertion.scopes().has(outcome.scope) and outcome.is_sound(assertion.needed)
  }

  claim if result is some(outcome) { outcome.rests_on(old evidence, assertion, first_entry) }

  if not assertion.conditions.is_empty() { return none }
  if assertion.stint is some(stint) { set_other_jobs_aside(edit evidence, first_entry + stint) }
  scope = try evidence.weakest(assertion.scopes(), assertion.needed)
  Outcome {
    scope,
    is_for_each: assertion.is_for_each,
    is_about_one_job: assertion.stint is not none,
    total: evidence.total(scope),
    verdict: evidence.verdict(scope, assertion.needed),
    evidence,
  }
}

// The job is as it was told, no other adds to any total, and just the same leave comes off.
spec fn is_evidence_for(evidence: History, whole: History, job: Int) -> Bool {
  evidence.today == whole.today
    and evidence.entries.size == whole.entries.size
    and every at, told in whole.entries {
      kept = evidence.entries[at]
      kept.period == told.period
        and (if at == job and told.may_be_practice() {
          kept == told
        } else {
          not kept.may_be_practice()
        })
        and evidence.is_leave_from_job(kept) == whole.is_leave_from_job(told)
    }
}

// They stay in the list, so that each entry keeps its position.
fn set_other_jobs_aside(edit history: History, job: Int) {
  claim is_evidence_for(history, old history, job)

  // It may be only the other jobs that show that some leave comes off.
  comes_off = history.entries.map(entry => history.is_leave_from_job(entry))
  for at, edit entry in history.entries {
    if comes_off[at] { entry.is_inside_job = true }
    if at != job and entry.may_be_practice() { entry.activity = :other_work }
  }
}

pub table Status | label: Str {
  supported      | "Supported"
  undecided      | "Not yet supported"
  unsupported    | "Not supported"
  unchecked      | "Not checked"
}

pub fn Check.status(self) -> Status {
  claim if not @conditions.is_empty() { result == :unchecked }
  claim (result == :unchecked) == (@outcome is none)

  // What the nurse is told agrees with the verdict, and with the figures beside it.
  claim if @outcome is some(outcome) {
    (result == :supported) == (outcome.verdict == :supported)
      and (result == :unsupported) == (outcome.verdict == :unsupported)
  }

  claim if @outcome?.total is some(total) {
    (result == :supported) == (@needed <= total.lowest)
      and (result == :undecided) == (total.lowest < @needed <= total.highest)
      and (result == :unsupported) == (total.highest < @needed)
  }

  match @outcome?.verdict {
    some(:supported) => :supported
    some(:undecided) => :undecided
    some(:unsupported) => :unsupported
    none => :unchecked
  }
}
