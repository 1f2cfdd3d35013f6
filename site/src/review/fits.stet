// Ranks the saved statements against one employer.
import ../rules/months { Month }
import ../rules/requirement { Requirement, Result }
import ../statement { Statement }
import ./outlook { is_first_month, month_of_meeting, order_makes_no_difference }
import ./story { Story }

// `worst` is met if it meets them all, and not met if any is. One that doesn't meet them all may
// have a month in which it will.
pub data Fit { key id: Int, name: Text, met: Int, worst: Result, ready_in: Month? = none }

// Statements that fit alike stay in the order that they're given.
pub fn ranked(statements: [Statement], requirements: [Requirement], today: Month) -> List<Fit> {
  best_first(statements.map(statement => {
    story = Story(statement.paragraphs, today, registered: statement.registered)
    line_for(statement, story, requirements)
  }))
}

fn line_for(statement: Statement, story: Story, requirements: [Requirement]) -> Fit {
  // Its place in the list goes by today's results alone.
  claim (result.worst == :met) == requirements.all(it => it.result_in(story.history) == :met)
  claim (result.worst == :not_met)
    == requirements.any(it => it.result_in(story.history) == :not_met)
  claim if result.ready_in is some(month) {
    result.worst != :met
      and 1 <= month - story.history.today <= 24
      and is_first_month(month, story, requirements)
  }

  results = requirements.map(asked => asked.result_in(story.history))
  fit = fit_of(statement, results)
  if fit.worst == :met { return fit }
  ordered = unmet_first(requirements, results)
  ready_in = month_of_meeting(story, ordered)
  proof order_makes_no_difference(ready_in, story, ordered, requirements)
  Fit { ..fit, ready_in }
}

// Most months are ruled out by a requirement that's not met today, so it's quicker to start there.
fn unmet_first(requirements: [Requirement], results: [Result]) -> List<Requirement> {
  claim is_permutation(result, requirements)

  requirements.sorted_by(asked => -Int(results[requirements.find(asked) else panic("it's one")]))
}

fn best_first(fits: [Fit]) -> List<Fit> {
  claim is_permutation(result, fits)
  claim every at in 1..result.size {
    (result[at].worst != :met or result[at - 1].worst == :met)
      and (result[at - 1].worst != :not_met or result[at].worst == :not_met)
  }

  fits.sorted_by(fit => Int(fit.worst))
}

fn fit_of(statement: Statement, results: [Result]) -> Fit {
  claim result.id == statement.id and result.met == results.count(it => it == :met)
  claim (result.worst == :met) == results.all(it => it == :met)
  claim (result.worst == :not_met) == results.any(it => it == :not_met)

  Fit {
    id: statement.id,
    name: statement.title(),
    met: results.count(it => it == :met),
    worst: results.max_by(it => Int(it)) else :met,
  }
}
