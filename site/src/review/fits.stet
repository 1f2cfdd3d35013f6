// Ranks the saved statements against one employer.
import ../rules/months { Month }
import ../rules/requirement { Requirement, Result }
import ../statement { Statement }
import ./outlook { month_of_meeting }
import ./story { Story }

// `worst` is met if it meets them all, and not met if any is. One that doesn't meet them all may
// have a month in which it will.
pub data Fit { key id: Int, name: Text, met: Int, worst: Result, ready_in: Month? = none }

// Statements that fit alike stay in the order that they're given.
pub fn ranked(statements: [Statement], requirements: [Requirement], today: Month) -> List<Fit> {
  best_first(statements.map(statement => line_for(statement, requirements, today)))
}

fn line_for(statement: Statement, requirements: [Requirement], today: Month) -> Fit {
  story = Story(statement.paragraphs, today, registered: statement.registered)
  results = requirements.map(asked => (asked, asked.result_in(story.history)))
  fit = fit_of(statement, results.map(it => it.1))
  if fit.worst == :met { return fit }

  // Most months are ruled out by a requirement that's not met today, so those are tried first.
  hardest_first = results.sorted_by(it => -Int(it.1)).map(it => it.0)
  Fit { ..fit, ready_in: month_of_meeting(story, hardest_first) }
}

fn best_first(fits: [Fit]) -> List<Fit> {
  claim is_permutation(result, fits)
  claim every at in 1..result.size {
    (result[at].worst != :met or result[at - 1].worst == :met)
      and (result[at - 1].worst != :not_met or result[at].worst == :not_met)
  }

  fits.sorted_by(fit => Int(fit.worst))
}

fn fit_of(statement: Statement, results: [Result]) -> Fit {
  claim result.id == statement.id and result.met == results.count(it => it == :met)
  claim (result.worst == :met) == results.all(it => it == :met)
  claim (result.worst == :not_met) == results.any(it => it == :not_met)

  Fit {
    id: statement.id,
    name: statement.title(),
    met: results.count(it => it == :met),
    worst: results.max_by(it => Int(it)) else :met,
  }
}
