// Tests a statement against each of an employer's requirements.
import ../rules/history { History, Total }
import ../rules/requirement { Requirement, Result }

pub data Assessment { requirement: Requirement, total: Total, result: Result }

pub fn assess(history: History, requirements: [Requirement]) -> List<Assessment> {
  // Each requirement gets its own result, in order, with the totals that decided it.
  claim result.size == requirements.size and every at, asked in requirements {
    result[at].requirement == asked
      and result[at].total == asked.total_in(history)
      and result[at].result == asked.result_in(history)
  }

  requirements.map(asked => Assessment {
    requirement: asked,
    total: asked.total_in(history),
    result: asked.result_in(history),
  })
}
