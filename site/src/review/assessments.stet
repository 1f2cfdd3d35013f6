// Tests a statement against each of an employer's requirements.
import ../rules/history { History, Total }
import ../rules/months { Month }
import ../rules/requirement { Requirement, Result }
import ./outlook { month_of_meeting }
import ./story { Story }

pub data Assessment { requirement: Requirement, total: Total, result: Result }

pub fn assess(history: History, requirements: [Requirement]) -> List<Assessment> {
  // Each requirement gets its own result, in order, with the totals that decided it.
  claim result.size == requirements.size and every at, asked in requirements {
    result[at].requirement == asked
      and result[at].total == asked.total_in(history)
      and result[at].result == asked.result_in(history)
  }

  requirements.map(asked => Assessment {
    requirement: asked,
    total: asked.total_in(history),
    result: asked.result_in(history),
  })
}

// When experience that isn't met will be, if the current work goes on.
pub fn Assessment.month_ahead(self, story: Story) -> Month? {
  claim if result is some(month) { 1 <= month - story.history.today <= 24 }
  claim if @result == :met or @requirement is :no_gap_over(_) {
    result is none
  } else {
    result == month_of_meeting(story, [@requirement])
  }

  if @result == :met or @requirement is not :experience(_) { return none }
  month_of_meeting(story, [@requirement])
}
