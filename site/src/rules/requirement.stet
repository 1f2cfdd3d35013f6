// What an employer asks of a nurse, and whether a history meets it.
import json { Json }
import ./entry { Scope }
import ./gaps
import ./history { History, Total }

// No requirement names more months than this.
pub const most_months = 600

pub type Amount = Int where 1 <= it <= most_months
pub type GapLimit = Int where 0 <= it <= most_months

pub data Experience { needed: Amount, scope: Scope }
  where needed <= (scope.within_last else most_months) <= most_months

pub Experience is Json

pub type Requirement = experience(Experience) | no_gap_over(GapLimit)
pub Requirement is Json

pub table Result | label: Str {
  met            | "Met"
  not_yet_met    | "Not yet met"
  not_met        | "Not met"
}

// For a gap requirement, these are the lowest and highest length of the longest gap.
pub fn Requirement.total_in(self, history: History) -> Total {
  claim if self is :experience(asked) { result == history.total(asked.scope) }

  match self {
    :experience(asked) => history.total(asked.scope)
    :no_gap_over(_) => gaps.longest(history)
  }
}

pub fn Requirement.result_in(self, history: History) -> Result {
  spec total = @total_in(history)
  claim if self is :experience(asked) {
    (result == :met) == (total.lowest >= asked.needed)
      and (result == :not_met) == (total.highest < asked.needed)
  }

  claim if self is :no_gap_over(limit) {
    (result == :not_met) == (total.lowest > limit)
      and (result == :met)
        == (total.lowest <= limit
          and total.highest <= limit
          and history.entries.size > 0
          and every entry in history.entries { not entry.may_hide_gap })
  }

  match self {
    :experience(asked) => match history.verdict(asked.scope, asked.needed) {
      :supported => :met
      :undecided => :not_yet_met
      :unsupported => :not_met
    }
    :no_gap_over(limit) => gap_result(history, limit)
  }
}

fn gap_result(history: History, limit: Int) -> Result {
  longest = gaps.longest(history)
  if longest.lowest > limit { return :not_met }
  is_all_told = not history.entries.is_empty() and not history.entries.any(it => it.may_hide_gap)
  if longest.highest <= limit and is_all_told { :met } else { :not_yet_met }
}
