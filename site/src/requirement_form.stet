// A requirement as it's typed into the employer's form, and why its numbers may be refused.
import ./rules/entry { Scope }
import ./rules/requirement { Amount, Experience, GapLimit, Requirement, most_months }

// `months` is the amount, or else the longest gap. A blank `within_last` leaves that option off.
pub data Row {
  key id: Int,
  is_gap: Bool = false,
  months: Text = "",
  within_last: Text = "",
  scope: Scope = Scope {},
}

pub table Refusal | advice: Str {
  amount          | "The amount has to be a whole number of months, from 1 to 600."
  within_last     | "“Within the last” has to be a whole number of months, from the amount to 600."
  gap             | "The longest gap has to be a whole number of months, from 0 to 600."
}

pub fn row_for(id: Int, saved: Requirement) -> Row {
  match saved {
    :experience(asked) => Row {
      id,
      months: "{asked.needed}",
      within_last: asked.scope.within_last.map(months => "{months}") else "",
      scope: asked.scope,
    }
    :no_gap_over(limit) => Row { id, is_gap: true, months: "{limit}" }
  }
}

pub fn Row.requirement(self) -> Requirement {
  number = @months.trim().to_int()
  if @is_gap {
    return :no_gap_over(GapLimit.of(number else fail Refusal.gap) else fail Refusal.gap)
  }

  needed = Amount.of(number else fail Refusal.amount) else fail Refusal.amount
  var scope = Scope { ..@scope, within_last: none }
  if not @within_last.is_blank() {
    months = @within_last.trim().to_int() else fail Refusal.within_last
    if not (needed <= months <= most_months) { fail Refusal.within_last }
    scope.within_last = months
  }

  :experience(Experience { needed, scope })
}

pub fn Row.refusal(self) -> Refusal? {
  _ = @requirement() catch why { return why }
  none
}
