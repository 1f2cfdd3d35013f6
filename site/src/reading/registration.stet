// Reads the month of registration that's typed for a statement.
import ../rules/months { Month }
import ./dates { date_at }
import ./tokens { tokens_of }

pub table Refusal | advice: Str {
  not_a_month     | "Give a month and a year, as in “July 2018”."
  in_future       | "It can't be later than this month."
}

// It's none if the field is blank.
pub fn registration_from(typed: Str, today: Month) -> Month? {
  claim if succeeds and result is some(month) { month <= today }

  tokens = tokens_of(typed)
  if tokens.is_empty() { return none }
  found = date_at(tokens, 0) else fail Refusal.not_a_month
  :known(months) = found.value else fail Refusal.not_a_month
  if months.length() > 1 or found.next < tokens.size { fail Refusal.not_a_month }
  if months.first > today { fail Refusal.in_future }
  months.first
}
