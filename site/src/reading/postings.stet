// Tells the wards that a nurse was posted to from the others that a clause names.
import ./pieces { Piece, has_cue, phrase_around, word_at }

pub fn with_wards_marked(take clause: List<Piece>) -> List<Piece> {
  for at in 0..clause.size {
    if clause[at].ward() is none { continue }
    clause[at].is_occasional = is_occasional(clause, at)
  }

  clause
}

// These are "sometimes covered the ICU" and "in the ICU when needed", but not "in the ICU covering
// nights".
fn is_occasional(clause: [Piece], ward: Int) -> Bool {
  (from, to) = phrase_around(clause, ward)
  if has_cue(clause[from..ward], [:occasional, :cover]) { return true }
  rest = clause[ward..to].filter(
    piece => piece.ward() is none and piece.word() is not ("and" | "the" | "unit")
  )
  next = rest.first() else return false
  next.is_cue([:floating])
    or (next.is_cue([:occasional]) and word_at(rest, 1) is "" | "from" | "between" | "too" | ")")
}
