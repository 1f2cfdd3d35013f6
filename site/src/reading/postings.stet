// Tells the wards that a nurse was posted to from the others that a clause names.
import ./activity { is_for_placement, stated_activity }
import ./pieces { Piece, has_cue, phrase_around, word_at }

pub fn with_wards_marked(clause: [Piece]) -> List<Piece> {
  List.filled_by(clause.size, at => {
    piece = clause[at]
    if piece.ward() is none { return piece }
    if is_outside_work(clause, at) { return Piece { ..piece, meaning: :cue(:false_friend) } }
    Piece { ..piece, is_occasional: is_occasional(clause, at) }
  })
}

// The ward of a student's placement, or of a sick relative, is no job's.
fn is_outside_work(clause: [Piece], ward: Int) -> Bool {
  (from, to) = phrase_around(clause, ward)

  // In "my brother, who was on dialysis", the phrase before says who that was.
  is_about_someone =
    from > 0 and word_at(clause, from + 1) is "who" | "he" | "she" | "they" | "his" | "her"
  words = clause[(if is_about_someone { phrase_around(clause, from - 1).0 } else { from })..to]
  has_relative = words.any(piece => {
    piece.is_cue([:family_care, :relative])
      or (piece.is_cue([:personal]) and piece.text.starts_with("my "))
  })

  if has_relative and stated_activity(words) == :personal { return true }
  has_cue(words, [:placement]) or is_for_placement(clause)
}

// These are "sometimes covered the ICU" and "in the ICU when needed", but not "in the ICU covering
// nights".
fn is_occasional(clause: [Piece], ward: Int) -> Bool {
  (from, to) = phrase_around(clause, ward)
  if has_cue(clause[from..ward], [:occasional, :cover]) { return true }
  rest = clause[ward..to].filter(
    piece => piece.ward() is none and piece.word() is not ("and" | "the" | "unit")
  )
  next = rest.first() else return false
  next.is_cue([:floating])
    or (next.is_cue([:occasional]) and word_at(rest, 1) is "" | "from" | "between" | "too" | ")")
}
