// Reads the "two" of "three years in the ICU and two in the ER" as two years.
import ./amounts { bare_amount_at, unit_of }
import ./assertions { may_be_about_nursing }
import ./conditions { is_window }
import ./pieces { Piece, phrase_around, wards_in, word_at, wording_at }
import ./tokens { Token, word_set }

pub fn with_units_carried_on(sentence: [Piece]) -> List<Piece> {
  var at = sentence.find_where(piece => piece.amount() is not none) else return sentence
  tokens = sentence.map(piece => Token { text: piece.text, span: piece.span })
  var pieces: List<Piece> = sentence[..at]
  var unit: F64? = none, end_of_claim = 0
  while at < sentence.size {
    if sentence[at].amount() is not none and (unit is none or not is_window(sentence, at)) {
      (from, to) = phrase_around(sentence, at)
      unit = if may_be_about_nursing(sentence[from..to]) {
        unit_of(sentence[at].text)
      } else {
        none
      }

      end_of_claim = to
    } else if unit is some(months) and bare_amount_at(tokens, at, months) is some(found) {
      (from, to) = (phrase_around(sentence, at).0, phrase_around(sentence, found.next - 1).1)
      if is_time_on_ward(sentence[from..at], sentence[found.next..to]) {
        pieces.push(Piece {
          meaning: :amount(found.value),
          text: tokens[at..found.next].map(token => token.text).join(" "),
          span: tokens[at].span.through(tokens[found.next - 1].span),
          is_carried_on: true,
        })

        (at, end_of_claim) = (found.next, to)
        continue
      }

      // After "and two children", a number may count those. "A 20-bed unit" counts nothing.
      if at >= end_of_claim and word_at(sentence, found.next) != "-" { unit = none }
    }

    pieces.push(sentence[at])
    at += 1
  }

  pieces
}

const before_a_bare_number = word_set("""
  , ; : ( - & and but then also plus with including by as which another further for only just spent
  have had worked
  """)

// Given the words of its phrase on either side of a number, says whether it's time on a ward.
fn is_time_on_ward(before: [Piece], after: [Piece]) -> Bool {
  joint = wording_at(before, before.size - 1)
  if after.is_empty() { return joint == "for" and not wards_in(before).is_empty() }
  before_a_bare_number.has(joint) and not wards_in(after).is_empty() and counts_nothing(after)
}

// Whether the words after a number leave it bare, as "in the ER" does and "ER nurses" doesn't.
fn counts_nothing(after: [Piece]) -> Bool {
  match (wording_at(after, 0), word_at(after, 1)) {
    // These are "one-on-one ICU care" and "one of the ER trainers".
    ("on", "one") | ("of", "the" | "my" | "our" | "its" | "their") => false
    ("in" | "at" | "as" | "on" | "each" | "working" | "i", _) => true
    ("more" | "+" | "plus" | "was" | "were" | "spent", _) => counts_nothing(after[1..])
    ("of", "" | "them" | "which" | "those") => true
    ("of", _) => after.any(piece => piece.text is "experience" | "work" | "nursing")
    else => after.size == 1 or after.first()?.meaning is some(:hours(_))
  }
}
