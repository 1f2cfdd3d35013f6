// Reads the "two" of "three years in the ICU and two in the ER" as two years.
import ./amounts { bare_amount_at, unit_of }
import ./assertions { may_be_about_nursing }
import ./conditions { is_window }
import ./pieces { Piece, phrase_around, wards_in, word_at, wording_at }
import ./tokens { Span, Token, word_set }

pub fn with_units_carried_on(sentence: [Piece]) -> List<Piece> {
  var at = sentence.find_where(piece => piece.amount() is not none) else return sentence
  tokens = sentence.map(piece => Token { text: piece.text, span: piece.span })
  var pieces: List<Piece> = sentence[..at]
  var unit: F64? = none, end_of_claim = 0
  while at < sentence.size {
    (from, to) = phrase_around(sentence, at)
    if sentence[at].amount() is not none and (unit is none or not is_window(sentence, at)) {
      unit = if may_be_about_nursing(sentence[from..to]) {
        unit_of(sentence[at].text)
      } else {
        none
      }

      end_of_claim = to
    } else if unit is some(months) and bare_amount_at(tokens, at, months) is some(found) {
      if carries_on(
        sentence[from..at],
        sentence[found.next..phrase_around(sentence, found.next - 1).1],
      ) {
        pieces.push(Piece {
          meaning: :amount(found.value),
          text: tokens[at..found.next].map(token => token.text).join(" "),
          span: Span { from: tokens[at].span.from, to: tokens[found.next - 1].span.to },
          is_carried_on: true,
        })

        (at, end_of_claim) = (found.next, to)
        continue
      }

      // After "and two children", a number may count those. "A 20-bed unit" counts nothing.
      if at >= end_of_claim and word_at(sentence, found.next) != "-" { unit = none }
    }

    pieces.push(sentence[at])
    at += 1
  }

  pieces
}

const joints = word_set(
  ", ; : ( - & and but then plus with including another further for only just spent have had worked"
)

// Given the words of its phrase on either side of a number, says whether it's time on a ward.
fn carries_on(before: [Piece], after: [Piece]) -> Bool {
  joint = wording_at(before, before.size - 1)
  if not joints.has(joint) { return false }
  if after.is_empty() { return joint == "for" and not wards_in(before).is_empty() }
  not wards_in(after).is_empty() and match after[0].text {
    "in" | "at" | "as" | "each" | "working" | "i" => true
    "more" | "+" | "plus" => word_at(after, 1) is "in" | "at" | "as" | "on"
    // These are "one-on-one ICU care" and "one of the ER trainers".
    "on" => word_at(after, 1) != "one"
    "of" => word_at(after, 1) is "" | "them" | "which" | "those"
      or after.any(it => it.text == "experience")
    else => after is [_] or after[0].meaning is :hours(_)
  }
}
