// Settles a job's hours, from all that its paragraph says about them.
import ./activity { may_be_nursing, stated_activity }
import ./drafts { Draft }
import ./hours { Hours }
import ./pieces { Piece, phrase_around, word_at }
import ./tokens { word_set }

// A job with both full-time and part-time hours isn't known to be either in any one month.
pub fn hours_of(draft: Draft) -> Hours? {
  remarks = ([draft.leading] + draft.trailing).filter(it => not is_second_job(it))
  given = ([draft.own] + remarks).flat_map(it => hours_in(it))

  // A figure says more than "full-time" does.
  main = try (given.first_where(hours => hours.has_figure) else given.first())
  other = (given + draft.later_hours).first_where(it => it.load != main.load) else return main
  Hours { label: "{main.label} / {other.label}", load: :unknown }
}

pub fn is_second_job(words: [Piece]) -> Bool {
  hours = words.find_where(piece => piece.meaning is :hours(_)) else return false
  words[..hours].any(piece => piece.word() == "also")
}

pub fn hours_in(words: [Piece]) -> List<Hours> {
  var found = List<Hours>()
  for at, piece in words {
    if piece.meaning is :hours(hours) and are_worked(words, at) { found.push(hours) }
  }

  found
}

const others_with_hours =
  word_set("nurses staff employees colleagues mother mom mum father parent housewife")

const reasons = word_set("to for because during")

// They aren't in "studying full-time", "ten full-time nurses" or "but not full-time". They are in
// "I went part-time to study".
fn are_worked(words: [Piece], hours: Int) -> Bool {
  (from, to) = phrase_around(words, hours)
  first = from + (words[from..hours].find_last_where(piece => piece.word() == "i") else 0)
  end = words[hours..to].find_where(piece => reasons.has(piece.word())).map(at => hours + at)
    else to
  may_be_nursing(stated_activity(words[first..end]))
    and not others_with_hours.has(word_at(words, hours + 1))
    and not words[first..hours].any(piece => piece.word() is "not" | "never")
}
