// Finds how long some dated leave lasted, among the lengths that are given with it.
import ../rules/period { Length }
import ./pieces { Piece, has_cue, nearest_first, phrase_around, word_at }
import ./tokens { word_set }

// `words` are those that may give its length, and they have its date.
pub fn time_away(words: [Piece]) -> Length? {
  for at, piece in words {
    amount = piece.amount() else continue
    if not says_when(words, at) and not is_other_leave(words, at) { return amount.length() }
  }

  none
}

const landmarks = word_set("before after prior into early pregnant pregnancy gestation")

// The lengths in "after two years" and "a month before the birth" say when it began.
fn says_when(words: [Piece], at: Int) -> Bool {
  match word_at(words, at - 1 - Int(word_at(words, at - 1) is "a" | "an" | "only" | "just")) {
    "for" | "of" | "lasted" | "lasting" => false
    "at" => true
    // But "I came back after six months" and "after six months of leave" say how long.
    "after" => not has_cue(words[..at], [:comeback, :finish])
      and not has_cue(words[at..min(at + 3, words.size)], [:leave])
    else => landmarks.has(word_at(words, at + 1 + Int(word_at(words, at + 1) == "of")))
  }
}

// A month of sick leave isn't the length of the maternity leave that's beside it.
fn is_other_leave(words: [Piece], at: Int) -> Bool {
  (from, to) = phrase_around(words, at)
  kind = kind_of_leave(words[from..to]) else return false
  kind != nearest_first(words).filter_map(phrase => kind_of_leave(phrase)).first()
}

fn kind_of_leave(phrase: [Piece]) -> Text? {
  phrase.first_where(piece => piece.is_cue([:leave]) and piece.text.ends_with(" leave"))?.text
}
