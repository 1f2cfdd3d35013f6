// Rewords "For six years I was an ICU nurse" as "I was an ICU nurse for six years", so that one
// grammar reads both. Each piece keeps its span.
import ./conditions { is_window }
import ./pieces {
  Piece, has_amount, has_cue, has_date, has_word, names_work, phrase_around, wards_in, word_at,
  wording_at,
}
import ./pronouns { after_openings }
import ./tokens { word_set }

pub fn with_openings_last(written: [Piece]) -> List<Piece> {
  var sentence: List<Piece> = written
  for at in reverse 0..sentence.size {
    if sentence[at].length() is none { continue }
    sentence = with_opening_last(sentence, at) else continue
  }

  sentence
}

// This is none unless the amount at this position opens the sentence, or a later clause of it.
pub fn with_opening_last(sentence: [Piece], amount: Int) -> List<Piece>? {
  from = try start_of_opening(sentence, amount)
  end = past_insertion(sentence, phrase_around(sentence, amount).1)
  to = sentence[amount..end]
      .find_where(piece => after_openings.has(piece.word()))
      .map(at => amount + at)
    else end
  body = to + Int(word_at(sentence, to) == ",")

  // An amount between two commas may be about what came before it.
  is_set_off =
    to < body and body < sentence.size and (from == 0 or word_at(sentence, from - 1) != ",")
  if to == end and not is_set_off { return none }

  // One that names a ward is whole as it is, and one with a date is a job's length.
  last = end_of_body(sentence, body)
  (opening, rest) = (sentence[from..to], sentence[amount + 1..last])
  if not wards_in(opening).is_empty() or has_date(rest) or has_amount(rest) { return none }
  sentence[..from] + sentence[body..last] + opening + sentence[last..]
}

const before_an_opening_amount =
  word_set("for over during in the these my a some total period of past last previous first")

// It begins as "For six years", "Over the past six years" and "Six years I…" do.
fn start_of_opening(sentence: [Piece], amount: Int) -> Int? {
  var from = amount
  while before_an_opening_amount.has(word_at(sentence, from - 1)) { from -= 1 }
  if from > 0 and word_at(sentence, from - 1) is not ("," | ";" | "and" | "but" | "then") {
    return none
  }

  is_bare = amount == 0 and after_openings.has(word_at(sentence, 1))
  if sentence[from].word() == "for" or is_window(sentence, amount) or is_bare { from } else { none }
}

const before_an_insertion = word_set("as at in with without while")

// The opening takes in all of "For six years, as a staff nurse," if a subject follows.
fn past_insertion(sentence: [Piece], from: Int) -> Int {
  opener = wording_at(sentence, from + 1).cut(' ').0
  if word_at(sentence, from) != "," or not before_an_insertion.has(opener) { return from }
  to = phrase_around(sentence, from).1
  has_subject = has_word(sentence[from..min(to + 2, sentence.size)], after_openings)
  if has_subject and wards_in(sentence[from..to]).is_empty() { to } else { from }
}

// Of the phrases that say what the nurse did, the amount goes after the first that names a ward, or
// else a job.
fn end_of_body(sentence: [Piece], body: Int) -> Int {
  first = sentence[body..phrase_around(sentence, body).1]

  // Another claim begins in "a nurse with two years in the ER".
  if first.find_where(piece => piece.amount() is not none) is some(at)
      and word_at(first, at - 1) is "with" | "(" {
    return body + at - 1
  }

  var ends: List<Int> = [body + first.size]
  while ends.last() is some(from) and word_at(sentence, from) is "," | "and" {
    to = phrase_around(sentence, from).1
    if is_another_matter(sentence[from..to]) { break }
    ends.push(to)
  }

  ends.first_where(end => not wards_in(sentence[body..end]).is_empty())
    else ends.first_where(end => names_work(sentence[body..end]))
    else ends[0]
}

fn is_another_matter(phrase: [Piece]) -> Bool {
  has_word(phrase, after_openings)
    or has_amount(phrase)
    or has_date(phrase)
    or has_cue(phrase, [:start, :comeback, :move, :end, :plan])
}
