// How much of a sentence belongs to a claim, and so may put a condition on it.
import ./conditions { Condition, conditions_in, is_window, topic_at }
import ./job_nouns
import ./pieces { Piece, has_cue, phrase_around, word_at }
import ./tokens { word_set }

// Given the position of a claim's amount, returns where its words begin, and where the rest do.
pub fn extent_of(sentence: [Piece], amount: Int) -> (Int, Int) {
  (start_of(sentence, amount), end_of(sentence, amount))
}

// In "Recently I have had two years in the ICU and one year in the ER", the opening is shared
// with the second claim.
pub fn shared_conditions(sentence: [Piece], amount: Int) -> List<Condition> {
  subject = sentence[..amount].find_last_where(piece => piece.word() == "i") else return []
  first =
    subject + (sentence[subject..amount].find_where(it => it.amount() is not none) else return [])
  conditions_in(
    sentence[min(start_of(sentence, first), subject)..subject],
    sentence[first].span.from,
  )
}

const condition_openers = word_set("""
  in at on as over within during for from between since after before until while when with without
  both gained
  """)
const conjunctions = word_set("since after before while when")

// A claim takes in an opening such as "Since I was licensed,", but not "I am a hospital nurse
// with".
fn start_of(sentence: [Piece], amount: Int) -> Int {
  if word_at(sentence, amount - 1) == "with" { return amount }
  from = phrase_around(sentence, amount).0
  opens = condition_openers.has(sentence[0].word())
    or (from == 1 and topic_at(sentence, 0) is not none)
    or (sentence[0].word() is "of" | "out" and [3, 4].any(at => is_window(sentence, at)))
  own_words = if conjunctions.has(sentence[0].word()) and word_at(sentence, 1) == "i" {
    2
  } else {
    0
  }

  if opens and not has_subject_or_claim(sentence, own_words, from) { 0 } else { from }
}

// Whether these words have a subject or a claim of their own.
fn has_subject_or_claim(sentence: [Piece], from: Int, to: Int) -> Bool {
  for at in from..to {
    if sentence[at].word() == "i" or is_claimed(sentence, at) { return true }
  }

  false
}

pub fn is_claimed(sentence: [Piece], at: Int) -> Bool {
  sentence[at].amount() is not none and not is_window(sentence, at)
}

fn end_of(sentence: [Piece], amount: Int) -> Int {
  var to = phrase_around(sentence, amount).1
  while to < sentence.size and adds_to_claim(sentence, amount, to) {
    to = phrase_around(sentence, to).1
  }

  for at in amount + 1..to {
    if turns_away(sentence, at) { return at }
  }

  to
}

// Whether the phrase that begins at `from` says more about the claim.
fn adds_to_claim(sentence: [Piece], amount: Int, from: Int) -> Bool {
  (opener, to) = (sentence[from].word(), phrase_around(sentence, from).1)
  joint = from + Int(opener == ",")
  if conjunctions.has(word_at(sentence, joint)) or opener == "which" {
    return not has_subject_or_claim(sentence, joint + 2, to)
  }

  if opener is not ("," | "and") or has_subject_or_claim(sentence, from, to) { return false }
  if opener == "," and (to == from + 1 or condition_openers.has(word_at(sentence, from + 1))) {
    return true
  }

  // These are "of paid and continuous experience", "here and abroad" and ", post-registration".
  noun = sentence[amount..to].find_where(piece => job_nouns.after_conditions.has(piece.text))
  word = from + 1 + Int(word_at(sentence, from + 1) == "post")
  if noun is some(at) and amount + at > from { return true }
  if to == word + 1 and topic_at(sentence, word) is not none { return true }

  // In "of continuous, full-time, paid experience", the noun is yet to come.
  is_adjective = noun is none and to == from + 2 and word_at(sentence, amount + 1) == "of"
  is_adjective and to < sentence.size and adds_to_claim(sentence, amount, to)
}

// What follows is about the use of the experience, as in "to offer a hospital abroad".
fn turns_away(sentence: [Piece], at: Int) -> Bool {
  match sentence[at].word() {
    "to" => not sentence[at - 1].is_date() and word_at(sentence, at - 1) is not ("prior" | "up")
    "that" | "which" =>
      word_at(sentence, at - 1) != "of" and word_at(sentence, at + 1) is not ("was" | "were" | "i")
    "before" => has_cue(sentence[at..min(at + 3, sentence.size)], [:move, :start, :end])
    "has" | "have" => word_at(sentence, at - 1) != "i"
    "taught" | "gave" | "made" | "prepared" | "me" => true
    else => sentence[at].is_cue([:plan]) or is_claimed(sentence, at)
  }
}

// Whether a claim that ends at `to` is followed by another item, as in "the ER and wound care".
pub fn list_goes_on(sentence: [Piece], to: Int) -> Bool {
  from = to + Int(word_at(sentence, to) == "," and word_at(sentence, to + 1) == "and")
  if word_at(sentence, from) is not ("," | "and") { return false }
  end = phrase_around(sentence, from).1
  2 <= end - from <= 4 and not has_subject_or_claim(sentence, from, end)
}
