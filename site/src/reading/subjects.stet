// Keeps a claim together with the words that say what its years were spent on.
import ./assertions { may_be_about_nursing }
import ./job_nouns
import ./pieces { Piece, has_amount, has_cue, has_date, has_word, wards_in, word_at, wording_at }
import ./tokens { word_set }

pub fn with_subjects_joined(phrases: [List<Piece>]) -> List<List<Piece>> {
  var joined = List<List<Piece>>()
  for at, phrase in phrases {
    is_one_claim = joined.last() is some(last)
      and (says_more(last, phrases[at..]) or introduces(last, phrase))
      and may_be_about_nursing(last + phrase)
    if is_one_claim { joined[joined.size - 1].extend(phrase) } else { joined.push(phrase) }
  }

  joined
}

// This is "I am an ICU nurse, with four years of experience".
fn introduces(phrase: [Piece], next: [Piece]) -> Bool {
  is_post = phrase[phrase.size - 1].is_cue([:title, :role]) and not has_amount(phrase)
  is_post and word_at(next, 1) == "with" and has_amount(next) and not has_date(phrase + next)
}

const new_matters = word_set("i well addition top")

// Whether the first of the `later` phrases carries on the claim in this one.
fn says_more(phrase: [Piece], later: [List<Piece>]) -> Bool {
  amount = phrase.find_last_where(piece => piece.amount() is not none) else return false
  (subject, next) = (phrase[amount + 1..], later[0])
  if word_at(next, 0) is not ("," | "and") or has_word(next, new_matters) { return false }
  if has_amount(next) or has_date(next) { return false }

  // In "of solid, hands-on ICU experience", the noun is yet to come.
  if word_at(subject, 0) is "of" | "'" | "’"
      and not has_noun(subject)
      and later[..min(2, later.size)].any(it => has_noun(it)) {
    return true
  }

  word_at(next, 0) == "," and says_where_or_how(next[1..], not wards_in(subject).is_empty())
}

fn has_noun(words: [Piece]) -> Bool { words.any(piece => job_nouns.after_amounts.has(piece.text)) }

const before_a_place = word_set("working specifically entirely exclusively solely wholly primarily")

// These are "specifically in the ICU" and "working 40 hours a week".
fn says_where_or_how(words: [Piece], has_ward: Bool) -> Bool {
  first = words.first_where(piece => not before_a_place.has(piece.text)) else return false
  if first.meaning is not :hours(_) and first.word() is not ("in" | "on" | "at" | "as") {
    return false
  }

  words.any(
    piece => piece.meaning is :hours(_)
      or piece.is_cue([:role])
      or (piece.ward() is not none and not has_ward)
  )
}

// Cuts "a BSN graduate with four years of ICU experience" so that the claim isn't taken for study.
pub fn with_claim_apart(phrase: [Piece]) -> List<List<Piece>> {
  amount = phrase.find_where(piece => piece.amount() is not none) else return [phrase]
  if may_be_about_nursing(phrase) or not is_held(phrase, amount) { return [phrase] }

  rest = phrase[amount..]
  end = rest.find_where(piece => piece.word() is "with" | "plus" | "to") else rest.size
  if not has_noun(rest[..end]) { return [phrase] }
  parts: List<List<Piece>> = [phrase[..amount], rest[..end], rest[end..]]
  parts.filter(part => not part.is_empty())
}

// The nurse has this much already, unlike in "I hope to have".
fn is_held(phrase: [Piece], amount: Int) -> Bool {
  match word_at(phrase, amount - 1) {
    "with" | "my" | "bring" | "offer" => true
    "have" => not has_cue(phrase[..amount], [:plan])
    else => false
  }
}

const subject_enders = word_set("that has have taught gave made i to")
const devoting = word_set("devoted dedicated")

// The words of its phrase that say what an amount was spent on.
pub fn spent_on(phrase: [Piece], amount: Int) -> [Piece] {
  for at in amount + 1..phrase.size {
    is_ender = subject_enders.has(phrase[at].word()) and not says_where_spent(phrase, amount, at)
    if is_ender or phrase[at].meaning is :amount(_) | :date(_) { return phrase[amount + 1..at] }
  }

  phrase[amount + 1..]
}

// The "to" of "assigned to the ICU" and "devoted four years to the ICU" does, unlike that of "bring
// four years to your ICU".
fn says_where_spent(phrase: [Piece], amount: Int, at: Int) -> Bool {
  before = wording_at(phrase, at - 1)
  is_posted = before is "assigned" | "posted" | "deployed" | "attached" or devoting.has(before)
  phrase[at].word() == "to" and (is_posted or devoting.has(word_at(phrase, amount - 1)))
}
