// Finds the words that say that the nurse herself was paid for a job, or wasn't.
import ../rules/entry { Pay }
import ./pieces { Piece, has_cue, has_word, phrase_around, word_at, wording_at }
import ./tokens { word_set }

table pay_for(text: Str) -> Pay? {
  "volunteer" or "volunteer nurse" or "volunteered" or "volunteering" => :unpaid
  "voluntary" or "voluntarily" or "unpaid" or "unsalaried" or "bono" => :unpaid
  "paid" or "pay" or "salary" or "salaried" or "wage" or "wages" => :paid
  "payroll" or "compensation" or "compensated" or "remuneration" => :paid
  "hired" or "employed" or "employee" or "absorbed" or "regularized" => :paid
  else => none
}

const pay_denials = word_set("not never no non without")
const between_denial_and_pay = word_set("a an any as be been being get receive even on the")

// `earlier` is the sentence before, which "It was unpaid" is about.
pub fn pay_at(sentence: [Piece], at: Int, earlier: [Piece]) -> Pay? {
  said = try (pay_for(sentence[at].text) else idiom_at(sentence, at))
  (from, to) = phrase_around(sentence, at)
  (lead, rest) = (sentence[from..at], sentence[at + 1..to])
  if has_cue(lead, [:plan]) or is_someone_elses(lead, rest) or is_for_extras(rest) { return none }
  if is_for_leave(sentence, at, earlier) { return none }
  if sentence[at].text == "voluntarily" and has_cue(lead + rest, [:end, :move]) { return none }

  // "I paid a fee" is the other way about, and "hired as a volunteer" gives no pay.
  is_payer = sentence[at].text is "paid" | "pay"
    and (word_at(sentence, at - 1) is "i" | "to" or rest.any(it => it.word() is "fee" | "fees"))
  is_taken_on = is_hiring(sentence[at]) and rest.any(it => pay_for(it.text) == :unpaid)
  if is_payer or is_taken_on { return none }

  nearest = lead.last_where(piece => not between_denial_and_pay.has(piece.word()))
  if not pay_denials.has(nearest?.word() else "") { return said }
  if said == :paid and not is_hiring(sentence[at]) { :unpaid } else { none }
}

fn is_hiring(piece: Piece) -> Bool {
  piece.is_cue([:start, :work, :role]) or piece.text is "employee" | "absorbed" | "regularized"
}

// A volunteer who was "taken on as staff", "became a staff nurse" or was "later a staff nurse" was
// hired.
fn idiom_at(sentence: [Piece], at: Int) -> Pay? {
  pair = (wording_at(sentence, at - 1), sentence[at].text)
  if pair is ("for", "free") and not has_cue(sentence[..at], [:workplace]) { return :unpaid }
  if pair is ("as", "staff") { return :paid }

  is_promoted = sentence[at].text == "staff nurse"
    and sentence[max(0, at - 3)..at].any(
      it => it.is_cue([:appointment]) or it.word() is "then" | "later"
    )
  if is_promoted { :paid } else { none }
}

const leading = word_set("supervised supervising mentored trained taught led coordinated managed")
const others = word_set("nurses staff workers doctors coordinator patients hospital")

// These are "I supervised a volunteer", "with volunteer nurses" and "my sister was a volunteer".
fn is_someone_elses(lead: [Piece], rest: [Piece]) -> Bool {
  near = lead[max(0, lead.size - 3)..]
  if near.any(piece => piece.word() is "as" | "one") { return false }
  subject = near.find_last_where(piece => piece.word() == "i") else 0
  near[subject..].any(
    piece => leading.has(piece.text)
      or piece.is_cue([:relative, :personal])
      or piece.text is "patients" | "who"
  )
    or (word_at(lead, lead.size - 2), word_at(lead, lead.size - 1)) is ("with", "a")
      and rest.is_empty()
    or others.has(wording_at(rest, 0))
}

const extras = word_set("overtime extra increase raise rise cut wages well enough much time")

// Given the words that follow, finds "unpaid overtime", "not paid on time" and "an unpaid
// internship".
fn is_for_extras(rest: [Piece]) -> Bool {
  has_word(rest[..min(2, rest.size)], extras) or has_cue(rest[..min(1, rest.size)], [:study])
}

// These are "unpaid leave", "leave without pay" and "leave, which was unpaid".
fn is_for_leave(sentence: [Piece], at: Int, earlier: [Piece]) -> Bool {
  (from, to) = phrase_around(sentence, at)
  if has_cue(sentence[at..min(at + 2, to)], [:work, :role]) { return false }
  if is_before_leave(sentence[at + 1..to]) or has_cue(sentence[from..at], [:leave]) { return true }

  phrase = sentence[from..to]
  has_subject = phrase.any(piece => piece.word() == "i" or piece.text.starts_with("volunt"))
    or has_cue(phrase, [:work, :role, :title, :start])
  looks_back = word_at(sentence, 0) is "it" | "this" | "that" and has_cue(earlier, [:leave])
  not has_subject and (has_cue(sentence[..from], [:leave]) or looks_back)
}

// One word may come between, as in "unpaid annual leave".
fn is_before_leave(rest: [Piece]) -> Bool {
  word_at(rest, 0) is "break" | "vacation" | "holiday" | "holidays"
    or (word_at(rest, 0) != "with" and has_cue(rest[..min(2, rest.size)], [:leave]))
}
