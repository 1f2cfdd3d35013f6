// Tells a ward that describes a job's patients from one that's named as a place of work.
import ./pieces { Piece, phrase_around, word_at, wording_at }
import ./tokens { word_set }

pub const patients = word_set("""
  patient patients case cases client clients adults children babies infants mothers people those
  victims admission admissions transfers referrals
  """)
pub const treatments = word_set("""
  failure disease diseases injury injuries conditions complications emergencies crises situations
  calls codes treatment treatments therapy replacement procedures surgery surgeries deliveries
  medications machines sessions monitoring
  """)
pub const caring = word_set("""
  care cared caring looked looking nursed handle handled handling treat treated treating manage
  managed managing monitor monitored monitoring respond responded responding receive received
  receiving admitted admitting provide provided providing perform performed performing administer
  administered administering gave giving assist assisted assisting
  """)

// A ward is about patients in "renal failure" or "geriatric patients", and after any word for
// patients or their care, until the clause comes back to where the nurse worked.
pub fn is_about_patients(clause: [Piece], ward: Int) -> Bool {
  noun = wording_at(clause, ward + 1)
  if patients.has(noun) or treatments.has(noun) { return true }
  if is_workplace(clause, ward) { return false }
  for at in reverse 0..ward {
    if patients.has(clause[at].text) or caring.has(clause[at].text) { return true }
    if clause[at].text == "with" and clause[ward..].any(piece => patients.has(piece.text)) {
      return true
    }

    if returns_to_nurse(clause, at) { break }
  }

  false
}

// A verb is the nurse's own, unless it's as in "patients transferred" or "transferred from".
fn returns_to_nurse(clause: [Piece], at: Int) -> Bool {
  if clause[at].word() is "i" | "then" | "later" | "eventually" { return true }
  before = wording_at(clause, at - 1)
  is_theirs = patients.has(before) or before is "who" | "were" or word_at(clause, at + 1) == "from"
  clause[at].is_cue([:work, :role, :title, :start, :move, :cover]) and not is_theirs
}

const in_a_list = word_set(", / & and the a an unit ward wards")
const origins = word_set("from to with via through by of for")

// Whether it's named as in "an ICU nurse", "in the ER and the ICU" or "handled the ER".
fn is_workplace(clause: [Piece], ward: Int) -> Bool {
  if clause.get(ward + 1)?.is_cue([:title, :role]) == true { return true }
  opener = clause[..ward].find_last_where(piece => {
    piece.ward() is none and not piece.is_ignored() and not in_a_list.has(piece.text)
  }) else return true

  // It's where they were in "patients who had surgery in the OR".
  if clause[phrase_around(clause, opener).0..opener].any(piece => piece.word() == "who") {
    return false
  }

  has_article = clause[opener..ward].any(piece => piece.word() == "the")
  clause[opener].word() is "in" | "at" or (has_article and not origins.has(clause[opener].word()))
}
