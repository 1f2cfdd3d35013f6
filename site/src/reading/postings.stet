// Tells the wards that a nurse was posted to from the others that a clause names.
import ./activity { denies_job, is_for_placement, is_patient, stated_activity }
import ./mentions { is_posting }
import ./pieces { Piece, has_cue, phrase_around, word_at, wording_at }
import ./tokens { word_set }

pub fn with_wards_marked(clause: [Piece]) -> List<Piece> {
  marked = List.filled_by(clause.size, at => {
    piece = clause[at]
    if piece.ward() is none { return piece }
    if is_outside_work(clause, at) or is_only_mentioned(clause, at) {
      return Piece { ..piece, meaning: :cue(:false_friend) }
    }

    Piece {
      ..piece,
      is_occasional: is_occasional(clause, at),
      is_passing: not is_posting(clause, at),
      is_about_patients: is_about_patients(clause, at),
    }
  })

  // Beside the nurse's own ward, another may share the job, as in "the ER, in turn with the ICU".
  has_own = marked.any(
    it => it.ward() is not none and not (it.is_occasional or it.is_passing or it.is_about_patients)
  )
  if has_own and marked.any(it => it.is_passing) {
    marked.map(piece => Piece { ..piece, is_passing: false })
  } else {
    marked
  }
}

// The ward of a student's placement, or of a sick relative, is no job's.
fn is_outside_work(clause: [Piece], ward: Int) -> Bool {
  (from, to) = phrase_around(clause, ward)

  // In "my brother, who was on dialysis", the phrase before says who that was.
  is_about_someone =
    from > 0 and word_at(clause, from + 1) is "who" | "he" | "she" | "they" | "his" | "her"
  words = clause[(if is_about_someone { phrase_around(clause, from - 1).0 } else { from })..to]
  has_relative = words.any(piece => {
    piece.is_cue([:family_care, :relative])
      or (piece.is_cue([:personal]) and piece.text.starts_with("my "))
  })

  if has_relative and stated_activity(words) == :personal { return true }
  has_cue(words, [:placement]) or is_for_placement(clause)
}

// Nor is one that was studied, applied to, stayed in as a patient or never worked in.
fn is_only_mentioned(clause: [Piece], ward: Int) -> Bool {
  (from, to) = phrase_around(clause, ward)
  words = clause[from..to]
  if word_at(clause, ward - 1) == "no" { return true }
  match stated_activity(words) {
    some(:study) => not has_cue(words, [:move])
    some(:leave) => denies_job(words) or has_cue(clause[max(from, ward - 3)..ward], [:not_working])
    some(:personal) => has_cue(clause[from..ward], [:seeking]) or is_patient(words)
    none => words.any(piece => piece.text.starts_with("certif"))
    else => false
  }
}

// These are "sometimes covered the ICU" and "in the ICU when needed", but not "in the ICU covering
// nights".
fn is_occasional(clause: [Piece], ward: Int) -> Bool {
  (from, to) = phrase_around(clause, ward)
  opens_with_it = from == 1 and clause[0].is_cue([:occasional])
  if opens_with_it or has_cue(clause[from..ward], [:occasional, :cover]) { return true }
  rest = clause[ward..to].filter(
    piece => piece.ward() is none and piece.word() is not ("and" | "the" | "unit")
  )
  next = rest.first() else return false
  next.is_cue([:floating])
    or (next.is_cue([:occasional]) and word_at(rest, 1) is "" | "from" | "between" | "too" | ")")
}

pub const patients = word_set("""
  patient patients case cases client clients adults children babies infants mothers people those
  victims admission admissions transfers referrals
  """)
pub const treatments = word_set("""
  failure disease diseases injury injuries conditions complications emergencies crises situations
  calls codes treatment treatments therapy replacement procedures surgery surgeries deliveries
  medications machines sessions monitoring
  """)
pub const caring = word_set("""
  care cared caring looked looking nursed handle handled handling treat treated treating manage
  managed managing monitor monitored monitoring respond responded responding receive received
  receiving admitted admitting provide provided providing perform performed performing administer
  administered administering gave giving assist assisted assisting
  """)

// A ward is about patients in "renal failure" or "geriatric patients", and after any word for
// patients or their care, until the clause comes back to where the nurse worked.
fn is_about_patients(clause: [Piece], ward: Int) -> Bool {
  noun = wording_at(clause, ward + 1)
  if patients.has(noun) or treatments.has(noun) { return true }
  if is_workplace(clause, ward) { return false }
  for at in reverse 0..ward {
    if patients.has(clause[at].text) or caring.has(clause[at].text) { return true }
    if clause[at].text == "with" and clause[ward..].any(piece => patients.has(piece.text)) {
      return true
    }

    if is_about_nurse(clause, at) { break }
  }

  false
}

// A verb is the nurse's own, unless it's as in "patients transferred" or "transferred from".
fn is_about_nurse(clause: [Piece], at: Int) -> Bool {
  if clause[at].word() is "i" | "then" | "later" | "eventually" { return true }
  before = wording_at(clause, at - 1)
  is_theirs = patients.has(before) or before is "who" | "were" or word_at(clause, at + 1) == "from"
  clause[at].is_cue([:work, :role, :title, :start, :move, :cover]) and not is_theirs
}

const in_a_list = word_set(", / & and the a an unit ward wards")
const origins = word_set("from to with via through by of for")

// Whether it's named as in "an ICU nurse", "in the ER and the ICU" or "handled the ER".
fn is_workplace(clause: [Piece], ward: Int) -> Bool {
  if clause.get(ward + 1)?.is_cue([:title, :role]) == true { return true }
  opener = clause[..ward].find_last_where(piece => {
    piece.ward() is none and not piece.is_cue([:false_friend]) and not in_a_list.has(piece.text)
  }) else return true

  // It's where they were in "patients who had surgery in the OR".
  if clause[phrase_around(clause, opener).0..opener].any(piece => piece.word() == "who") {
    return false
  }

  has_article = clause[opener..ward].any(piece => piece.word() == "the")
  clause[opener].word() is "in" | "at" or (has_article and not origins.has(clause[opener].word()))
}
