// Tells a ward that's given as where the nurse worked, or whose patients she had, from one that's
// only mentioned, and from one that she came to partway through a job.
import ../lists { positions_in }
import ./doings { being, doing_in, has_subject, is_opener }
import ./patients { patients, treatments }
import ./pieces {
  Piece, has_cue, has_date, has_word, names_work, phrase_around, word_at, wording_at,
}
import ./tokens { month_number, word_set }

const links = word_set("""
  in at on of as between within to from with for by near beside alongside about like during outside
  above below
  """)
const list_words = word_set(", and the")

// It is in "I coordinated with the ICU", but not in "I was in the ICU" or "ICU patients".
pub fn is_only_mentioned(clause: [Piece], ward: Int) -> Bool {
  (start, to) = phrase_around(clause, ward)

  // The preposition is a phrase or two back in "with the doctors, the pharmacy and the ICU".
  is_listed = start < ward
    and clause[start..ward].all(piece => list_words.has(piece.word()))
    and word_at(clause, ward - 1) != ","
  link = link_before(clause, if is_listed { 0 } else { start }, ward)
  from = min(start, phrase_around(clause, link else ward).0)

  if describes_patients(clause, from, link, ward) { return false }
  if clause[ward].is_aside or describes_thing(clause[from..to], ward - from) { return true }
  if link is some(at) and not links_to_workplace(clause, at) { return true }

  // A résumé lists duties with any verb, as in "Delivered care in the ICU".
  is_duty = link is some(at) and clause[at].word() == "in" and word_at(clause, at + 1) == "the"
  not (is_duty and not has_subject(clause)) and doing_in(clause[from..to], false) == :other
}

// The preposition that the ward goes with. In "for Makati Hospital ICU", it has none.
fn link_before(clause: [Piece], from: Int, ward: Int) -> Int? {
  for at in reverse from..ward {
    piece = clause[at]
    if links.has(piece.word()) { return at }
    if piece.is_date() or piece.word() is ":" | "-" | "|" | "(" | "i" { break }
    if piece.is_cue([:workplace]) and not patients.has(piece.text) { break }
  }

  none
}

const dealings = word_set("""
  respond responded responding referred referring coordinate coordinated coordinating arranged
  transported escorted visited
  """)

// These are "ICU patients" and "patients on dialysis", but not "responded to emergency cases".
fn describes_patients(clause: [Piece], from: Int, link: Int?, ward: Int) -> Bool {
  lead = clause[from..ward]
  if has_word(lead, dealings) { return false }

  // One more word may come between, as in "renal failure patients" or "ICU and trauma cases".
  rest = clause[ward..].filter(it => it.ward() is none and it.word() is not ("," | "and" | "/"))
  is_adjective = word_at(clause, ward - 1) != "the" and not links.has(word_at(rest, 0))
  is_before_patients =
    patients.has(wording_at(rest, 0)) or (is_adjective and patients.has(wording_at(rest, 1)))
  if is_before_patients and not clause[ward].is_aside { return true }

  whom = from + (lead.find_last_where(piece => patients.has(piece.text)) else return false)
  at = link else return true
  at < whom or clause[at].word() is "on" | "with"
}

const things = word_set("""
  supplies equipment drills meetings protocols plans preparedness skills reports records cart kit beds
  """)
const after_a_ward = word_set("unit ward nursing medicine services area")

// These are "ICU supplies", "emergency first aid" and "in an emergency".
fn describes_thing(phrase: [Piece], ward: Int) -> Bool {
  noun = word_at(phrase, ward + 1)
  if things.has(noun) or treatments.has(noun) { return true }
  if phrase[ward].text != "emergency" or after_a_ward.has(noun) { return false }
  if phrase.get(ward + 1) is some(next) and not (links.has(noun) or is_opener(next)) {
    return noun != "" and not has_date(phrase) and not names_work(phrase)
  }

  word_at(phrase, ward - 1) is "an" | "any" | "every"
}

const posting_verbs = word_set("assigned deployed redeployed seconded rotated belonged")

fn links_to_workplace(clause: [Piece], link: Int) -> Bool {
  (lead, verb) = (clause[..link], wording_at(clause, link - 1))
  follows_job = has_cue(lead[max(0, link - 1)..], [:work, :role, :title, :start])
  match clause[link].word() {
    "in" | "at" | "on" | "of" | "as" | "between" | "within" => true
    "to" => being.has(verb)
      or lead.all(is_opener)
      or lead.any(it => posting_verbs.has(it.text) or it.is_cue([:move, :comeback, :appointment]))
    "from" => has_cue(lead, [:move, :end])
    "for" | "by" => follows_job or verb == "responsible"
    // Working "with the ICU" is a job only if those are all the words that it has.
    "with" =>
      being.has(verb) or (follows_job and has_date(clause) and not names_work(lead[..link - 1]))
    else => false
  }
}

const lately = word_set("""
  recently lately newly just ago since now today currently finally subsequently initially pandemic
  """)

// The wards that these undated words put at some time of their own, as "recently" does. If they
// `follow_dates`, so does joining a ward, or coming to it after something else.
pub fn joined_partway(words: [Piece], follow_dates: Bool) -> List<Piece> {
  positions_in(words).filter_map(at => {
    if words[at].ward() is none { return none }
    to = phrase_around(words, at).1
    is_sequel = words[..to].any(is_arrival)
      or words.first_where(piece => not is_opener(piece))?.word() == "after"
      or (word_at(words, to) == "after" and not words[at].standing.is_about_patients)
    if names_a_time(words[..to]) or (follow_dates and is_sequel) { some(words[at]) } else { none }
  })
}

fn is_arrival(piece: Piece) -> Bool {
  piece.text is "afterward" | "afterwards" | "ended"
    or (piece.is_cue([:start, :appointment]) and piece.text != "hired")
}

// These are "recently", "last month" and "in June".
fn names_a_time(words: [Piece]) -> Bool {
  for at, piece in words {
    is_time = month_number(piece.word()) is not none or piece.word() is "week" | "month" | "year"
    if is_time and word_at(words, at - 1) is "in" | "last" | "this" { return true }
    if piece.word() is "first" | "one" and word_at(words, at - 1) == "at" { return true }
  }

  has_word(words, lately)
}
