// Decides what a clause says that the nurse was doing.
import ../rules/entry { Activity }
import ./patients { patients }
import ./pieces {
  Piece, adds_leave, has_cue, has_date, has_length, is_sign_of_job, names_work, nearest_first,
  phrases_of, wards_in, word_at, wording_at,
}
import ./pronouns { first_person }
import ./titles { gives_other_title, has_nursing_title }
import ./tokens { word_set }

// The phrase that has the date decides, or else the nearest one that says anything. So "I worked
// from 2019 to 2022 while studying" is a job.
pub fn stated_activity(clause: [Piece]) -> Activity? {
  phrases =
    nearest_first(clause).filter(phrase => not (has_date(clause) and is_interruption(phrase)))
  stated = phrases.filter_map(phrase => activity_in(phrase))
  nearest = try stated.first()
  if nearest == :unnamed_work and is_for_placement(clause) { return :study }
  if nearest is :nursing | :unnamed_work and gives_other_title(clause) { return :other_work }
  if nearest != :unnamed_work { return nearest }
  kind_of_work(clause.filter(piece => not piece.is_cue([:profession])))
}

// Words that say nothing of what the nurse was doing may be about nursing too.
pub fn may_be_nursing(activity: Activity?) -> Bool {
  activity is none | some(:nursing | :unnamed_work)
}

// Finds "during my clinical rotations" or "as part of my RLE".
pub fn is_for_placement(clause: [Piece]) -> Bool {
  has_cue(clause, [:placement]) and phrases_of(clause).any(phrase => {
    opener = word_at(phrase, Int(phrase[0].word() == ","))
    opener is "during" | "for" | "as" | "in" | "while" and has_cue(phrase, [:placement])
  })
}

// "I worked nights to care for my mother" is a job, but "I left my job to care for her" isn't.
fn is_family_care(phrase: [Piece]) -> Bool {
  at = phrase.find_where(piece => piece.is_cue([:family_care])) else return false
  lead = phrase[..at]
  is_purpose = [2, 3, 4].any(
    back => word_at(phrase, at - back) == "to" and not phrase[at - back + 1].is_date()
  )
  has_left =
    has_cue(lead, [:end]) or lead.any(piece => piece.word() is "gave" | "stopped" | "paused")
  has_left or not (is_purpose and has_cue(lead, [:work, :role]))
}

// "Waiting for a visa to work" does, but "I worked there waiting for a visa" doesn't.
fn seeks_job(phrase: [Piece]) -> Bool {
  has_cue(phrase[..(phrase.find_where(is_sign_of_job) else phrase.size)], [:seeking])
    and not phrase.any(piece => piece.text == "worked")
}

const illnesses = word_set("""
  pneumonia covid dengue sepsis stroke cancer tuberculosis tb typhoid malaria influenza flu fever
  infection injury injuries fracture attack failure asthma complications eclampsia preeclampsia
  """)

// These are "in the ICU with pneumonia" and "as a patient", but not "with pneumonia patients".
pub fn is_patient(phrase: [Piece]) -> Bool {
  if phrase.find_where(piece => piece.word() == "patient") is some(noun)
      and word_at(phrase, noun - 2) == "as" {
    return wording_at(phrase, noun + 1) is "" | "in" | "at" | "from" | "for" | "with"
  }

  at = phrase.find_where(piece => piece.word() == "with") else return false
  if names_work(phrase) or phrase.any(piece => patients.has(piece.text)) { return false }

  // A place or a date comes just before it, unlike in "I dealt with sepsis".
  word_at(phrase, at - 1) is "" | "," | "unit" and phrase[at..].any(piece => {
    illnesses.has(piece.word()) or ["itis", "emia", "osis"].any(it => piece.word().ends_with(it))
  })
}

const job_denials = word_set("not never no unable away")
const between_denial_and_job = word_set("""
  a an the any as in at on to from be been yet longer able find get have practice practise
  practiced practised practicing practising
  """)

// These are "I was not a nurse" and "I could not find a job", but not "I never missed work".
pub fn denies_job(phrase: [Piece]) -> Bool {
  subject = phrase.find_where(piece => first_person.has(piece.word())) else return false
  job = subject + (phrase[subject..].find_where(is_sign_of_job) else return false)
  if phrase[job].is_cue([:special_role]) or phrase[job].text == "patients" { return false }
  word = phrase[subject..job].last_where(
    piece => not between_denial_and_job.has(piece.word()) and not piece.is_ignored()
  )
  word is some(nearest) and job_denials.has(nearest.word())
}

// "ICU, 2019–2023, including six months of leave" is still a job.
fn is_interruption(phrase: [Piece]) -> Bool {
  adds_leave(phrase, 0)
    and phrase[0].word() != "during"
    and has_length(phrase)
    and not has_date(phrase)
}

// What a line from a résumé suggests, such as "ICU, Makati Medical Center, 2019–2021".
pub fn implied_activity(clause: [Piece]) -> Activity? {
  is_job = not wards_in(clause).is_empty() or has_cue(clause, [:workplace])
  if not is_job and has_cue(clause, [:school]) { return :study }
  if is_job or has_cue(clause, [:start]) { kind_of_work(clause) } else { none }
}

// Given words about a job, says whether it was nursing.
pub fn kind_of_work(pieces: [Piece]) -> Activity {
  if has_cue(pieces, [:other_work]) { return :other_work }
  is_nursing = has_cue(pieces, [:role, :title, :workplace])
    or pieces.any(piece => piece.ward() is not none and not piece.standing.is_only_mentioned)
  if is_nursing { :nursing } else { :unnamed_work }
}

// Where a phrase has several cues, those that add no practice come first, as in "I took leave from
// my job as a staff nurse".
fn activity_in(phrase: [Piece]) -> Activity? {
  if has_cue(phrase, [:leave]) or denies_job(phrase) { return :leave }
  if has_cue(phrase, [:study]) { return :study }
  if is_family_care(phrase) or seeks_job(phrase) { return :personal }
  if has_cue(phrase, [:profession]) and not has_nursing_title(phrase) { return :other_work }
  if has_cue(phrase, [:role]) { return :nursing }
  if has_cue(phrase, [:other_work]) { return :other_work }
  if has_cue(phrase, [:work]) { return :unnamed_work }
  if has_cue(phrase, [:course]) { return :study }
  if has_cue(phrase, [:personal]) or is_patient(phrase) { return :personal }
  joins_ward = has_cue(phrase, [:start, :move]) and not wards_in(phrase).is_empty()
  if joins_ward or has_cue(phrase, [:title]) { return :nursing }
  if has_cue(phrase, [:relative]) { :personal } else { none }
}
