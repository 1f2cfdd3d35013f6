// Decides whether a ward that's named is the job's. It takes three steps, each with more words to
// go by than the last.
//
// 1. A ward is *ruled out* if nobody's job was there, as in "I took patients to the ICU". From then
//    on it isn't read as a ward at all.
// 2. Each of the others is given a *standing*, from its clause.
// 3. Once a job's sentences have been gathered, that standing gives the ward its *tie* to the job.
import ../rules/entry { Ward }
import ./activity { denies_job, is_for_placement, is_patient, stated_activity }
import ./drafts { Draft }
import ./mentions { is_only_mentioned, joined_partway }
import ./moves { tells_of_move }
import ./patients { is_about_patients }
import ./pieces {
  Piece, has_cue, has_date, has_word, names_work, phrase_around, phrases_of, wards_in, word_at,
  wording_at,
}
import ./stints { context_of, names_post_or_employer, refers_back }
import ./tokens { word_set }

// How a ward was named. Several of these may hold at once.
pub type Standing {
  // "I sometimes covered the ICU"
  is_occasional: Bool = false,
  // "I cared for patients on dialysis"
  pub readonly is_about_patients: Bool = false,
  // "I coordinated with the ICU"
  pub readonly is_only_mentioned: Bool = false,
}

pub fn Standing.new() -> Standing { Standing {} }

// A job was on a ward that's its `posting`. One that it `covered` adds only to that ward's highest
// total, and so does a `mention`, if the job has no posting.
type Tie = posting | covered | mention | unrelated

// A job's patients stand in for its ward only if it names none.
table tie_for(
  is_occasional: Bool,
  is_about_patients: Bool,
  is_only_mentioned: Bool,
  job_names_ward: Bool,
) -> Tie {
  true  | true  | _     | _    => :unrelated
  true  | false | _     | _    => :covered
  false | true  | _     | true => :unrelated
  false | _     | true  | _    => :mention
  false | _     | false | _    => :posting
}

fn tie_of(piece: Piece, job_names_ward: Bool) -> Tie {
  if piece.ward() is none { return :unrelated }
  named = piece.standing
  tie_for(named.is_occasional, named.is_about_patients, named.is_only_mentioned, job_names_ward)
}

// Whether it's a posting in its own right, and not just for want of another.
fn is_plain_posting(piece: Piece) -> Bool { tie_of(piece, true) == :posting }

// The same, except that a mention will do. That's enough after words for a move, as in "I later
// shifted to the ICU".
pub fn may_be_posting(piece: Piece) -> Bool { tie_of(piece, true) is :posting | :mention }

// Step 1, for a sentence: the ward of a "dialysis technician" is no nursing job's.
pub fn rule_out_wards_in_titles(edit sentence: List<Piece>) {
  for at in 1..sentence.size {
    if sentence[at - 1].ward() is not none and sentence[at].is_cue([:profession]) {
      sentence[at - 1].meaning = :ruled_out_ward
    }
  }
}

// Nor is that of "I took patients to the ICU" or "but not in the ICU".
pub fn rule_out_wards_elsewhere(edit sentence: List<Piece>) {
  for at in 0..sentence.size {
    if sentence[at].ward() is not none and is_elsewhere(sentence, at) {
      sentence[at].meaning = :ruled_out_ward
    }
  }
}

fn is_elsewhere(sentence: [Piece], ward: Int) -> Bool {
  at = ward - Int(word_at(sentence, ward - 1) == "the")
  match (wording_at(sentence, at - 2), word_at(sentence, at - 1)) {
    ("patient" | "patients" | "them", "to" | "from") => true
    ("not" | "never", "in" | "on") => true
    else => false
  }
}

// The rest of step 1, which needs to know what the clause is about, and then step 2.
pub fn with_wards_marked(clause: [Piece]) -> List<Piece> {
  var marked = List.filled_by(clause.size, at => {
    piece = clause[at]
    if piece.ward() is none { return piece }
    if is_for_student_or_relative(clause, at) or was_not_worked_in(clause, at) {
      return Piece { ..piece, meaning: :ruled_out_ward }
    }

    standing = Standing {
      is_occasional: is_occasional(clause, at),
      is_about_patients: is_about_patients(clause, at),
      is_only_mentioned: is_only_mentioned(clause, at),
    }

    Piece { ..piece, standing }
  })

  // Beside the nurse's own ward, another may share the job, as in "the ER, in turn with the ICU".
  if marked.any(is_plain_posting) {
    for edit piece in marked { piece.standing.is_only_mentioned = false }
  }

  marked
}

// The ward of a student's placement, or of a sick relative, is no job's.
fn is_for_student_or_relative(clause: [Piece], ward: Int) -> Bool {
  (from, to) = phrase_around(clause, ward)

  // In "my brother, who was on dialysis", the phrase before says who that was.
  is_about_someone =
    from > 0 and word_at(clause, from + 1) is "who" | "he" | "she" | "they" | "his" | "her"
  words = clause[(if is_about_someone { phrase_around(clause, from - 1).0 } else { from })..to]
  has_relative = words.any(piece => {
    piece.is_cue([:family_care, :relative])
      or (piece.is_cue([:personal]) and piece.text.starts_with("my "))
  })

  if has_relative and stated_activity(words) == :personal { return true }
  has_cue(words, [:placement]) or is_for_placement(clause)
}

// Nor is one that was studied, applied to, stayed in as a patient or never worked in.
fn was_not_worked_in(clause: [Piece], ward: Int) -> Bool {
  (from, to) = phrase_around(clause, ward)
  words = clause[from..to]
  if word_at(clause, ward - 1) == "no" { return true }
  match stated_activity(words) {
    some(:study) => not has_cue(words, [:move])
    some(:leave) => denies_job(words) or has_cue(clause[max(from, ward - 3)..ward], [:not_working])
    some(:personal) => has_cue(clause[from..ward], [:seeking]) or is_patient(words)
    none => words.any(piece => piece.text.starts_with("certif"))
    else => false
  }
}

// These are "sometimes covered the ICU" and "in the ICU when needed", but not "in the ICU covering
// nights".
fn is_occasional(clause: [Piece], ward: Int) -> Bool {
  (from, to) = phrase_around(clause, ward)
  opens_with_it = from == 1 and clause[0].is_cue([:occasional])
  if opens_with_it or has_cue(clause[from..ward], [:occasional, :cover]) { return true }
  rest = clause[ward..to].filter(
    piece => piece.ward() is none and piece.word() is not ("and" | "the" | "unit")
  )
  next = rest.first() else return false
  next.is_cue([:floating])
    or (next.is_cue([:occasional]) and word_at(rest, 1) is "" | "from" | "between" | "too" | ")")
}

const changes =
  word_set("later eventually then now currently including mostly mainly partly briefly year")

// Step 3. A ward that's reached by an undated move, as in "I later moved to the ICU", can't claim
// the whole job. So it shares the job with the ward before it, or else with other wards.
pub fn wards_of(draft: Draft) -> List<Ward> {
  moves = words_on_moves(draft)
  has_ward = names_ward(draft, moves)
  own = draft.own.filter(piece => tie_of(piece, has_ward) == :posting)
  told = if own.is_empty() { context_of(draft) } else { own + moves }
  postings = told.filter(piece => match tie_of(piece, has_ward) {
    :posting => true
    :mention => moves.has(piece)
    :covered | :unrelated => false
  })

  (wards, late) = (wards_in(postings), moves + late_arrivals(draft))
  if wards is [ward] and ward != :other and postings.all(piece => late.has(piece)) {
    wards + [Ward.other]
  } else {
    wards
  }
}

// Given the job's own wards, returns those that it adds to only at the highest.
pub fn covered_by(draft: Draft, wards: [Ward]) -> List<Ward> {
  wards_in((draft.own + context_of(draft)).filter(piece => {
    match tie_of(piece, not wards.is_empty()) {
      :covered => true
      :mention => wards.is_empty()
      :posting | :unrelated => false
    }
  }))
}

// As with a job, the patients' wards count for a claim only if it names no other.
pub fn claimed_wards(words: [Piece]) -> List<Ward> {
  posts = wards_in(with_wards_marked(words).filter(piece => not piece.standing.is_about_patients))
  if posts.is_empty() { wards_in(words) } else { posts }
}

// The undated phrases, after the job's start, that tell of some change in it.
fn words_on_moves(draft: Draft) -> List<Piece> {
  after = phrases_after_start(draft.own) + draft.trailing.flat_map(sentence => phrases_of(sentence))
  after
    .filter(phrase => {
      has_cue(phrase, [:move])
        or has_word(phrase, changes)
        or (tells_of_move(phrase) and draft.own.any(is_plain_posting))
    })
    .flatten()
}

// The sentences before a job's dates may be what "there" or "I started" is about.
fn late_arrivals(draft: Draft) -> List<Piece> {
  later = [phrases_after_start(draft.own).flatten()] + draft.trailing
  earlier: [Piece] = if names_post_or_employer(draft) and not refers_back(draft.own) {
    draft.leading
  } else {
    []
  }

  joined_partway(earlier, false) + later.flat_map(words => joined_partway(words, true))
}

// To outweigh the patients in the job's own clause, another sentence has to be about the job.
fn names_ward(draft: Draft, moves: [Piece]) -> Bool {
  has_patients = draft.own.any(piece => piece.standing.is_about_patients)
  remarks = ([draft.leading] + draft.trailing).filter(it => not has_patients or names_work(it))
  (draft.own + remarks.flatten()).any(piece => is_plain_posting(piece) and not moves.has(piece))
}

// The phrases that come once a clause has given both a date and a job.
fn phrases_after_start(clause: [Piece]) -> List<List<Piece>> {
  phrases = phrases_of(clause)
  dated = phrases.find_where(phrase => has_date(phrase)) else return []
  job = phrases.find_where(phrase => has_cue(phrase, [:work, :role, :title, :start, :move]))
    else return []
  phrases[max(dated, job) + 1..]
}
