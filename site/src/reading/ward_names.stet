// Finds the wards that vocabulary.txt doesn't list, such as "the COVID ward".
import ./pieces { Meaning, Piece, word_at, wording_at }
import ./tokens { word_set }

// Makes one piece of each such name in a sentence. Any employer has departments, so those are wards
// only in a paragraph that `is_nursing`.
pub fn with_unknown_wards(sentence: [Piece], is_nursing: Bool) -> List<Piece> {
  var pieces = List<Piece>()
  for at, piece in sentence {
    pieces.push(piece)
    if piece.text.starts_with("department") and not is_nursing { continue }
    if step_down_start(pieces) is some(from) {
      // A "telemetry step-down unit" is still cardiac care.
      is_known = pieces[from].ward() is not none and not is_intensive(pieces[from])
      join(edit pieces, from, if is_known { copy pieces[from].meaning } else { :unknown_ward })
    } else if ends_name(sentence, at) and name_start(pieces) is some(from) {
      join(edit pieces, from, :unknown_ward)
    } else if shares_noun(sentence, at) {
      join(edit pieces, pieces.size - 1, :unknown_ward)
    }
  }

  pieces
}

fn join(edit pieces: List<Piece>, from: Int, take meaning: Meaning) {
  span = pieces[from].span.through(pieces[pieces.size - 1].span)
  text = pieces[from..].map(piece => piece.text).join(" ")
  pieces.truncate(from)
  pieces.push(Piece { meaning, text, span })
}

fn is_intensive(piece: Piece) -> Bool {
  piece.ward() is some(:intensive_care | :neonatal_icu | :pediatric_icu)
}

// If the pieces end in "step-down", "ICU step-down" or "step-down unit of the ICU", says where that
// begins.
fn step_down_start(pieces: [Piece]) -> Int? {
  last = pieces.size - 1
  if pieces[last].is_cue([:step_down]) {
    ward = last - 1 - Int(word_at(pieces, last - 1) is "unit" | "(")
    return if pieces.get(ward)?.ward() is none { last } else { ward }
  }

  if not is_intensive(pieces[last]) { return none }
  from =
    try pieces[..last].find_last_where(piece => piece.text is not ("unit" | "ward" | "of" | "the"))
  is_step_down = pieces[from].meaning == :unknown_ward and pieces[from].text.contains("down")
  if is_step_down { from } else { none }
}

const ward_nouns = word_set("ward wards unit units department departments")

const after_a_name = word_set(
  ", ; : ( ) - / & and or but then at in of on for from since until to as with where while before after between i too"
)

// A name ends in "burn unit" or "Ward 5", but not in "and led unit meetings".
fn ends_name(sentence: [Piece], at: Int) -> Bool {
  if wording_at(sentence, at - 1) == "ward" {
    return sentence[at].word().to_int() is not none
      and word_at(sentence, at - 2) is "in" | "on" | "and" | "to" | "between"
  }

  next = word_at(sentence, at + 1)
  ward_nouns.has(sentence[at].text)
    and (next == "" or after_a_name.has(next) or next.ends_with("ing"))
}

const articles = word_set("the a an")
const before_a_ward_name = word_set(", / & and in on at to between both")

// These describe a ward without naming one, or else name an office.
const not_names = word_set("""
  the a an this that these those my our its their each every any all one two same own home whole entire
  main only first new busy busiest large largest big biggest small modern adult acuity volume
  pressure patient referral specialist specialty blood service claims finance admin hr it records
  """)

fn is_name(word: Str) -> Bool {
  is_participle = word.ends_with("ing") or word.ends_with("ed")
  word != ""
    and not (is_participle
      or not_names.has(word)
      or after_a_name.has(word)
      or before_a_ward_name.has(word))
}

// Where the name begins that the last piece ends.
fn name_start(pieces: [Piece]) -> Int? {
  last = pieces.size - 1
  if wording_at(pieces, last - 1) == "ward" { return last - 1 }
  if not is_name(word_at(pieces, last - 1 - Int(word_at(pieces, last - 1) == "care"))) {
    return none
  }

  for from in reverse max(0, last - 5)..last {
    if pieces[from].word() is "" | "i" | "was" | "of" | "with" { return none }
    opener = word_at(pieces, from - 1)
    if from == 0 or before_a_ward_name.has(opener) { return from }
    if articles.has(opener) {
      return if is_own_place(pieces, from - 1) { from } else { none }
    }
  }

  none
}

// It isn't in "the ICU, a mixed unit", "the ICU of the surgery department" or "reporting to the
// quality unit".
fn is_own_place(pieces: [Piece], article: Int) -> Bool {
  match word_at(pieces, article - 1) {
    "" | "in" | "on" | "at" | "and" | "between" | "as" => true
    "to" => word_at(pieces, article - 2) is "" | "then" | "later" | "and" | "sent" | "posted"
    "with" | "by" | "under" => false
    "of" => pieces[pieces.size - 1].text != "department"
    else => pieces[article].word() == "the"
  }
}

// Finds the "burn" of "the burn and intensive care units".
fn shares_noun(sentence: [Piece], at: Int) -> Bool {
  word_at(sentence, at + 1) == "and"
    and sentence.get(at + 2)?.ward() is not none
    and wording_at(sentence, at + 3) is "wards" | "units" | "departments"
    and word_at(sentence, at - 1) is "the" | "in" | ","
    and is_name(sentence[at].word())
}
