// Tells the title that a job was held under from the other titles that are named near it.
import ./job_nouns
import ./pieces { Piece, has_cue, has_word, phrase_around, word_at, wording_at }
import ./pronouns { first_person }
import ./tokens { word_set }

// A colleague's title is just a word, and so is the "midwife" of a nurse-midwife.
pub fn without_others_titles(sentence: [Piece]) -> List<Piece> {
  List.filled_by(sentence.size, at => {
    piece = sentence[at]
    if not piece.is_cue([:profession]) { return piece }
    if is_own_title(sentence, at) and not is_nurse_midwife(sentence, at) { return piece }
    Piece { ..piece, meaning: :word(piece.text) }
  })
}

fn is_nurse_midwife(sentence: [Piece], at: Int) -> Bool {
  before = sentence[..at].last_where(piece => not is_joint(piece))
  after = sentence[at + 1..].first_where(piece => not is_joint(piece))
  sentence[at].text == "midwife"
    and (before?.is_cue([:role, :title]) == true or after?.is_cue([:role, :title]) == true)
}

fn is_joint(piece: Piece) -> Bool { piece.text is "and" | "&" | "/" | "-" | "a" | "registered" }

const company = word_set("i with alongside under beside")

// These are "as a pharmacist", "I was a billing clerk" and a résumé's heading.
fn is_own_title(words: [Piece], at: Int) -> Bool {
  next = wording_at(words, at + 1)
  if next is "orders" | "rounds" | "notes" | "hospital" { return false }

  var from = at
  while from > 0 and describes_title(words, from - 1) { from -= 1 }
  has_article = word_at(words, from - 1) is "a" | "an" | "the" | "their" | "his" | "her"
  opener = from - 1 - Int(has_article)

  // These are a "nurse technician" and "a nurse assisting Doctor Reyes".
  if not has_article and words.get(opener)?.is_cue([:role, :title]) == true {
    return from == at and is_own_title(words, opener)
  }

  if not has_article and words[from..at].any(is_verb) { return false }
  match wording_at(words, opener) {
    "as" => word_at(words, opener - 1) is not ("such" | "well")
    "was" | "am" | "is" | "been" | "became" | "appointed" => has_nurse_as_subject(words[..opener])
    "i'm" => true
    "of" => job_nouns.that_have_titles.has(wording_at(words, opener - 1))
    "to" => wording_at(words, opener - 1) == "promoted"
    "and" | "&" | "/" if has_cue(words[max(0, opener - 1)..opener], [:role, :title, :profession]) =>
      is_own_title(words, opener - 1)
    "(" => not has_article
    "" | "," | "-" | ":" | "|" | "•" => not has_article and not has_word(words[..from], company)
    else => (job_nouns.that_have_titles.has(next) and word_at(words, from - 1) != "the")
      or (words[opener].is_date() and not has_article)
  }
}

const before_a_title = word_set("""
  a an the my our their his her i i'm as was am is been not never and or but of to for from on at
  by with alongside under beside , - : | • ( / & assist help call notify inform
  """)

fn describes_title(words: [Piece], at: Int) -> Bool {
  piece = words[at]
  if piece.word() == "in" { return word_at(words, at - 1) == "live" }
  not (before_a_title.has(piece.word())
    or piece.is_date()
    or piece.is_cue([:role, :title, :appointment]))
}

const like_verbs =
  word_set("billing accounting admitting filing nursing licensed registered certified trained")

fn is_verb(piece: Piece) -> Bool {
  (piece.text.ends_with("ed") or piece.text.ends_with("ing")) and not like_verbs.has(piece.text)
}

const between_subject_and_verb = word_set("have had was also then later now first once still there")

// Given the words before a verb, says whether its subject is the nurse or her post.
fn has_nurse_as_subject(lead: [Piece]) -> Bool {
  subject =
    lead.last_where(piece => not between_subject_and_verb.has(piece.word())) else return true
  first_person.has(subject.text)
    or subject.text is "and" | "but"
    or job_nouns.that_have_titles.has(subject.text)
    or subject.is_date()
}

pub fn has_nursing_title(words: [Piece]) -> Bool {
  for at, piece in words {
    if piece.is_cue([:role, :title]) and is_own_title(words, at) { return true }
  }

  false
}

const of_another_role = word_set("""
  also too before after then later now once formerly previously earlier originally eventually
  afterward afterwards career out
  """)

// Whether these words give their job a title outside nursing. "Before that I was a midwife" and "I
// am also a midwife" don't, and nor does "I served as secretary of the union".
pub fn gives_other_title(words: [Piece]) -> Bool {
  if not has_cue(words, [:profession]) or has_nursing_title(words) { return false }
  date = words.find_where(piece => piece.is_date()) else 0
  for at, piece in words {
    if not piece.is_cue([:profession]) or word_at(words, at + 1) is "of" | "to" { continue }
    (from, to) = phrase_around(words, at)
    is_earlier =
      word_at(words, to) == "before" and wording_at(words, to + 1) is "that" | "this" | "joining"
    if not is_earlier and not has_word(words[from..max(to, date)], of_another_role) { return true }
  }

  false
}
