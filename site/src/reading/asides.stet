// Finds the phrases that aren't about the nurse's own work: those about someone or something else,
// and those about a wish or a membership.
import ../lists { positions_in }
import ./assertions { may_be_about_nursing }
import ./doings { doing_in, is_opener, is_past_tense, without_dates }
import ./family { is_kin }
import ./job_nouns
import ./pieces { Piece, has_cue, has_date, has_word, names_work, phrases_of, word_at, wording_at }
import ./pronouns { own_subjects, signs_of_first_person }
import ./tokens { tokens_of, word_set }

type Matter = work | pastime | person | thing

// In a statement that has no such paragraph, a name or "she" is taken for the nurse.
pub fn is_in_first_person(text: Str) -> Bool {
  tokens_of(text).any(token => signs_of_first_person.has(token.text))
}

// Marks each aside. One with no date is left out instead, unless it may describe the workplace.
pub fn with_asides_marked(sentence: [Piece], is_first_person: Bool) -> List<Piece> {
  phrases = phrases_of(sentence)
  matters = matters_of(phrases, is_first_person)
  if matters.all(matter => matter == :work) { return sentence }

  is_dated = positions_in(phrases).any(at => matters[at] != :work and has_date(phrases[at]))

  var marked = List<Piece>()
  for at, phrase in phrases {
    is_idle = matters[at] is :pastime | :person and may_be_about_nursing(phrase)
    if is_idle and not is_dated and not affects_nurse(phrase) { continue }
    marked.append(phrase.map(piece => Piece { ..piece, is_aside: matters[at] != :work }))
  }

  marked
}

// "She cut my hours to 20 a week" does.
fn affects_nurse(phrase: [Piece]) -> Bool {
  for at, piece in phrase {
    is_own = piece.word() == "my" and wording_at(phrase, at + 1) is "hours" | "contract" | "pay"
    if is_own or piece.word() == "me" { return true }
  }

  false
}

const side_openers = word_set("where which who when while after before")

fn is_side(phrase: [Piece]) -> Bool { has_word(phrase[..min(2, phrase.size)], side_openers) }

// A phrase with no subject has that of the main one before it, or after "and", of the one just
// before it. A date that opens the sentence has that of the main one after it.
fn matters_of(phrases: [List<Piece>], is_first_person: Bool) -> List<Matter> {
  var matters = List<Matter>(), main: Matter? = none
  for at, phrase in phrases {
    before = if phrase[0].word() == "and" { matters.last() } else { main }
    own = matter_of_subject(phrase, is_first_person) else person_named(phrases, at)
    is_work = doing_in(phrase, false) == :work
    matter: Matter = match own else before {
      some(:person) => :person
      some(:thing) => :thing
      _ if is_wish(phrase) or is_membership(phrase) => :pastime
      some(:pastime) if not is_work => :pastime
      else => :work
    }

    is_first = main is none and (is_work or matter != :work)
    if not is_side(phrase) and (own is not none or is_first) { main = matter }
    matters.push(matter)
  }

  body = phrases.find_where(it => not is_opening(it) and not is_side(it)) else 0
  for at in 0..body {
    if is_opening(phrases[at]) { matters[at] = matters[body] }
  }

  matters
}

fn is_opening(phrase: [Piece]) -> Bool {
  without_dates(phrase).all(is_opener) or phrase[0].text == "serving"
}

// These are "My sister, a nurse, …" and "…my aunt, an ICU nurse since".
fn person_named(phrases: [List<Piece>], at: Int) -> Matter? {
  phrase = phrases[at]
  is_named = if at == 0 {
    phrase.size <= 3 and phrase[0].text.cut(' ').0 == "my" and phrase.any(is_person)
  } else {
    phrases[at - 1].last()?.is_cue([:relative]) == true
      and word_at(phrase, 0) == ","
      and word_at(phrase, 1) is "a" | "an"
  }

  if is_named { :person } else { none }
}

const determiners = word_set("my our the a an this that these his her its their")
const third_person = word_set("she he they it this that")

const verbs =
  word_set("has have had been is are was were works worked serves served began ran runs")

pub fn states_subject(sentence: [Piece]) -> Bool {
  phrases_of(sentence).any(phrase => matter_of_subject(phrase, true) is not none)
}

// It's none for a phrase with no subject, as a résumé's are.
fn matter_of_subject(phrase: [Piece], is_first_person: Bool) -> Matter? {
  if matter_of_relative_clause(phrase) is some(other) { return other }
  undated = without_dates(phrase)
  words = undated[(try undated.find_where(piece => not is_opener(piece)))..]
  verb = verb_in(words)
  lead = words[..(verb else words.size)]

  // It's about the nurse in "When it opened I worked there from…".
  date = phrase.find_where(piece => piece.is_date()) else phrase.size
  if has_word(lead, own_subjects) or has_word(phrase[..date], own_subjects) { return :work }

  rest = words[(try verb)..]

  // No "I" goes with "has", so its subject is something that was named before.
  if lead.is_empty() {
    return if is_first_person and rest[0].text == "has" { :thing } else { none }
  }

  if is_nurses_job(lead, rest, is_first_person) { return :work }
  if lead.any(is_person) and not is_heading(lead, rest) { return :person }

  // The date is the subject's own in "Working in the ICU from 2018 to 2020 was hard".
  is_dated = phrase.any(it => it.is_date() and lead[0].span.from < it.span.from < rest[0].span.from)
  if is_dated or is_heading(lead, rest) { return none }

  is_named = lead.all(piece => piece.word() != "" and not determiners.has(piece.word()))
  is_human = has_cue(rest, [:role, :title]) or rest.any(it => it.text is "works" | "worked")
  if lead[0].word() is "she" | "he"
      or (is_named and is_human and not third_person.has(lead[0].word())) {
    return if is_first_person { :person } else { :work }
  }

  if has_cue(lead, [:role, :title]) { :person } else { :thing }
}

// Any past tense is a verb after "she" or "the hospital", but not in "nurse assigned to the ICU".
fn verb_in(words: [Piece]) -> Int? {
  is_whole = third_person.has(words[0].word()) or words[0].is_cue([:relative, :personal])
  for at, piece in words {
    has_subject = if at == 1 { is_whole } else { at > 1 and determiners.has(words[0].word()) }
    if verbs.has(piece.text) or (has_subject and is_past_tense(piece.text)) { return at }
  }

  none
}

const not_in_a_subject = word_set("- : | ( ) in at as previously formerly initially recently")

// These are "Makati Hospital: worked nights" and "ICU nurse worked nights".
fn is_heading(lead: [Piece], rest: [Piece]) -> Bool {
  if determiners.has(lead[0].word()) and not has_cue(lead, [:role, :title]) {
    return lead.any(piece => piece.word() is "-" | ":" | "|")
  }

  if lead[0].word() == "the" or lead.any(it => it.text.cut(' ').0 is "my" | "our") { return false }
  has_cue(lead, [:role, :title])
    or has_word(lead, not_in_a_subject)
    or (has_cue(lead, [:workplace]) and word_at(rest, 1) == "as")
}

const places = word_set("ward unit area department specialty workplace employer")

// These are "my first job was", "the hospital employed me", "the ICU was my ward" and "it lasted".
fn is_nurses_job(lead: [Piece], rest: [Piece], is_first_person: Bool) -> Bool {
  after = rest.filter(piece => piece.text is not ("has" | "had"))
  if word_at(after, 1) == "me" and after[0].is_cue([:work, :start, :move, :appointment]) {
    return true
  }

  owner = lead[0].word()
  if lead.any(is_person) or (is_first_person and owner is "his" | "her" | "their") { return false }
  is_being = wording_at(after, 0) is "is" | "was" | "been"
  if lead.any(is_job) or (is_being and owner == "my" and lead.any(it => places.has(it.text))) {
    return true
  }

  is_it = (lead.size == 1 or owner == "all") and lead.last()?.word() is some("it" | "this" | "that")
  if is_it and wording_at(after, 0) is "lasted" | "ran" | "runs" | "began" | "ended" { return true }
  if is_it and rest[0].text == "was" and wording_at(after, 1) is "" | "in" | "at" { return true }
  is_being
    and (is_it or word_at(after, 1) == "my")
    and after.any(piece => is_job(piece) or places.has(piece.text))
}

fn is_job(piece: Piece) -> Bool {
  job_nouns.that_are_subjects.has(piece.text) or piece.text == "nursing job"
}

const people = word_set("""
  friend friends colleague colleagues classmate coworker mentor preceptor supervisor manager neighbor
  neighbour roommate boyfriend girlfriend
  """)

fn is_person(piece: Piece) -> Bool {
  piece.text.words().list().any(word => people.has(word) or is_kin(word))
}

// The date is another's in "a sister who has worked" and "a hospital that has served".
fn matter_of_relative_clause(phrase: [Piece]) -> Matter? {
  date = try phrase.find_where(piece => piece.is_date())
  at = try phrase[..date].find_last_where(piece => piece.word() is "who" | "that" | "which")
  if has_word(phrase[at..date], own_subjects) { return none }
  if phrase[at].word() == "who" {
    return if at > 0 and is_person(phrase[at - 1]) { :person } else { none }
  }

  has = at + (try phrase[at..date].find_where(piece => piece.word() == "has"))
  verb = wording_at(phrase, has + 1)
  is_perfect = verb is "been" | "had" or is_past_tense(verb)
  if is_perfect and not phrase[max(0, at - 1)..has].any(is_job) { :thing } else { none }
}

const wishes = word_set("""
  want wanted wanting wish wished wishing hope hoped hoping dream dreamed dreamt dreaming longed
  aspired aspiring aimed planned intended trying interested keen eager determined
  """)
const aims = word_set("dream wish hope goal aim ambition passion")

// These are "I wanted to work in the ICU" and "it has been my goal", but not "I worked there as I
// had wanted" or "I lived my dream".
fn is_wish(phrase: [Piece]) -> Bool {
  for at, piece in phrase {
    is_found = if word_at(phrase, at - 1) == "my" {
      aims.has(piece.word())
        and not has_word(phrase, own_subjects)
        and wording_at(phrase, at + 1) != "job"
    } else {
      // It's no verb in "Good Hope Hospital" or "a determined nurse".
      is_verb = piece.word().starts_with("want")
        or word_at(phrase, at + 1) is "to" | "of" | "for" | "about" | "in" | "on" | "since"
      wishes.has(piece.word()) and is_verb and not names_work(phrase[..at])
    }

    if is_found { return true }
  }

  false
}

const bodies = word_set("association society federation guild union council league chapter club")

// A member of a team or of the staff works there.
fn is_membership(phrase: [Piece]) -> Bool {
  for at, piece in phrase {
    if piece.word() is "member" | "membership" and not names_work(phrase[..at]) {
      return not phrase.any(it => it.word() is "team" | "staff")
    }

    field = phrase.get(if word_at(phrase, at + 1) is "of" | "for" { at + 2 } else { at - 1 })
    is_professional = [field, phrase.get(at - 1)].any(
      it => it?.ward() is not none or it?.word() is some("nurses" | "nursing" | "medicine")
    )
    if bodies.has(piece.word()) and is_professional { return true }
  }

  false
}
