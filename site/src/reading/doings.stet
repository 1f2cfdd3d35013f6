// Tells the words that put the nurse at work from those that only have a date or name a ward.
import ../lists { positions_in }
import ./dates { connectors }
import ./job_nouns
import ./patients { caring }
import ./pieces { Piece, has_amount, has_cue, has_date, has_word, phrases_of, word_at }
import ./pronouns { prose_subjects }
import ./tokens { word_set }

// A phrase is `silent` if it has no verb, as "and again" and "St. Luke's" haven't.
pub type Doing = work | other | silent

// What a clause's date is the date of. If it `follows_job` in its sentence, another doing needs no
// verb, as in "and a housewife since 2022".
pub fn dated_doing(clause: [Piece], follows_job: Bool) -> Doing {
  phrases = phrases_of(clause)
  dated = phrases.find_where(phrase => has_date(phrase)) else return :silent
  doings = phrases.map(phrase => doing_in(phrase, follows_job))
  match doings[dated] {
    :work => :work
    :other => if shares_date(phrases, dated) { :work } else { :other }
    :silent if doings.has(:work) => :work
    :silent if doings.has(:other) and not has_word(phrases[dated], again) => :other
    :silent => :silent
  }
}

// Whether work in another phrase has this one's date, as in "I worked in the ICU and led meetings
// from…". It hasn't in "I am an ICU nurse and have lived here since…".
fn shares_date(phrases: [List<Piece>], dated: Int) -> Bool {
  own = phrases[dated]
  stands_alone = has_subject(own) or own.any(piece => piece.word() is "have" | "then" | "later")
  goes_on = word_at(own, 0) is "and" | "," | "while" and not stands_alone
  phrases[(if goes_on { 0 } else { dated })..].any(phrase => {
    doing_in(phrase, false) == :work and not phrase.any(it => it.text is "am" | "i'm" | "work")
  })
}

const again = word_set("again there")

pub fn has_subject(words: [Piece]) -> Bool { has_word(words, prose_subjects) }

pub const being = word_set("""
  am i'm was been being stayed remained spent continued based stationed posted placed attached sent
  connected affiliated
  """)

const openers = word_set("""
  , ; : ( ) - | • * and but then while where when which so again also later once more another both
  still now currently there here back from since between during throughout onward onwards
  always having briefly &
  """)

// Whether it may come before a phrase's subject and verb, or in place of them.
pub fn is_opener(piece: Piece) -> Bool {
  openers.has(piece.word()) or piece.is_cue([:on_and_off, :occasional])
}

const work_verbs = word_set("""
  led ran headed supervised staffed triaged scrubbed helped specialized specialised rendered did
  acted functioned nursing doing
  """)

const once_more = word_set("a second third time as well")

// If it `needs_no_verb`, a bare noun such as "a housewife" is another doing.
pub fn doing_in(phrase: [Piece], needs_no_verb: Bool) -> Doing {
  if has_word_for_work(phrase) { return :work }
  words = without_dates(phrase)
  first = words.find_where(piece => not is_filler(piece)) else return :silent
  (verb, rest) = (words[first].word(), words[first..])
  if rest.all(piece => once_more.has(piece.word()) or is_opener(piece)) { return :silent }
  has_verb = words[..first].any(
    it => prose_subjects.has(it.word()) or it.word() is "have" | "has" | "had"
  ) or is_past_tense(verb)
  is_placed = has_word(words[..first], being)
    or caring.has(verb)
    or work_verbs.has(verb)
    or (has_amount(phrase) and prepositions.has(verb))
  if not is_placed and not has_verb {
    if rest.any(is_place) { return :work }
    return if needs_no_verb and verb is not ("in" | "at" | "on" | "with" | "for") {
      :other
    } else {
      :silent
    }
  }

  // An employer's name may be one that the page doesn't know.
  if is_placed and (verb is "at" | "with" or gives_place(rest)) { :work } else { :other }
}

// These tell of none in "I have had no patients" and "I have been retired since".
fn has_word_for_work(phrase: [Piece]) -> Bool {
  has_noun =
    phrase.any(piece => job_nouns.that_show_work.has(piece.text) or piece.text == "patients")
  has_cue(phrase, [:work, :role, :title, :cover, :start, :appointment, :comeback, :move, :finish])
    or (has_noun and not phrase.any(piece => piece.word() == "no"))
    or (has_cue(phrase, [:end]) and not phrase.any(piece => piece.word() == "since"))
}

pub fn without_dates(phrase: [Piece]) -> List<Piece> {
  positions_in(phrase).filter_map(at => {
    is_lead = phrase[at].word() is "in" | "for" | "up" or connectors.has(phrase[at].word())
    is_timed = phrase[at..min(at + Int(is_lead) + 1, phrase.size)].any(
      piece => piece.meaning is :date(_) | :present | :amount(_) | :hours(_)
    )
    if is_timed { none } else { some(phrase[at]) }
  })
}

fn is_filler(piece: Piece) -> Bool {
  word = piece.word()
  is_opener(piece) or prose_subjects.has(word) or being.has(word) or word is "have" | "has" | "had"
}

pub fn is_past_tense(word: Str) -> Bool {
  word.size > 4 and word.ends_with("ed") and word is not ("united" | "sacred" | "blessed")
}

fn is_place(piece: Piece) -> Bool { piece.ward() is not none or piece.is_cue([:workplace]) }

const prepositions = word_set("in at on of with for to from near about by")

// These are "in the ICU" and "a part of the ICU", but not "near the ICU" or "a fan of critical
// care".
fn gives_place(words: [Piece]) -> Bool {
  place = words.find_where(is_place) else return false
  link = words[..place].find_last_where(piece => prepositions.has(piece.word())) else return true
  words[link].word() is "in" | "at" | "on"
    or (link == 0 and words[link].word() == "to")
    or (words[link].word() is "of" | "for" and words[link + 1].word() is "the" | "a" | "an")
}
