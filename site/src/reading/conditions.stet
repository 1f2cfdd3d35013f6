// Finds the conditions that a claim may have, such as "recent" or "paid".
import ../lists { positions_in }
import ./options { Wording, option_at }
import ./pieces { Piece, word_at, wording_at }
import ./tokens { Span, word_set }

pub table Topic | label: Str {
  when          | "when it was"
  continuity    | "continuity"
  pay           | "pay"
  registration  | "registration"
  setting       | "the setting"
  country       | "the country"
}

// It has a `wording` if it's one that the page can test.
pub data Condition { topic: Topic, span: Span, wording: Wording? }

table topic_of(text: Str) -> Topic? {
  "recent" or "recently" or "current" or "latest" or "last" or "past" => :when
  "preceding" or "ago" or "pandemic"          => :when
  "continuous" or "continuously" or "consecutive" or "consecutively" => :continuity
  "straight" or "uninterrupted" or "unbroken" or "nonstop" or "row" => :continuity
  "interruption" or "gap" or "gaps" or "break" or "breaks" or "non stop" => :continuity
  "paid" or "unpaid" or "pay" or "salaried" or "salary" or "remunerated" => :pay
  "compensated" or "volunteer" or "voluntary" => :pay
  "registration" or "registered" or "registering" or "rn" => :registration
  "licensed" or "license" or "licence" or "licensure" or "licensing" => :registration
  "qualified" or "qualifying" or "qualification" or "board" or "boards" => :registration
  "hospital" or "hospitals" or "clinic" or "clinics" or "medical center" => :setting
  "bedside" or "inpatient" or "tertiary" or "acute care" => :setting
  "abroad" or "overseas" or "international" or "internationally" => :country
  "foreign" or "local" or "locally"           => :country
  else                                        => none
}

const countries = word_set("""
  philippines saudi ksa uae dubai abu qatar kuwait oman bahrain gulf middle singapore japan uk
  england ireland germany us usa united canada australia country
  """)

// The conditions in a claim's words, whose amount is at the offset `amount`.
pub fn conditions_in(pieces: [Piece], amount: Int) -> List<Condition> {
  has_employer = positions_in(pieces).any(at => is_named_place(pieces, at))
  var found = List<Condition>()
  for at, piece in pieces {
    topic = topic_at(pieces, at) else continue
    if has_employer and describes_place(pieces, at) { continue }

    // "I have been a registered nurse" only says what the nurse is.
    is_title =
      topic == :registration and pieces[at..min(at + 3, pieces.size)].any(it => it.is_cue([:title]))
    wording = option_at(pieces, at, topic, amount)
    if is_title and wording is none and not pieces[..at].any(it => it.span.from == amount) {
      continue
    }

    last = if is_window(pieces, at + 1) { pieces[at + 1] } else { piece }
    found.push(Condition { topic, span: piece.span.through(last.span), wording })
  }

  found
}

pub fn topic_at(pieces: [Piece], at: Int) -> Topic? {
  piece = try pieces.get(at)
  is_deadline = piece.text == "within" and wording_at(pieces, at + 2) is "years" | "months"
  if piece.is_date() or is_deadline or is_window(pieces, at + 1) { return :when }

  preposition = word_at(pieces, at - 1 - Int(word_at(pieces, at - 1) == "the"))
  if countries.has(piece.text) and preposition is "in" | "outside" | "of" { return :country }
  if piece.text == "ward" and pieces.get(at - 1)?.ward() is none and is_adjective(pieces, at) {
    return :setting
  }

  topic_of(piece.text)
    else topic_of("{piece.text} {wording_at(pieces, at + 1)}")
    else piece.text.words().list().filter_map(word => topic_of(word)).first()
}

// The amount in "the last five years" says when, and not how long.
pub fn is_window(pieces: [Piece], at: Int) -> Bool {
  is_recent = word_at(pieces, at - 1) is "last" | "past" | "previous" | "preceding" | "recent"
  is_recent and pieces.get(at)?.amount() is not none
}

fn is_kind_of_employer(text: Str) -> Bool {
  text is "hospital" | "clinic" | "medical center" | "medical centre" | "medical city"
}

// These are all about the employer in "at Al Noor Hospital, a tertiary hospital in Dubai".
fn describes_place(pieces: [Piece], at: Int) -> Bool {
  place = at + Int(is_kind_of_employer(wording_at(pieces, at + 1)))
  countries.has(pieces[at].text)
    or (is_kind_of_employer(pieces[place].text) and not is_adjective(pieces, place))
}

fn is_adjective(pieces: [Piece], at: Int) -> Bool {
  wording_at(pieces, at + 1) is "experience" | "setting" | "settings" | "based" | "nursing"
    | "nurse" | "work"
}

const before_an_employer = word_set("a an the at in of with for from ,")

// "At Makati Hospital" is one employer, but "in a tertiary hospital" is a setting.
fn is_named_place(pieces: [Piece], at: Int) -> Bool {
  if not is_kind_of_employer(pieces[at].text) or is_adjective(pieces, at) { return false }
  opener = pieces[..at].find_last_where(
    it => before_an_employer.has(it.word()) or it.amount() is not none
  ) else return at > 0
  is_counted = pieces[max(0, opener - 1)..=opener].any(it => it.amount() is not none)
    and pieces[opener].word() is "of" | ""
  has_name = opener < at - 1 or pieces[at].text == "medical city"
  has_name and not is_counted and pieces[opener].word() is not ("a" | "an")
}
