// Finds how long a dated job, leave or study lasted, among the lengths that are given with it.
import ../lists { positions_in }
import ../rules/period { Length }
import ./amounts { is_rate }
import ./pieces {
  Piece, has_cue, has_date, has_length, nearest_first, phrase_around, word_at, wording_at,
}
import ./tokens { word_set }

// `words` are those that may give its length, and they have its date.
pub fn time_away(words: [Piece]) -> Length? {
  own = positions_in(words).filter(at => {
    words[at].length() is not none and is_about_it(words, at) and not places_its_start(words, at)
  })

  found = try (own.first_where(at => has_date(phrase_with(words, at))) else own.first())
  if recurs(words, found) { none } else { whole_length(words, found) }
}

// The same for a job, or anything else, whose date is its start.
pub fn time_in_job(words: [Piece]) -> Length? {
  date = try words.find_where(piece => piece.is_date())
  for at, piece in words {
    if piece.amount() is some(amount) and not came_before(words, at, date) {
      return amount.length()
    }
  }

  none
}

fn came_before(words: [Piece], at: Int, date: Int) -> Bool {
  // This is "I was a staff nurse for five years before moving to the ICU in 2019".
  if at < phrase_around(words, date).0 and begins_another_job(phrase_with(words, date)) {
    return true
  }

  has_begun = date < at and has_cue(words[..at], [:work, :role, :title, :start, :move])
  match word_at(words, at - 1) {
    // But "I joined in 2019 and left after two years" says how long.
    "after" | "following" => not (has_begun and has_cue(words[date..], [:end, :move, :finish]))
    "," | "(" => word_at(words, at + 1) == "after"
    else => looks_back(words[phrase_around(words, at).0..at])
  }
}

// These are "having worked" and "after spending".
fn looks_back(lead: [Piece]) -> Bool {
  opener = Int(word_at(lead, 0) == ",")
  word_at(lead, opener) == "having"
    or (word_at(lead, opener) == "after" and wording_at(lead, opener + 1).ends_with("ing"))
}

fn begins_another_job(phrase: [Piece]) -> Bool {
  has_cue(phrase, [:start, :move, :comeback, :appointment])
    and not phrase.any(piece => piece.text is "starting" | "having" | "which" | "where")
}

fn phrase_with(words: [Piece], at: Int) -> [Piece] {
  (from, to) = phrase_around(words, at)
  words[from..to]
}

const fillers = word_set("""
  , ; : - ( ) and but which that this it i was lasted lasting took stayed remained spent for after a
  an the of total only just ran home away off out gone
  """)

// The phrase has the date, or names the same leave or study, or says nothing else. So neither
// "five days in hospital" nor "a month of sick leave" is the length of some maternity leave.
fn is_about_it(words: [Piece], at: Int) -> Bool {
  phrase = phrase_with(words, at)
  if kind_of_leave(phrase) is some(kind) {
    return kind == nearest_first(words).filter_map(it => kind_of_leave(it)).first()
  }

  if has_date(phrase) or has_cue(phrase, [:leave, :study, :course, :school]) { return true }
  lead = words[phrase_around(words, at).0..at]
  lead.all(piece => fillers.has(piece.word()) or ends_it(piece))
    and (word_at(words, at + 1) is not ("in" | "at" | "of" | "on")
      or word_at(words, at + 2) is "all" | "total")
}

fn kind_of_leave(phrase: [Piece]) -> Text? {
  phrase.first_where(piece => piece.is_cue([:leave]) and piece.text.ends_with(" leave"))?.text
}

fn ends_it(piece: Piece) -> Bool {
  piece.is_cue([:comeback, :finish]) or piece.text is "back" | "ended"
}

const landmarks = word_set("before after prior into early pregnant pregnancy gestation notice")

// The lengths in "after two years" and "a month before the birth" say when it began.
fn places_its_start(words: [Piece], at: Int) -> Bool {
  match word_at(words, at - 1 - Int(word_at(words, at - 1) is "a" | "an" | "only" | "just")) {
    "for" | "of" | "lasted" | "lasting" => false
    "at" => true
    // But "I came back after six months" and "after six months of leave" say how long.
    "after" =>
      not words[..at].any(ends_it) and not has_cue(words[at..min(at + 3, words.size)], [:leave])
    else => landmarks.has(word_at(words, at + 1 + Int(word_at(words, at + 1) is "of" | "'" | "’")))
  }
}

// "15 days of leave each year" is more than 15 days.
fn recurs(words: [Piece], at: Int) -> Bool {
  for later in at..phrase_around(words, at).1 {
    if is_rate(word_at(words, later), word_at(words, later + 1)) { return has_cue(words, [:leave]) }
  }

  false
}

// Whether leave went on past its stated length.
pub fn is_extended(clause: [Piece]) -> Bool {
  leave = clause.find_where(piece => piece.is_cue([:leave])) else return false
  rest = clause[leave..]
  rest.any(piece => piece.word() is "extended" | "extension")
    or (rest.find_where(piece => piece.word() == "plus") is some(plus) and has_length(rest[plus..]))
}

// Adds up "two months and two weeks", given either part.
fn whole_length(words: [Piece], at: Int) -> Length? {
  var sum = try words[at].length()
  for step in [-1, 1] {
    if word_at(words, at + step) != "and" { continue }
    more = words.get(at + 2 * step)?.length() else continue
    sum = Length { least: max(sum.least, more.least), most: sum.most + more.most }
  }

  sum
}
