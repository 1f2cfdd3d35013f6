// Tells the conditions that a requirement could also have, such as "paid", from all the others.
import ../rules/entry { Scope }
import ./amounts { number_at, unit_of }
import ./conditions { Topic }
import ./pieces { Piece, has_word, is_sign_of_job, word_at, wording_at }
import ./tokens { Token, word_set }

pub type Option = paid | continuous | after_registration | within_last(Int)

// `words` say just this, so the claim can be read without them.
pub data Wording { option: Option, words: List<Piece> }

pub fn with_option(scope: Scope, option: Option) -> Scope {
  match option {
    :paid => Scope { ..scope, is_paid: true }
    :continuous => Scope { ..scope, is_continuous: true }
    :after_registration => Scope { ..scope, is_after_registration: true }
    :within_last(months) => Scope {
      ..scope,
      within_last: min(months, scope.within_last else months),
    }
  }
}

const hedges = word_set("not non partly partially mostly mainly largely almost nearly some half")

// Given a condition's keyword, and the offset of its claim's amount. It's none if the words may
// mean anything else, as "mostly paid" and "before registration" do.
pub fn option_at(pieces: [Piece], at: Int, topic: Topic, amount: Int) -> Wording? {
  (option, from, to) = try match topic {
    :when => window_at(pieces, at, amount)
    :continuity => continuity_at(pieces, at, amount).map(((a, b)) => (Option.continuous, a, b))
    :pay => paid_at(pieces, at).map(((a, b)) => (Option.paid, a, b))
    :registration =>
      registration_at(pieces, at, amount).map(((a, b)) => (Option.after_registration, a, b))
    :setting | :country => none
  }

  begun = pieces[..from].find_last_where(it => it.word() == "," or it.amount() is not none) else 0
  has_choice = word_at(pieces, from - 1) == "or" or word_at(pieces, to) == "or"
  if has_word(pieces[begun..from], hedges) or has_choice { return none }

  // The joint of "of paid and continuous experience" goes too, and a comma that sets the words off.
  is_set_off = match (word_at(pieces, from - 1), word_at(pieces, to)) {
    ("of" | ",", "," | "and") => true
    (_, ",") => from == 0
    else => false
  }

  Wording { option, words: pieces[from..to + Int(is_set_off and from < to)] }
}

// Reads "in the last five years", "within the past year", and "two years in the last five".
fn window_at(pieces: [Piece], at: Int, amount: Int) -> (Option, Int, Int)? {
  if pieces[at].word() is not ("last" | "past" | "recent" | "previous" | "preceding") {
    return none
  }

  var from = at - Int(word_at(pieces, at - 1) == "most")
  from -= 1 + Int(word_at(pieces, from - 1) == "the")
  if word_at(pieces, from) is not ("in" | "within" | "over" | "during" | "of") { return none }
  from -= Int(word_at(pieces, from - 1) == "out")

  // "The last two years of my contract" needn't end today.
  if word_at(pieces, at + 2) is "of" | "before" | "prior" | "there" { return none }
  (:within_last(try months_in_window(pieces, at + 1, amount)), from, at + 2)
}

fn months_in_window(pieces: [Piece], at: Int, amount: Int) -> Int? {
  piece = try pieces.get(at)
  if piece.amount() is some(length) {
    is_exact = length.qualifier == :plain and length.lower_end is none
    return if is_exact and piece.span.from != amount { length.months } else { none }
  }

  if word_at(pieces, at - 2) != "the" { return none }
  if piece.word() is "year" | "decade" { return unit_of(piece.text).to_int() }

  // A bare number has the claim's unit, unless it counts something else.
  claimed = try pieces.first_where(it => it.span.from == amount)
  if wording_at(pieces, at + 1) is not ("" | "," | ")" | "in" | "as" | "at") { return none }
  count = (try number_at([Token { text: piece.text, span: piece.span }], 0)).value
  months = try (count * unit_of(claimed.text)).round().to_int()
  if months >= (try claimed.amount()).months { months } else { none }
}

const before_a_break = word_set("a any single")

// Reads "four consecutive years", "continuous", "in a row" and "without a break".
fn continuity_at(pieces: [Piece], at: Int, amount: Int) -> (Int, Int)? {
  piece = pieces[at]
  if piece.amount() is not none {
    return if piece.span.from == amount { (at, at) } else { none }
  }

  if piece.text.starts_with("without ") { return (at, at + 1) }
  if piece.text.starts_with("no ") { return (at - Int(word_at(pieces, at - 1) == "with"), at + 1) }

  var from = at - 1
  while before_a_break.has(word_at(pieces, from)) { from -= 1 }
  match (word_at(pieces, from), piece.word()) {
    (_, "continuously" | "consecutively") => (at, at + 1)
    (_, "continuous" | "consecutive" | "straight" | "uninterrupted" | "unbroken" | "nonstop")
      if describes_work(pieces, at) => (at, at + 1)
    (_, "non") if describes_work(pieces, at + 1) => (at, at + 2)
    ("in", "row") => (from, at + 1)
    ("without" | "no", "gap" | "gaps" | "break" | "breaks" | "interruption") =>
      (from - Int(word_at(pieces, from - 1) == "with"), at + 1)
    else => none
  }
}

fn paid_at(pieces: [Piece], at: Int) -> (Int, Int)? {
  match (word_at(pieces, at - 1), pieces[at].word()) {
    (_, "paid" | "salaried" | "remunerated" | "compensated") if describes_work(pieces, at) =>
      (at, at + 1)
    ("with", "pay" | "salary") => (at - 1, at + 1)
    else => none
  }
}

const after_an_adjective = word_set("""
  , and ) in as at of experience nursing clinical practice service employment professional hands
  paid salaried continuous uninterrupted post recent current registered licensed within during
  """)

// It doesn't in "continuous monitoring", "paid leave" or "straight after college".
fn describes_work(pieces: [Piece], at: Int) -> Bool {
  next = pieces.get(at + 1) else return true
  after_an_adjective.has(next.text)
    or is_sign_of_job(next)
    or next.meaning is :hours(_)
    or (next.word() != "" and pieces.get(at + 2)?.ward() is not none)
    or (next.word() is "since" | "after" and pieces[at].word() != "straight")
}

const registering = word_set("""
  registration registered registering licensed license licence licensure licensing
  """)

const before_registering =
  word_set("i was got became being becoming getting obtaining receiving my a an the nursing")

// Reads "post-registration", "since I was licensed", and years "as a registered nurse".
fn registration_at(pieces: [Piece], at: Int, amount: Int) -> (Int, Int)? {
  is_title = pieces[at].is_cue([:title])
  if not is_title and not registering.has(pieces[at].text) { return none }
  if wording_at(pieces, at + 1) is "with" | "exam" | "examination" | "renewal" | "expired" | "was" {
    return none
  }

  var from = at - 1
  while before_registering.has(wording_at(pieces, from)) { from -= 1 }
  if word_at(pieces, from) is "post" | "after" | "since" | "following" { return (from, at + 1) }

  // Another word before it, as in "a UK registered nurse", may name some other register.
  is_role = pieces[..at].any(it => it.span.from == amount)
    and (word_at(pieces, from) is "as" | "of"
      or pieces.get(from)?.meaning is some(:ward(_) | :hours(_)))
  if is_role and is_title { return (at, at) }
  is_adjective = pieces[at].text is "registered" | "licensed" and describes_work(pieces, at)
  if is_role and is_adjective { (at, at + 1) } else { none }
}
