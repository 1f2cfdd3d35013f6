// Turns a paragraph's tokens into pieces that mean something, and groups those into sentences and
// phrases.
import ../lists { positions_in }
import ../rules/entry { Ward }
import ../rules/months { Run }
import ../rules/period { Length }
import ./amounts { Amount, amount_at, is_rate, short_length_at }
import ./dates { connectors, date_at, earliest_after, end_of_yearless, latest_before }
import ./family { relative_at }
import ./hours { Hours, hours_at }
import ./patients { patients }
import ./titles { without_others_titles }
import ./tokens { Found, Span, Token, text_at, tokens_of, word_set }
import ./vocabulary { Cue, is_case_of, term_at }
import ./ward_names { with_unknown_wards }
import ./wards { Standing, rule_out_wards_elsewhere, rule_out_wards_in_titles }

pub type Meaning =
  | date(Run)
  | present
  | amount(Amount)
  // A length in days or weeks. It may be that of leave or study, but not of a job or a claim.
  | short_length(Length)
  | hours(Hours)
  | ward(Ward)
  | unknown_ward
  // A ward's name that wards.stet has found to be no job's. It's no longer read as a ward.
  | ruled_out_ward
  | cue(Cue)
  | word(Text)

// `text` has its tokens, with spaces between them.
pub data Piece {
  meaning: Meaning,
  text: Text,
  span: Span,
  // wards.stet marks how a ward was named.
  standing: Standing = Standing(),
  // asides.stet marks the words that aren't about the nurse's own work.
  is_aside: Bool = false,
  // bare_numbers.stet marks an amount that takes its unit from the one before.
  is_carried_on: Bool = false,
}

// This is empty unless the piece is a plain word or a punctuation mark.
pub fn Piece.word(self) -> Str {
  if @meaning is :word(word) { word } else { "" }
}

pub fn Piece.ward(self) -> Ward? {
  match @meaning {
    :ward(ward) => ward
    :unknown_ward => :other
    else => none
  }
}

// Whether it only looks like a cue, or like one of a job's wards.
pub fn Piece.is_ignored(self) -> Bool { @meaning is :cue(:false_friend) | :ruled_out_ward }

pub fn Piece.amount(self) -> Amount? {
  if @meaning is :amount(amount) { amount } else { none }
}

pub fn Piece.length(self) -> Length? {
  if @meaning is :short_length(length) { length } else { @amount()?.length() }
}

pub fn Piece.is_date(self) -> Bool { @meaning is :date(_) | :present }

pub fn word_at(pieces: [Piece], at: Int) -> Str {
  if 0 <= at < pieces.size { pieces[at].word() } else { "" }
}

// This gives the text of any piece, and not just of a plain word.
pub fn wording_at(pieces: [Piece], at: Int) -> Str {
  if 0 <= at < pieces.size { pieces[at].text } else { "" }
}

pub fn has_word(pieces: [Piece], words: Set<Text>) -> Bool {
  pieces.any(piece => words.has(piece.word()))
}

// Asking for a cue finds its special cases too.
pub fn Piece.is_cue(self, cues: [Cue]) -> Bool {
  @meaning is :cue(cue) and cues.any(wanted => cue == wanted or is_case_of(cue, wanted))
}

pub fn has_cue(pieces: [Piece], cues: [Cue]) -> Bool { pieces.any(piece => piece.is_cue(cues)) }

// It's a word for work, or a nurse's post or title.
pub fn Piece.is_work(self) -> Bool { @is_cue([:work, :role, :title]) }

pub fn names_work(pieces: [Piece]) -> Bool { pieces.any(piece => piece.is_work()) }

// It's such a word, or a place where a nurse works.
pub fn is_sign_of_job(piece: Piece) -> Bool {
  piece.is_work() or piece.ward() is not none or piece.is_cue([:workplace])
}

pub fn has_date(pieces: [Piece]) -> Bool { pieces.any(piece => piece.is_date()) }

pub fn has_amount(pieces: [Piece]) -> Bool { pieces.any(piece => piece.meaning is :amount(_)) }

pub fn has_length(pieces: [Piece]) -> Bool { pieces.any(piece => piece.length() is not none) }

pub fn wards_in(pieces: [Piece]) -> List<Ward> {
  var wards = List<Ward>()
  for ward in pieces.filter_map(piece => piece.ward()) {
    if not wards.has(ward) { wards.push(ward) }
  }

  wards
}

const full_stops = word_set(". ! ?")

pub fn sentences_of(text: Str) -> List<List<Piece>> {
  pieces = pieces_of(tokens_of(text))
  is_nursing = pieces.any(piece => piece.ward() is not none or piece.is_cue([:role, :title]))
  var sentences: List<List<Piece>> = [[]]
  for piece in take pieces {
    if full_stops.has(piece.word()) or piece.word() == "\n" {
      sentences.push([])
    } else {
      sentences[sentences.size - 1].push(piece)
    }
  }

  sentences.retain(sentence => not sentence.is_empty())
  for edit sentence in sentences {
    // This comes first, while each title is still known, and before a longer name takes a ward in.
    rule_out_wards_in_titles(edit sentence)
    sentence = with_unknown_wards(without_others_titles(sentence), is_nursing)
    rule_out_wards_elsewhere(edit sentence)
    mark_days_off(edit sentence)
  }

  sentences
}

// The position of the sentence that has the word at this offset.
pub fn sentence_at(sentences: [List<Piece>], offset: Int) -> Int {
  sentences.find_last_where(it => it[0].span.from <= offset) else panic("it has a sentence")
}

const phrase_openers = word_set(", ; and but then while after before where when which including so")
const other_time_openers = word_set("after before while")

// Cuts at commas and conjunctions, each of which begins the next phrase.
pub fn phrases_of(pieces: [Piece]) -> List<List<Piece>> {
  var phrases = List<List<Piece>>()
  for at, piece in pieces {
    if at == 0 or opens_phrase(pieces, at) { phrases.push([]) }
    phrases[phrases.size - 1].push(piece)
  }

  phrases
}

// Where the phrase that has this piece begins, and where the next one does.
pub fn phrase_around(pieces: [Piece], at: Int) -> (Int, Int) {
  var from = at, to = at + 1
  while from > 0 and not opens_phrase(pieces, from) { from -= 1 }
  while to < pieces.size and not opens_phrase(pieces, to) { to += 1 }
  (from, to)
}

// A clause's phrases, beginning with the one that has its date. One such as "after working
// abroad" is about some other time, so it comes last.
pub fn nearest_first(clause: [Piece]) -> List<List<Piece>> {
  phrases = phrases_of(clause)
  dated = phrases.find_where(phrase => has_date(phrase)) else 0
  order = positions_in(phrases).sorted_by(at => {
    is_other_time = at != dated and has_word(phrases[at][..1], other_time_openers)
    (is_other_time, (at - dated).abs())
  })

  order.map(at => phrases[at])
}

pub fn opens_phrase(pieces: [Piece], at: Int) -> Bool {
  if adds_leave(pieces, at)
      and has_date(pieces[..at])
      and has_cue(pieces[..at], [:work, :role, :title, :start]) {
    return true
  }

  is_afterthought = word_at(pieces, at + 1) is "all" | "mostly" | "mainly"
  phrase_openers.has(pieces[at].word()) and not is_afterthought and not is_in_ward_list(pieces, at)
}

pub const leave_openers =
  word_set("with including excluding except apart aside despite minus during")

// Whether words such as "with six months of leave" begin here. They don't make a whole job leave.
pub fn adds_leave(pieces: [Piece], at: Int) -> Bool {
  is_bracketed_length = pieces[at].word() == "(" and pieces.get(at + 1)?.length() is not none
  if not leave_openers.has(pieces[at].word()) and not is_bracketed_length { return false }
  rest = pieces[at + 1..]
  end = rest.find_where(piece => piece.is_date() or phrase_openers.has(piece.word()))
  has_cue(rest[..(end else rest.size)], [:leave])
}

const list_fillers = word_set(", and the in unit")

// The commas and the "and" of "the ER, the ICU and dialysis" don't end a phrase.
fn is_in_ward_list(pieces: [Piece], at: Int) -> Bool {
  before = pieces[..=at].last_where(piece => not list_fillers.has(piece.word()))
  after = pieces[at..].first_where(piece => not list_fillers.has(piece.word()))
  before?.ward() is not none and after?.ward() is not none
}

fn pieces_of(tokens: [Token]) -> List<Piece> {
  var pieces = List<Piece>(), at = 0
  while at < tokens.size {
    found = meaning_at(tokens, at, pieces)
    span = tokens[at].span.through(tokens[found.next - 1].span)
    text = tokens[at..found.next].map(token => token.text).join(" ")
    pieces.push(Piece { meaning: found.value, text, span })
    at = found.next
  }

  pieces
}

fn meaning_at(tokens: [Token], at: Int, earlier: [Piece]) -> Found<Meaning> {
  if hours_at(tokens, at) is some(found) {
    return Found { value: :hours(found.value), next: found.next }
  }

  if amount_at(tokens, at) is some(found) {
    return Found { value: :amount(found.value), next: found.next }
  }

  if short_length_at(tokens, at) is some(found) {
    return Found { value: :short_length(found.value), next: found.next }
  }

  if full_date_at(tokens, at, earlier) is some(found) {
    return Found { value: :date(found.value), next: found.next }
  }

  if after_present(tokens, at) is some(next) { return Found { value: :present, next } }

  // These are "a six-month break" and "six months off".
  if tokens[at].text is "break" | "off" and earlier.last()?.amount() is not none {
    return Found { value: :cue(:leave), next: at + 1 + Int(text_at(tokens, at + 1) == "work") }
  }

  // "My ICU rotation" is read as "my rotation" is.
  follows_my_ward =
    earlier.last()?.ward() is not none and word_at(earlier, earlier.size - 2) == "my"
  if tokens[at].text is "rotation" | "rotations" and follows_my_ward {
    return Found { value: :cue(:course), next: at + 1 }
  }

  if after_application(tokens, at) is some(next) { return Found { value: :cue(:seeking), next } }

  term = term_at(tokens, at)
  if relative_at(tokens, at) is some(kin) and (kin.value == :family_care or term is none) {
    return Found { value: :cue(kin.value), next: kin.next }
  }

  found = term else return Found { value: :word(tokens[at].text), next: at + 1 }
  match found.value {
    :cue(:placement) if is_taught(tokens, at, found.next) => Found {
      value: :cue(:false_friend),
      next: found.next,
    }
    // In "people seeking care", it isn't the nurse who seeks.
    :cue(:seeking) if patients.has(text_at(tokens, at - 1)) => Found {
      value: :cue(:false_friend),
      next: found.next,
    }
    :ward(ward) => Found { value: :ward(ward), next: found.next }
    :cue(cue) => Found { value: :cue(cue), next: found.next }
  }
}

const sending_verbs = word_set("sent sending submitted submitting emailed emailing")
const applications = word_set("cv cvs resume resumes résumé résumés application applications")

// Reads "sent my CV" or "sending out applications".
fn after_application(tokens: [Token], at: Int) -> Int? {
  if not sending_verbs.has(tokens[at].text) { return none }
  [1, 2, 3]
    .first_where(ahead => applications.has(text_at(tokens, at + ahead)))
    .map(it => at + it + 1)
}

const teaching = word_set("""
  supervising supervised mentoring mentored precepting precepted teaching taught students their
  """)

// The placement in "supervising OJT students" isn't the nurse's own.
fn is_taught(tokens: [Token], at: Int, next: Int) -> Bool {
  is_own = text_at(tokens, at - 2) == "my"
  is_followed =
    text_at(tokens, next) is "students" | "trainees" | "preceptor" | "supervisor" | "coordinator"
  is_followed or (teaching.has(text_at(tokens, at - 1)) and not is_own)
}

// With a date, "six weeks off" and "a six-week break" are leave. A job's "two days off" aren't.
fn mark_days_off(edit sentence: List<Piece>) {
  for at in 1..sentence.size {
    if sentence[at - 1].meaning is not :short_length(_)
        or sentence[at].word() is not ("break" | "off") {
      continue
    }

    (from, to) = phrase_around(sentence, at)
    (lead, next) = (sentence[from..at], word_at(sentence, at + 1))
    is_in_job = names_work(lead) or not wards_in(lead).is_empty()
    is_dated = if is_in_job {
      next == "in" and sentence.get(at + 2)?.is_date() == true
    } else {
      has_date(sentence[from..to])
    }

    if is_dated and not is_rate(next, word_at(sentence, at + 2)) {
      sentence[at].meaning = :cue(:leave)
    }
  }
}

// A date with no year takes one from the other end of its range. By itself it's just a word, as
// "may" usually is.
fn full_date_at(tokens: [Token], at: Int, earlier: [Piece]) -> Found<Run>? {
  Found { value, next } = try date_at(tokens, at)
  months = match value {
    :known(run) => return Found { value: run, next }
    :yearless(run) => run
  }

  is_joined = connectors.has(text_at(tokens, next)) or text_at(tokens, next) == "and"
  if is_joined and date_at(tokens, next + 1)?.value is some(:known(end)) {
    return Found { value: latest_before(months, end), next }
  }

  :date(start) = (try earlier.get(earlier.size - 2)).meaning else return none
  if not connectors.has(text_at(tokens, at - 1)) { return none }

  // A prompt's answer is written over a vague date, so that has to take in all of its words.
  end = if months.length() == 1 { next } else { try end_of_yearless(tokens, next) }
  Found { value: earliest_after(months, start), next: end }
}

// Reads the end of "to the present", "until now" or "to date".
fn after_present(tokens: [Token], at: Int) -> Int? {
  position = at + Int(text_at(tokens, at) == "the")
  word = text_at(tokens, position)
  is_now = word is "present" | "now" | "today" | "current" | "ongoing"
    or (word == "date" and text_at(tokens, at - 2) != "up")
  if is_now and connectors.has(text_at(tokens, at - 1)) { position + 1 } else { none }
}
