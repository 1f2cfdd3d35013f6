// Cuts a sentence into clauses that each have one date or range, and says what that date marks.
import ../rules/months { Month, Run }
import ./activity { implied_activity, stated_activity }
import ./dates { connectors }
import ./moves { tells_of_move }
import ./pieces { Piece, has_cue, nearest_first, opens_phrase, word_at }
import ./tokens { Span }
import ./vocabulary { Cue }
import ./wards { with_wards_marked }

// A date, and where it's written. "The present" has this month, but isn't a stated end.
pub data Written { months: Run, span: Span, is_present: Bool }

// What a lone date marks. An `event`, such as passing an exam, is no part of a period.
pub type Role =
  | start
  | since
  | appointment
  | comeback
  | move
  | until
  | end
  | finish
  | during
  | throughout
  | event

pub type Mention = range(Written, Written) | lone(Role, Written) | undated

pub data Clause { pieces: List<Piece>, mention: Mention }

pub fn clauses_of(sentence: [Piece], today: Month) -> List<Clause> {
  groups = date_groups(sentence)
  if groups.is_empty() {
    return [Clause { pieces: with_wards_marked(sentence), mention: :undated }]
  }

  var clauses = List<Clause>(), from = 0
  for index, (first, last) in groups {
    to = groups.get(index + 1).map(next => best_cut(sentence, last + 1, next.0)) else sentence.size
    part = sentence[from..to]
    clauses.push(Clause {
      pieces: with_wards_marked(part),
      mention: mention_in(part, first - from, last - from, today),
    })

    from = to
  }

  clauses
}

// The clause that has this piece of the sentence.
pub fn clause_with(piece: Piece, sentence: [Piece], today: Month) -> Clause {
  clauses_of(sentence, today).first_where(clause => clause.pieces.any(it => it.span == piece.span))
    else panic("a sentence's clauses cover it")
}

// The positions of the two dates in each range. A lone date is both.
fn date_groups(sentence: [Piece]) -> List<(Int, Int)> {
  var groups = List<(Int, Int)>(), at = 0
  while at < sentence.size {
    if sentence[at].is_date() {
      last = range_end(sentence, at) else at
      groups.push((at, last))
      at = last
    }

    at += 1
  }

  groups
}

fn range_end(sentence: [Piece], start: Int) -> Int? {
  joint = start + 1 + Int(word_at(sentence, start + 1) is "up" | ",")
  is_between = word_at(sentence, start - 1) == "between" and word_at(sentence, joint) == "and"
  is_joined = is_between or connectors.has(word_at(sentence, joint))
  if is_joined and (try sentence.get(joint + 1)).is_date() { joint + 1 } else { none }
}

table strength_of_break(word: Str, next: Str) -> Int {
  ";" or "then" or "but" | _                        => 4
  ","                    | "and"                    => 3
  "before" or "after" or "while" or "including" | _ => 3
  ","                    | _                        => 1
  _                      | _                        => 2
}

// Finds the strongest break between two dates, and of those the last.
fn best_cut(sentence: [Piece], from: Int, to: Int) -> Int {
  // The move has the first date in "In March 2020 I moved to the ER until June 2020".
  ends_move = word_at(sentence, to - 1) is "until" | "till" and tells_of_move(sentence[from..to])
  var best = if ends_move { to - 1 } else { from }, strongest = 0
  for at in from..to {
    strength = strength_of_break(word_at(sentence, at), word_at(sentence, at + 1))
    if opens_phrase(sentence, at) and strength >= strongest { (best, strongest) = (at, strength) }
  }

  best
}

fn mention_in(clause: [Piece], first: Int, last: Int, today: Month) -> Mention {
  date = written(clause[first], today)
  phrase = nearest_first(clause)[0]
  if is_credential(phrase) or has_cue(phrase, [:plan]) { return :lone(:event, date) }
  if first == last {
    :lone(role_of(clause, first), date)
  } else {
    :range(date, written(clause[last], today))
  }
}

// Being "a licensed nurse since 2014" isn't a job, though being "a licensed ICU nurse" is.
fn is_credential(phrase: [Piece]) -> Bool {
  is_post = has_cue(phrase, [:title]) and implied_activity(phrase) == :nursing
    or has_cue(phrase, [:profession]) and implied_activity(phrase) == :other_work
  is_activity = is_post or has_cue(phrase, [:work, :role, :start, :study, :course])
  has_cue(phrase, [:milestone, :appointment]) and not is_activity
}

fn written(piece: Piece, today: Month) -> Written {
  months = if piece.meaning is :date(run) { run } else { Run(today, today) }
  Written { months, span: piece.span, is_present: piece.meaning is :present }
}

table role_after(second_last: Str, last: Str) -> Role? {
  "prior"          | "to"                        => :event
  "as"             | "of"                        => :event
  _                | "before" or "after" or "by" => :event
  _                | "from"                      => :start
  _                | "since"                     => :since
  _                | "until" or "till" or "til" or "to" or "through" => :until
  _                | "throughout"                => :throughout
  "all" or "whole" | "of"                        => :throughout
  _                | _                           => none
}

table role_for(cue: Cue) -> Role? {
  :start              => :start
  :appointment        => :appointment
  :comeback           => :comeback
  :move               => :move
  :end                => :end
  :finish             => :finish
  :milestone or :plan => :event
  else                => none
}

// Goes by the word before the date, or else by the nearest verb.
fn role_of(clause: [Piece], date: Int) -> Role {
  if role_after(word_at(clause, date - 2), word_at(clause, date - 1)) is some(role) { return role }
  for phrase in nearest_first(clause) {
    verbs = phrase.filter(piece => verb_role(piece) is not none)
    verb = verbs.min_by(piece => (piece.span.from - clause[date].span.from).abs())
    if verb is some(nearest) and verb_role(nearest) is some(role) { return role }
    if stated_activity(phrase) is not none { break }
  }

  :during
}

fn verb_role(piece: Piece) -> Role? {
  if piece.meaning is :cue(cue) { role_for(cue) } else { none }
}
