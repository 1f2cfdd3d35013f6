// What a paragraph says is yet to come. None of it counts today, but it limits the work ahead.
import ../rules/entry { Entry, Scope }
import ../rules/months { Month }
import ./clauses { Clause, Written, clauses_of }
import ./drafts { drafts_of }
import ./job_nouns
import ./pieces { Piece, has_cue, phrase_around, sentences_of, wording_at }
import ./stints { Stint, stint_of }
import ./tokens { word_set }
import ./vocabulary { Cue }

// `ends` has the dates on which a job is said to end, and `away` the time away and the moves that
// haven't begun. A move only takes months from the ward that's left.
pub data Plans { ends: List<Written>, away: List<Stint> }

// Nothing that begins after `horizon` is read.
pub fn plans_in(text: Str, today: Month, horizon: Month) -> Plans {
  // A plan never adds a month to a lowest total.
  claim every stint in result.away {
    today < stint.entry.period.start.first
      and every scope: Scope { not stint.entry.surely_counts(scope) }
  }

  sentences = sentences_of(text).map(sentence => as_if_done(sentence))
  ends = sentences
    .flat_map(sentence => clauses_of(sentence, today))
    .filter_map(clause => end_in(clause))
    .filter(date => today <= date.months.last and not date.is_present)

  var away = List<Stint>()
  for draft in drafts_of(sentences, horizon) {
    stint = stint_of(draft, horizon) catch _ { continue }
    entry = stint.entry

    // "I expect my visa in June" is only an event.
    is_away = entry.is_time_away() and not (entry.activity == :personal and stint.is_during)
    if today < entry.period.start.first and (is_away or entry.is_move) {
      away.push(as_planned(stint))
    }
  }

  Plans { ends, away }
}

fn as_planned(stint: Stint) -> Stint {
  // A move has to be nursing on its new ward, to take months from the old one. But work that hasn't
  // begun adds nothing, and an unmeasured break is what keeps a job out of every lowest total.
  entry = Entry { ..stint.entry, has_unmeasured_break: stint.entry.is_move }

  // One with no end was read as far as the horizon, so a forecast has no need to carry it on.
  Stint { ..stint, entry, end: :worked_out }
}

const will = word_set("will i'll")

// "I will resign" is read as "I resigned" is. A wish, such as "I hope to", is still no period.
fn as_if_done(sentence: [Piece]) -> List<Piece> {
  var pieces = List<Piece>()
  for at, piece in sentence {
    if will.has(piece.text) { continue }
    meaning = if cue_of_verb(sentence, at) is some(cue) { :cue(cue) } else { piece.meaning }
    pieces.push(Piece { ..piece, meaning })
  }

  pieces
}

// It's a job that ends in "my contract expires", but not in "my visa expires".
fn cue_of_verb(sentence: [Piece], at: Int) -> Cue? {
  before = wording_at(sentence, at - 1)
  is_own_act = before == "i" or will.has(before)
  match sentence[at].text {
    "leave" | "resign" if is_own_act => :end
    "leave" if before is "can" | "could" | "may" | "to" => :plan
    "move" | "transfer" if is_own_act => :move
    "end" | "ends" | "expire" | "expires" | "finish" | "finishes"
      if names_what_ends(sentence[phrase_around(sentence, at).0..at]) => :end
    else => none
  }
}

fn names_what_ends(words: [Piece]) -> Bool {
  words.any(piece => job_nouns.that_end.has(piece.text))
}

fn end_in(clause: Clause) -> Written? {
  match clause.mention {
    :lone(:end, date) => date
    :lone(:until, date) if names_what_ends(clause.pieces) or has_cue(clause.pieces, [:work]) => date
    else => none
  }
}
