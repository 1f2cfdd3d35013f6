// Finds the dates on which the nurse left a job that began in some other sentence or paragraph.
import ../rules/entry { Ward }
import ../rules/months { Month }
import ./clauses { Written, clauses_of }
import ./doings { is_opener }
import ./drafts { Draft }
import ./job_nouns
import ./pieces { Piece, has_cue, is_sign_of_job, wards_in, word_at }
import ./tokens { word_set }

// `wards` are any that it says she left.
pub data Resignation { date: Written, wards: List<Ward> }

// One that's yet to come is a plan, and one that a draft has taken is already a job's end.
pub fn resignations_in(
  sentences: [List<Piece>],
  drafts: [Draft],
  today: Month,
) -> List<Resignation> {
  endings = sentences.filter(sentence => has_cue(sentence, [:end]))
  endings.flat_map(sentence => clauses_of(sentence, today)).filter_map(clause => {
    :lone(:end, date) = clause.mention else return none
    is_taken = drafts.any(draft => {
      draft.start == date or (draft.end == date and draft.start is not none and draft.may_be_job())
    })

    if is_taken or today < date.months.first { return none }

    words = clause.pieces
    verb = try words.find_where(piece => piece.is_cue([:end]))
    if not leaves_job(words, verb) { return none }
    next = words[verb..].find_where(piece => piece.word() is "to" | "for" | "and" | "before")
    Resignation { date, wards: wards_in(words[..(next.map(at => verb + at) else words.size)]) }
  })
}

const after_leaving = word_set("in on at to for because early")

// These are "I resigned", "I left the ICU" and "my contract ended", but not "I quit smoking".
fn leaves_job(clause: [Piece], verb: Int) -> Bool {
  if clause.any(piece => piece.is_date() and piece.is_aside) { return false }
  if word_at(clause, verb - 1) is "not" | "never" | "nearly" | "almost" | "considered" {
    return false
  }

  match clause[verb].text {
    "ended" | "ending" => clause[..verb].any(piece => job_nouns.that_are_left.has(piece.text))
    "left" | "leaving" | "quit" => {
      rest = clause[verb + 1..]
      object = rest[..(rest.find_where(ends_object) else rest.size)]
      object.is_empty()
        or object.any(piece => job_nouns.that_are_left.has(piece.text) or is_sign_of_job(piece))
    }
    else => true
  }
}

fn ends_object(piece: Piece) -> Bool {
  piece.is_date() or is_opener(piece) or after_leaving.has(piece.word())
}
