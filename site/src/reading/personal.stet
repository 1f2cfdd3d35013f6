// Tells the personal time that may have kept a nurse from her job from that which didn't.
import ./drafts { Draft }
import ./pieces { Piece, has_cue, has_word, phrases_of }
import ./tokens { word_set }

// Given a draft of personal time, says whether it was a job search, or she says that she worked on.
pub fn is_beside_work(draft: Draft) -> Bool {
  at = draft.own.find_where(piece => piece.is_cue([:personal, :family_care, :relative])) else 0
  is_at_home =
    draft.own.any(piece => piece.text is "at home" | "stayed home" or piece.is_cue([:family_care]))
  (draft.own[at].is_cue([:seeking]) and not is_at_home)
    or draft.own[..at].any(piece => piece.word() == "also")
    or ([draft.own] + draft.trailing).any(words => kept_working(words))
}

const meanwhile = word_set("while still also kept continued continuing")
const before_own_work = word_set(", and but though although i was on to as")

// These are "while working" and "I continued to work", but not "while my husband worked".
fn kept_working(words: [Piece]) -> Bool {
  has_word(words, meanwhile) and phrases_of(words).any(phrase => {
    verb = phrase.find_where(piece => piece.is_cue([:work])) else return false
    lead = phrase[..verb]
    lead.all(piece => meanwhile.has(piece.word()) or before_own_work.has(piece.word()))
      and (phrase[verb].text is "working" | "worked" or lead.last()?.word() == "to")
      and not has_cue(phrase, [:other_work])
  })
}
