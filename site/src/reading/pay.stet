// Settles which of a paragraph's jobs each word about pay goes with, and how much of the job.
import ../lists { positions_in }
import ../rules/entry { Pay }
import ../rules/months { Month }
import ./clauses { Clause, clause_with }
import ./drafts { Draft }
import ./pay_words { pay_at }
import ./pieces {
  Piece, has_cue, has_date, has_length, has_word, phrase_around, wards_in, word_at, wording_at,
}
import ./stints { refers_back }
import ./tokens { word_set }

// It takes the whole sentences, since "The first six months were unpaid" is in no draft.
pub fn place_pay(edit drafts: List<Draft>, sentences: [List<Piece>], today: Month) {
  for told, sentence in sentences {
    for at, piece in sentence {
      said = pay_at(sentence, at, if told > 0 { sentences[told - 1] } else { [] }) else continue
      place(edit drafts, said, sentence, at, clause_with(piece, sentence, today), today)
    }
  }

  for at in 1..drafts.size {
    if drafts[at].pay is none { drafts[at].pay = inherited_pay(drafts[..at], drafts[at]) }
  }
}

fn place(
  edit drafts: List<Draft>,
  said: Pay,
  sentence: [Piece],
  at: Int,
  clause: Clause,
  today: Month,
) {
  (piece, (from, to)) = (sentence[at], phrase_around(sentence, at))
  phrase = sentence[from..to]
  owner = drafts.find_where(draft => is_told_of(draft, piece))
  if owner is some(job) {
    add_pay(edit drafts[job], as_far_as_it_goes(said, drafts[job], phrase, at - from))
    if is_whole_job(drafts[job]) { return }
  }

  // What's left is a claim, or a dated remark such as "I was hired in 2019". Either is about a part
  // of a job, but a claim of paid work is no evidence for itself.
  is_claim = phrase.any(it => it.word() is "experience" | "have")
  if is_other_volunteering(phrase) or (said == :paid and is_claim) { return }
  date = match clause.mention {
    :range(start, _) | :lone(_, start) => some(start.months)
    :undated => if owner is none { none } else { return }
  }

  jobs = positions_in(drafts).filter(it => {
    it != owner
      and drafts[it].may_be_job()
      and not drafts[it].is_aside
      and drafts[it].start is some(start)
      and (date is none
        or (date is some(months)
          and start.months.first <= months.last
          and months.first < (drafts[it].end?.months.last else today)))
  })

  job = jobs.last_where(it => drafts[it].own[0].span.from < piece.span.from)
    else jobs.first()
    else return
  add_pay(edit drafts[job], if said == :paid { :paid } else { :partly_unpaid })
}

fn holds(pieces: [Piece], piece: Piece) -> Bool { pieces.any(it => it.span == piece.span) }

fn is_told_of(draft: Draft, piece: Piece) -> Bool {
  ([draft.own, draft.leading] + draft.trailing).any(words => holds(words, piece))
}

fn add_pay(edit draft: Draft, said: Pay?) {
  if said is none { return }
  draft.pay = if draft.pay is none or draft.pay == said { said } else { :partly_unpaid }
}

// It has all its dates and a place of its own, so it says nothing of another job's pay.
fn is_whole_job(draft: Draft) -> Bool {
  has_place = not wards_in(draft.own).is_empty()
    or has_cue(draft.own, [:workplace])
    or draft.own.any(piece => piece.word() is "at" | "with")
  has_dates =
    draft.start is not none and (draft.end is not none or draft.is_since or draft.is_during)
  has_place and has_dates and not refers_back(draft.own)
}

const parts = word_set("""
  initially originally partly partially part some half mostly later then until year months month
  weeks
  """)

// Words that may be about just some of a job leave it partly unpaid, which overstates neither
// total. It's none for words about some other volunteering.
fn as_far_as_it_goes(said: Pay, job: Draft, phrase: [Piece], at: Int) -> Pay? {
  is_verb = phrase[at].text is "volunteered" | "volunteering" or word_at(phrase, at - 1) == "i"
  next = word_at(phrase, at + 1)
  if word_at(phrase, 0) is "after" | "before"
      and not has_date(phrase)
      and not is_other_volunteering(phrase) {
    return if said == :paid { :paid } else { :partly_unpaid }
  }

  if is_main_phrase(job, phrase) {
    return if is_verb and next == "to" { :partly_unpaid } else { said }
  }

  // "I volunteered for night shifts" says nothing of pay, nor "I am a volunteer" of a job that's
  // over.
  is_offer = is_verb and next is "to" | "for" and not has_length(phrase)
  is_present = has_pair(phrase, "i", "am") or has_pair(phrase, "i", "volunteer")
  if is_offer or is_other_volunteering(phrase) or (is_present and job.end is not none) {
    return none
  }

  is_part = has_word(phrase, parts)
    or phrase.any(piece => piece.word() == "also")
    or (has_length(phrase) and job.end is not none)
    or has_pair(phrase, "at", "first")
    or (is_verb and next is "at" | "with" | "in" and not refers_back(phrase))
  if is_part and said == :unpaid { :partly_unpaid } else { said }
}

// Whether this phrase has the job's date, or is the first in its clause to name a job.
fn is_main_phrase(draft: Draft, phrase: [Piece]) -> Bool {
  post = draft.own.first_where(it => it.ward() is not none or it.is_work())
  (has_date(phrase) and phrase.any(piece => holds(draft.own, piece)))
    or (post is some(piece) and holds(phrase, piece))
}

const on_the_side = word_set("also weekends sundays spare mission missions previously afterwards")

// These are "I also volunteered at my church" and "Before that I was a volunteer".
fn is_other_volunteering(phrase: [Piece]) -> Bool {
  is_volunteering = phrase.any(piece => piece.text.starts_with("volunt"))
  is_other_time = has_word(phrase, on_the_side)
    or [("before", "that"), ("after", "that"), ("free", "time"), ("days", "off")].any(
      ((first, second)) => has_pair(phrase, first, second)
    )
  is_volunteering and is_other_time and not refers_back(phrase)
}

fn has_pair(phrase: [Piece], first: Str, second: Str) -> Bool {
  for at, piece in phrase {
    if piece.text == first and wording_at(phrase, at + 1) == second { return true }
  }

  false
}

// A volunteer is still one in "…and in the ICU from 2020", and in the rest of a job after a move. A
// move that has an end of its own may have been to a paid job.
fn inherited_pay(earlier: [Draft], draft: Draft) -> Pay? {
  if draft.has_no_verb { return earlier[earlier.size - 1].pay }
  pay = try (try earlier.first_where(job => job.end is not none and job.end == draft.start)).pay
  if pay == :paid or draft.has_taken_rest() or draft.is_since { pay } else { :partly_unpaid }
}
