// Finds the jobs that weren't worked for all the months that their dates or their length span.
import ../rules/entry { Activity }
import ./activity { may_be_nursing, stated_activity }
import ./drafts { Draft }
import ./patients { patients }
import ./pieces { Piece, has_cue, has_date, has_word, phrase_around, word_at, wording_at }
import ./tokens { word_set }

// `months` is the least that the job lasted, going by its dates or its length.
pub fn is_broken(draft: Draft, job: Activity, months: Int) -> Bool {
  told = [draft.leading, draft.own] + draft.trailing
  if told.any(words => is_on_and_off(words, job)) { return true }

  // A contract's own end may be only the one that was planned, unlike the date of leaving.
  is_contract = told.any(words => words.any(piece => piece.text == "contract"))
  is_planned =
    draft.end is none or (is_contract and draft.own.any(it => it.span == draft.end?.span))
  is_planned and told[1..].any(words => was_left_early(words, job, months, is_contract))
}

// It isn't the job in "I studied on and off" or "weaning patients on and off ventilators".
fn is_on_and_off(words: [Piece], job: Activity) -> Bool {
  at = words.find_where(piece => piece.is_cue([:on_and_off])) else return false
  (from, to) = phrase_around(words, at)
  phrase = words[from..to]
  is_second_job = phrase.any(piece => piece.word() == "also") and not has_date(phrase)
  is_aside = is_second_job or has_cue(phrase, [:cover])
  is_about_job(phrase, job) and not is_aside and not patients.has(wording_at(words, at - 1))
}

fn is_about_job(phrase: [Piece], job: Activity) -> Bool {
  stated = stated_activity(phrase)
  may_be_nursing(stated) or stated == job
}

const early = word_set("early prematurely midway halfway partway")

fn was_left_early(words: [Piece], job: Activity, months: Int, is_contract: Bool) -> Bool {
  for at, piece in words {
    if not piece.is_cue([:end, :unfinished]) { continue }
    (from, to) = phrase_around(words, at)
    if piece.is_cue([:unfinished]) {
      if is_about_job(words[from..to], job) { return true }
    } else if word_at(words, at - 1) is not ("not" | "never") {
      is_sooner = match word_at(words, to) {
        "before" => is_contract
        "after" =>
          words[to..phrase_around(words, to).1].any(it => (it.length()?.most else months) < months)
        else => false
      }

      if is_sooner or has_word(words[at..to], early) { return true }
    }
  }

  false
}
