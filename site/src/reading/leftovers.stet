// An amount beside "here", a date or a word for study is left for some period to take as its
// length. If none does, and it's about nursing, it's still a claim.
import ./activity { stated_activity }
import ./assertions { Assertion, assertions_in, may_be_about_nursing }
import ./conditions { Condition }
import ./periods { Lengths }
import ./pieces { Piece, has_amount, phrases_of, wording_at }
import ./tokens { word_set }

const before_a_claim = word_set("for have has had with bring offer spent worked stayed")
const turns = word_set("since with plus to because")

pub fn leftover_assertions(sentences: [List<Piece>], taken: Lengths) -> List<Assertion> {
  sentences
    .filter(sentence => has_amount(sentence))
    .flat_map(sentence => phrases_of(sentence))
    .flat_map(phrase => claimed_in(phrase, taken))
}

fn claimed_in(phrase: [Piece], taken: Lengths) -> List<Assertion> {
  at = phrase.find_where(piece => piece.amount() is not none) else return []
  amount = phrase[at]
  if amount.is_aside or not before_a_claim.has(wording_at(phrase, at - 1)) { return [] }

  // The study in "five years of experience since my degree" isn't what those years were spent on.
  turn = phrase[at..].find_where(piece => turns.has(piece.word())).map(found => at + found)
  end = if may_be_about_nursing(phrase) { phrase.size } else { turn else return [] }
  words = phrase[..end]
  is_plainly_work = stated_activity(words) is not none or words.any(it => it.word() == "experience")
  if not may_be_about_nursing(words)
      or taken.of_jobs.has(amount)
      or (taken.of_others.has(amount) and not is_plainly_work) {
    return []
  }

  // The page can't tell which job that was, or when.
  conditions = phrase.filter_map(piece => match piece.word() {
    "here" | "there" => some(Condition { topic: :setting, span: piece.span, wording: none })
    "since" => some(Condition { topic: :when, span: piece.span, wording: none })
    else => none
  })

  assertions_in(words, none).map(assertion => Assertion { ..assertion, conditions })
}
