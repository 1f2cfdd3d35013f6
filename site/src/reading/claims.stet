// Gathers all of a paragraph's claims, and completes each from the words around it.
import ./assertions { Assertion, assertions_in }
import ./including { pass_on_to_parts }
import ./leftovers { leftover_assertions }
import ./periods { Lengths }
import ./pieces { Piece, sentence_at }

// There are three kinds: those on the whole career, which were taken out of the narrative; those on
// one job's length; and the amounts left in the narrative that no period took. They're returned in
// the order of their quotes.
pub fn assertions_of(
  on_career: [Assertion],
  lengths: Lengths,
  narrative: [List<Piece>],
  sentences: [List<Piece>],
) -> List<Assertion> {
  on_jobs = lengths.to_check.flat_map(((job, phrase)) => assertions_in(phrase, job))
  var all = on_career + on_jobs + leftover_assertions(narrative, lengths)

  // A part takes on the conditions of the claim before it, so those have to have been read, and
  // can't yet have been turned into options.
  for edit assertion in all {
    assertion.qualify(sentences[sentence_at(sentences, assertion.offset)])
  }

  pass_on_to_parts(edit all, sentences)
  for edit assertion in all { assertion.apply_options() }

  all.sorted_by(assertion => (assertion.span.from, assertion.offset))
}
