// "Including two years in the ICU" is a part of the claim before it, and says all that that did.
import ../lists { positions_in }
import ./assertions { Assertion }
import ./pieces { Piece, sentence_at, word_at }
import ./pronouns { first_person }

pub fn pass_on_to_parts(edit assertions: List<Assertion>, sentences: [List<Piece>]) {
  // A part may have parts of its own, so the earlier ones go first.
  offsets = assertions.map(assertion => assertion.offset)
  in_order = positions_in(offsets).sorted_by(at => offsets[at])
  for at in in_order {
    told = sentence_at(sentences, offsets[at])
    sentence = sentences[told]
    marker = marker_before(sentence, offsets[at]) else continue
    offset = sentence[marker].span.from

    // "This includes" looks back to the sentence before.
    looks_back = sentence[..marker].all(it => it.word() is "this" | "that" | "these" | "it")
    begun = sentences[if looks_back { max(0, told - 1) } else { told }]
    whole = in_order.last_where(it => begun[0].span.from <= offsets[it] < offset) else continue

    // A claim that the page doesn't track has no scope to give its hours.
    is_full_time = assertions[whole].scope?.is_full_time else begun.any(piece => {
      piece.span.from < offset and piece.meaning is :hours(hours) and hours.load == :full_time
    })

    added = assertions[whole].conditions.filter(it => not assertions[at].conditions.has(it))
    assertions[at].conditions.append(added)
    if is_full_time and edit assertions[at].scope is some(scope) { scope.is_full_time = true }
  }
}

// The position of the words that make this amount a part. A new "I have" ends their reach.
fn marker_before(sentence: [Piece], amount: Int) -> Int? {
  for at in reverse 0..sentence.size {
    piece = sentence[at]
    if piece.span.from > amount { continue }
    if first_person.has(piece.word()) and word_at(sentence, at - 1) != "which" { return none }
    is_marker = piece.word() is "including" | "includes" | "include" | "included"
      or (piece.word() == "which" and word_at(sentence, at - 1) == "of")
      or ["of them", "of which", "of those"].any(ending => piece.text.ends_with(ending))
    if is_marker { return at }
  }

  none
}
