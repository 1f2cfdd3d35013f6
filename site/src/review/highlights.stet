// Cuts a paragraph's text into the stretches that are highlighted and those between them.
import ../reading/pieces { Meaning }
import ../reading/tokens { Span }
import ./checks { Check, Status }
import ./story { Passage }

pub type Highlight = plain | date | vague_date | detail | assertion(Status)

pub data Stretch { from: Int, text: Text, highlight: Highlight }

pub fn stretches_of(passage: Passage, checks: [Check]) -> List<Stretch> {
  var stretches = List<Stretch>(), reached = 0
  for (span, highlight) in marks_of(passage, checks) {
    // A ward that's inside a claim is already highlighted.
    if span.from < reached { continue }
    stretches.push(Stretch {
      from: reached,
      text: passage.text[reached..span.from],
      highlight: :plain,
    })

    stretches.push(Stretch { from: span.from, text: passage.quote(span), highlight })
    reached = span.to
  }

  stretches + [Stretch { from: reached, text: passage.text[reached..], highlight: :plain }]
}

fn marks_of(passage: Passage, checks: [Check]) -> List<(Span, Highlight)> {
  own = checks.filter(check => check.paragraph == passage.id)
  assertions = own.map(check => (check.span, Highlight.assertion(check.status())))
  pieces = passage.reading.pieces.map(piece => (piece.span, highlight_for(piece.meaning)))
  (assertions + pieces.filter(mark => mark.1 != :plain)).sorted_by(mark => mark.0.from)
}

fn highlight_for(meaning: Meaning) -> Highlight {
  match meaning {
    :date(run) if run.length() > 1 => :vague_date
    :date(_) | :present => :date
    :ward(_) | :unknown_ward | :hours(_) => :detail
    else => :plain
  }
}
