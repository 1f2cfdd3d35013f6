// A nurse's statement, as the page saves it, and the ways to edit it.
import json { Json }
import ./reading/resumes { start_of_resume }
import ./rules/months { Month }

pub data Paragraph { key id: Int, text: Text }
pub Paragraph is Json

pub data Statement {
  key id: Int,
  name: Text,
  paragraphs: List<Paragraph>,
  // The id of the employer that it's checked against.
  employer: Int? = none,
  registered: Month? = none,
}

pub Statement is Json

// Where the caret goes after an edit: in this paragraph, after this text.
pub data Caret { paragraph: Int, after: Text }

pub fn Statement.new(id: Int, name: Str, text: Str) -> Statement {
  texts = paragraphs_in(text.trim())
  Statement {
    id,
    name,
    paragraphs: List.filled_by(texts.size, at => Paragraph { id: at, text: texts[at] }),
  }
}

// Blank lines divide paragraphs. Text from a word processor has none, so a line of prose that ends
// with a full stop ends its paragraph too. The lines of a résumé stay together.
fn paragraphs_in(text: Str) -> List<Text> {
  var blocks: List<List<Text>> = [[]], is_ended = false
  for at, line in text.replace("\r\n", "\n").split('\n').list() {
    if at > 0 and line.is_blank() {
      is_ended = true
      continue
    }

    if is_ended { blocks.push([]) }
    is_ended = false
    edit parts = blocks[blocks.size - 1]
    if parts.last() is some(last) and not last.trim().ends_with(".") {
      parts[parts.size - 1].add("\n{line}")
    } else {
      parts.push(line)
    }
  }

  blocks.flat_map(parts => with_resume_joined(parts))
}

fn with_resume_joined(parts: [Text]) -> List<Text> {
  from = start_of_resume(parts) else return parts
  parts[..from] + [parts[from..].join("\n")]
}

pub fn Statement.title(self) -> Text {
  if @name.is_blank() { "Unnamed statement" } else { @name.trim() }
}

pub fn Statement.text(self) -> Text {
  @paragraphs.filter(it => not it.text.is_blank()).map(it => Text(it.text.trim())).join("\n\n")
}

pub fn Statement.position_of(self, id: Int) -> Int? { @paragraphs.find_where(it => it.id == id) }

pub fn Statement.write(edit self, id: Int, text: Str) {
  if @position_of(id) is some(at) { @paragraphs[at].text = text }
}

// Puts a new paragraph after the one that has this id, or at the end if there's none.
pub fn Statement.add_after(edit self, id: Int?, text: Str) -> Caret {
  at = @paragraphs.find_where(it => it.id == id) else (@paragraphs.size - 1)
  fresh = (@paragraphs.map(it => it.id).max() else 0) + 1
  @paragraphs.insert(at + 1, Paragraph { id: fresh, text })
  Caret { paragraph: fresh, after: text }
}

// Replaces the selected bytes of a paragraph with a break.
pub fn Statement.split(edit self, id: Int, selection: (Int, Int)) -> Caret? {
  @splice(id, selection, ["", ""])
}

pub fn Statement.paste(edit self, id: Int, selection: (Int, Int), text: Str) -> Caret? {
  @splice(id, selection, paragraphs_in(text))
}

fn Statement.splice(edit self, id: Int, selection: (Int, Int), texts: List<Text>) -> Caret? {
  whole = copy @paragraphs[try @position_of(id)].text
  (before, after) = (try whole.slice(0, selection.0), try whole.slice(selection.1, whole.size))
  var caret = Caret { paragraph: id, after: before + texts[0] }
  @write(id, caret.after)
  for text in texts[1..] { caret = @add_after(caret.paragraph, text) }
  @write(caret.paragraph, caret.after + after)
  caret
}

pub fn Statement.join_with_previous(edit self, id: Int) -> Caret? {
  at = try @position_of(id)
  if at == 0 { return none }
  removed = @paragraphs.remove(at)
  edit previous = @paragraphs[at - 1]
  caret = Caret { paragraph: previous.id, after: previous.text }
  previous.text.add(removed.text)
  caret
}

// The last paragraph is only emptied, so that there's always somewhere to type.
pub fn Statement.remove(edit self, id: Int) {
  if @paragraphs.size == 1 { @write(id, "") } else { @paragraphs.retain(it => it.id != id) }
}
