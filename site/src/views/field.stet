// The field that a paragraph is typed in. The fields act together as one document.
import ../desk
import ../findings
import ../review/highlights { stretches_of }
import ../review/story { Passage }
import ../statement { Caret }

pub view Field(passage: Passage, number: Int) {
  (id, text) = (passage.id, passage.text)

  <div class="field">
    <Backdrop passage={passage}/>
    <textarea
      id="text-{id}"
      aria-label="Paragraph {number}"
      placeholder="Describe a job, a course or some time away…"
      value={text}
      on.input={desk.type_in(id, value)}
      on.keydown={if handle_key(id, text, event) { event.prevent_default() }}
      on.paste={paste(id, event)}
    ></textarea>
  </div>
}

// A textarea can't color its own words, so they're highlighted on an invisible copy behind it,
// which also gives the field its height.
view Backdrop(passage: Passage) {
  <div class="backdrop" aria-hidden="true">
    for at, stretch in stretches_of(passage, findings.claims) key at {
      is_asked = findings.asked?.place() == (passage.id, stretch.from)
      match stretch.highlight {
        :plain => "{stretch.text}"
        :date => <mark class="date">{stretch.text}</mark>
        :vague_date => <mark class="vague" class.asked={is_asked}>{stretch.text}</mark>
        :detail => <mark class="detail">{stretch.text}</mark>
        :assertion(status) => <mark class="assertion is-{status.name}">{stretch.text}</mark>
      }
    }
    "\n"
  </div>
}

// Returns false for a key that's left to the browser.
fn handle_key(id: Int, text: Str, key: KeyEvent) -> Bool {
  selection = key.selection else return false
  if key.shift or key.ctrl or key.alt or key.meta { return false }
  match key.key {
    "Enter" => desk.change_at_caret(it => it.split(id, selection))
    "Backspace" if selection == (0, 0) => desk.change_at_caret(it => it.join_with_previous(id))
    "ArrowUp" | "ArrowLeft" if selection == (0, 0) => go_to_neighbor(id, -1)
    "ArrowDown" | "ArrowRight" if selection == (text.size, text.size) => go_to_neighbor(id, 1)
    else => return false
  }

  true
}

fn go_to_neighbor(id: Int, step: Int) {
  at = desk.open.position_of(id) else return
  neighbor = desk.open.paragraphs.get(at + step) else return
  desk.move_caret(Caret {
    paragraph: neighbor.id,
    after: if step < 0 { neighbor.text } else { "" },
  })
}

fn paste(id: Int, pasted: TextEvent) {
  selection = pasted.selection else return
  if not pasted.text.has('\n') { return }
  pasted.prevent_default()
  desk.change_at_caret(it => it.paste(id, selection, pasted.text))
}
