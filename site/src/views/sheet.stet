// The statement itself, a paragraph to a row.
import icons { Icon }
import extra/sortable { Sortable }
import ../desk
import ../findings
import ../review/story { Passage }
import ./field { Field }
import ./margin { Margin }
import ./notes { Notes }
import ./timeline { Years }

pub view Sheet() {
  <section class="sheet panel" aria-label="Statement">
    <header>
      <h2>"Statement" <small class="screen-only">"Write it as you would say it."</small></h2>
      <Years most={5} class="scale"/>
    </header>
    <Sortable
      key={desk.open.id}
      items={findings.story.passages}
      id={passage => passage.id}
      name={passage => "paragraph {number_of(passage)}"}
      label="Paragraphs"
      by_handle_only={true}
      on.move={desk.change(it => value.apply(edit it.paragraphs, paragraph => paragraph.id))}
    >
      view row(passage) { <Row passage={passage}/> }
    </Sortable>
    <button
      class="ghost add screen-only"
      on.click={desk.change_at_caret(it => it.add_after(none, ""))}
    >
      <Icon name={icons.plus}/>"Add a paragraph"
    </button>
  </section>
}

fn number_of(passage: Passage) -> Int { (desk.open.position_of(passage.id) else 0) + 1 }

view Row(passage: Passage) {
  <div class="passage">
    <Field passage={passage} number={number_of(passage)}/>
    <Margin passage={passage}/>
    <Notes passage={passage}/>
    <button
      class="ghost icon small remove screen-only"
      aria-label="Remove paragraph {number_of(passage)}"
      data-tip="Remove this paragraph"
      on.click={desk.change(it => it.remove(passage.id))}
    >
      <Icon name={icons.x}/>
    </button>
  </div>
}
