// The statement itself, a paragraph to a row.
import icons { Icon }
import extra/sortable { Sortable }
import ../desk
import ../statement { Paragraph }
import ./field { Field }

pub view Sheet() {
  <section class="sheet panel" aria-label="Statement">
    <Sortable
      key={desk.open.id}
      items={desk.open.paragraphs}
      id={paragraph => paragraph.id}
      name={paragraph => "paragraph {number_of(paragraph)}"}
      label="Paragraphs"
      by_handle_only={true}
      on.move={desk.change(it => value.apply(edit it.paragraphs, paragraph => paragraph.id))}
    >
      view row(paragraph) { <Row paragraph={paragraph}/> }
    </Sortable>
    <button class="ghost add" on.click={desk.change_at_caret(it => it.add_after(none, ""))}>
      <Icon name={icons.plus}/>"Add a paragraph"
    </button>
  </section>
}

fn number_of(paragraph: Paragraph) -> Int { (desk.open.position_of(paragraph.id) else 0) + 1 }

view Row(paragraph: Paragraph) {
  <div class="passage">
    <Field id={paragraph.id} number={number_of(paragraph)} text={paragraph.text}/>
    <button
      class="ghost icon small remove"
      aria-label="Remove paragraph {number_of(paragraph)}"
      data-tip="Remove this paragraph"
      on.click={desk.change(it => it.remove(paragraph.id))}
    >
      <Icon name={icons.x}/>
    </button>
  </div>
}
