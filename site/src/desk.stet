// The page's state: the saved statements and employers, the open statement, and its undo history.
import json { Json }
import storage
import extra/undo { History }
import ./employer { Employer }
import ./rules/months { Month }
import ./rules/requirement { Requirement }
import ./sample
import ./statement { Caret, Statement }

// Keys that come closer together than this are undone as one step.
const typing_pause = 2s

// The newest statement is first. Every id below `used_below` has been given out.
data Shelf {
  statements: List<Statement>,
  used_below: Int = 1,
  employers: List<Employer> = [],
  // How many employers have ever been added. Each takes the next number as its id.
  employers_added: Int = 0,
}

Shelf is Json

fn Shelf.next_id(self) -> Int {
  claim every statement in @statements { statement.id < result }

  max(@used_below, (@statements.map(it => it.id).max() else 0) + 1)
}

fn Shelf.remove(edit self, id: Int) {
  claim @statements == (old @statements).filter(it => it.id != id)

  // No id is given out again, since another tab may still be asking about it.
  claim @next_id() >= (old self).next_id()

  @used_below = @next_id()
  @statements.retain(it => it.id != id)
}

fn Shelf.add(edit self, take statement: Statement) -> Int {
  fresh = @next_id()
  @statements.insert(0, Statement { ..statement, id: fresh })
  fresh
}

fn Shelf.add_employer(edit self, name: Str, requirements: [Requirement]) -> Int {
  @employers_added += 1
  @employers.push(Employer { id: @employers_added, name, requirements })
  @employers_added
}

// One that another tab has deleted meanwhile is added again, so that the edit isn't lost.
fn Shelf.save_employer(edit self, id: Int?, name: Str, requirements: [Requirement]) {
  match @employers.find_where(it => it.id == id) {
    some(at) => @employers[at] = Employer { ..@employers[at], name, requirements }
    none => _ = @add_employer(name, requirements)
  }
}

fn Shelf.remove_employer(edit self, id: Int) {
  claim @employers == (old @employers).filter(it => it.id != id)
  claim @employers_added == old @employers_added

  // Every statement is kept as it was, except that none has this employer.
  claim @statements.size == (old @statements).size and every at, before in old @statements {
    @statements[at] == Statement { ..before, employer: @statements[at].employer }
      and (@statements[at].employer is none) == (before.employer is none or before.employer == id)
      and (@statements[at].employer is none or @statements[at].employer == before.employer)
  }

  @employers.retain(it => it.id != id)
  for edit statement in @statements {
    if statement.employer == id { statement.employer = none }
  }
}

// The example's employer is added too, unless it's there already.
fn Shelf.add_example(edit self) -> Int {
  known = @employers.first_where(it => it.name == sample.employer_name)?.id
  picked = known else @add_employer(sample.employer_name, sample.requirements)
  @add(Statement {
    ..Statement(0, sample.name, sample.text),
    employer: picked,
    registered: sample.registered,
  })
}

fn first_shelf() -> Shelf {
  var first = Shelf { statements: [] }
  _ = first.add_example()
  first
}

live shelf = storage.slot(
  "statements",
  first_shelf(),
  area: :unsent,
  // Undo would otherwise erase what another tab has written.
  on.outside_change: forget_steps(),
)

// Each tab has its own open statement.
live open_id = storage.slot("open", 0, area: :session)

var steps = History<Statement>.new(max_steps: 200)
var last_key: (Int, Moment)? = none

pub live statements = @shelf.value.statements

pub live open = @statements.first_where(it => it.id == @open_id.value)
  else @statements.first()
  else Statement(@shelf.value.next_id(), "", "")

pub live employers = @shelf.value.employers
pub live employer = @employers.first_where(it => it.id == @open.employer)

pub live can_undo = @steps.can_undo()
pub live can_redo = @steps.can_redo()

// This holds the tab to the statement that it's showing, even if another tab adds a newer one.
task remember_open_statement {
  restart on @open.id

  @open_id.set(@open.id)
}

pub fn switch_to(id: Int) {
  @open_id.set(id)
  forget_steps()
}

pub fn create() {
  switch_to(@shelf.change(shelf => shelf.add(Statement(0, "", ""))))
}

pub fn create_example() { switch_to(@shelf.change(shelf => shelf.add_example())) }

pub fn delete(id: Int) {
  @shelf.change(shelf => shelf.remove(id))
  forget_steps()
}

// With no id, it adds one.
pub fn save_employer(id: Int?, name: Str, requirements: [Requirement]) {
  @shelf.change(shelf => shelf.save_employer(id, name, requirements))
}

pub fn delete_employer(id: Int) { @shelf.change(shelf => shelf.remove_employer(id)) }

fn save(changed: Statement) {
  @shelf.change(shelf => {
    match shelf.statements.find_where(it => it.id == changed.id) {
      some(at) => shelf.statements[at] = changed
      none => shelf.statements.insert(0, changed)
    }
  })
}

fn forget_steps() {
  @steps.clear()
  @last_key = none
}

// Edits the open statement, as one step that can be undone.
pub fn change(make_change: fn(edit Statement)) {
  var changed = copy @open
  @steps.change(edit changed, make_change)
  @last_key = none
  save(changed)
}

// The same for an edit that says where the caret goes.
pub fn change_at_caret(make_change: fn(edit Statement) -> Caret?) {
  var caret: Caret? = none
  change(it => caret = make_change(edit it))
  if caret is some(place) { move_caret(place) }
}

pub fn move_caret(caret: Caret) {
  Window.focus("text-{caret.paragraph}")
  Window.place_caret("text-{caret.paragraph}", caret.after)
}

// Puts the caret this many bytes into a paragraph.
pub fn go_to(paragraph: Int, offset: Int) {
  at = @open.position_of(paragraph) else return
  move_caret(Caret { paragraph, after: @open.paragraphs[at].text.first_bytes(offset) })
}

pub fn type_in(paragraph: Int, text: Str) {
  now = Clock.now()
  is_same_burst = @last_key is some((id, then)) and id == paragraph and now - then < typing_pause
  if not is_same_burst { @steps.record(@open) }
  @last_key = (paragraph, now)

  var changed = copy @open
  changed.write(paragraph, text)
  save(changed)
}

pub fn rename(name: Str) { save(Statement { ..@open, name }) }

pub fn pick_employer(id: Int?) { save(Statement { ..@open, employer: id }) }

pub fn set_registration(month: Month?) { save(Statement { ..@open, registered: month }) }

pub fn undo() {
  var earlier = copy @open
  if @steps.undo(edit earlier) { restore(earlier) }
}

pub fn redo() {
  var later = copy @open
  if @steps.redo(edit later) { restore(later) }
}

// Only the paragraphs have steps, so the name, the employer and the registration stay as they are.
fn restore(version: Statement) {
  @last_key = none
  save(Statement { ..@open, paragraphs: version.paragraphs })
}
