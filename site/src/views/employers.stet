// The list of employers, from which one is added, edited or deleted.
import icons { Icon }
import widgets/dialog { Dialog }
import ../desk
import ../employer { Employer }
import ./employer_form { EmployerForm }

pub view Employers(on.close) {
  var is_adding = false
  var edited: Employer? = none

  <Dialog class="roomy" aria-label="Employers" on.close={on.close()}>
    <div class="stack">
      <h2>"Employers"</h2>
      if desk.employers.is_empty() {
        <p class="note">
          "There are none yet. Add one, and any statement can be checked against it."
        </p>
      }
      <ul class="list">
        for employer in desk.employers {
          <li>
            <div>
              {employer.name}
              <small>{employer.requirements.size.with_noun("requirement", "requirements")}</small>
            </div>
            <button
              class="ghost icon"
              aria-label="Edit {employer.name}"
              on.click={@edited = employer}
            >
              <Icon name={icons.pencil}/>
            </button>
            <button
              class="ghost icon"
              aria-label="Delete {employer.name}"
              on.click={ask_to_delete(employer.id, employer.name)}
            >
              <Icon name={icons.trash_2}/>
            </button>
          </li>
        }
      </ul>
      <div class="row">
        <button class="primary" on.click={@is_adding = true}>
          <Icon name={icons.plus}/>"Add an employer"
        </button>
        <button class="end" on.click={on.close()}>"Close"</button>
      </div>
    </div>
  </Dialog>
  if @is_adding or @edited is not none {
    <EmployerForm
      key={@edited?.id}
      saved={@edited}
      on.close={(@is_adding, @edited) = (false, none)}
    />
  }
}

action ask_to_delete(id: Int, name: Text) {
  skip if running

  is_sure = await dialog.confirm(
    "Delete “{name}”?",
    detail: "Its statements are kept, with no employer picked. This can't be undone.",
    accept: "Delete",
    is_destructive: true,
  )
  if is_sure { desk.delete_employer(id) }
}
