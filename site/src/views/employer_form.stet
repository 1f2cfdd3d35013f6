// The form that adds an employer, or edits one.
import icons { Icon }
import text_search
import unicode
import widgets/combobox { MultiSelect, Option }
import widgets/dialog { AlertDialog }
import ../desk
import ../employer { Employer }
import ../requirement_form { Row, row_for }
import ../rules/entry { Ward }
import ../rules/requirement { Requirement }

pub view EmployerForm(saved: Employer?, on.close) {
  var name: Text = saved?.name else ""
  var rows = rows_of(saved)
  var next_row = saved?.requirements.size else 0

  // Nothing is called wrong until the first try at saving.
  var was_sent = false
  live has_name = not unicode.trim(@name).is_empty()

  fn add_row(is_gap: Bool) {
    @rows.push(Row { id: @next_row, is_gap })
    Window.focus("months-{@next_row}")
    @next_row += 1
  }

  fn save() {
    @was_sent = true
    if not @has_name { return Window.focus("employer-name") }
    var requirements = List<Requirement>()
    for row in @rows {
      requirements.push(row.requirement() catch why {
        if why == :within_last { return Window.focus("within-{row.id}") }
        return Window.focus("months-{row.id}")
      })
    }

    desk.save_employer(saved?.id, unicode.trim(@name), requirements)
    on.close()
  }

  title = if saved is none { "Add an employer" } else { "Edit the employer" }

  <AlertDialog class="roomy" aria-label={title} on.close={on.close()}>
    <form on.submit={save()}>
      <h2>{title}</h2>
      <label>
        "Employer's name"
        <input
          id="employer-name"
          autocomplete="off"
          aria-invalid={@was_sent and not @has_name}
          value={edit @name}
        />
      </label>
      <p class="note refusal" role="alert">
        if @was_sent and not @has_name { "Give the employer a name." }
      </p>
      for at, row in @rows {
        // allow(old-index): a row has a key, by which its place is found again if it moves.
        <Fields
          row={edit @rows[at]}
          number={at + 1}
          is_checked={@was_sent}
          on.remove={@rows.retain(it => it.id != row.id)}
        />
      }
      <div class="row">
        <button type="button" class="small" on.click={add_row(false)}>
          <Icon name={icons.plus}/>"Add experience"
        </button>
        <button type="button" class="small" on.click={add_row(true)}>
          <Icon name={icons.plus}/>"Add a gap limit"
        </button>
      </div>
      <footer>
        <button type="button" on.click={on.close()}>"Cancel"</button>
        <button class="primary">"Save"</button>
      </footer>
    </form>
  </AlertDialog>
}

fn rows_of(saved: Employer?) -> List<Row> {
  employer = saved else return []
  List.filled_by(employer.requirements.size, at => row_for(at, employer.requirements[at]))
}

view Fields(edit row: Row, number: Int, is_checked: Bool, on.remove) {
  live refusal = if is_checked { @row.refusal() } else { none }

  <div class="fields" role="group" aria-label="Requirement {number}">
    <header>
      <h3>"{number}. {if @row.is_gap { "Gap limit" } else { "Experience" }}"</h3>
      <button
        type="button"
        class="ghost icon small"
        aria-label="Remove requirement {number}"
        on.click={on.remove()}
      >
        <Icon name={icons.x}/>
      </button>
    </header>
    <div class="numbers">
      <label>
        if @row.is_gap { "Longest gap, in months" } else { "Months needed" }
        <input
          id="months-{@row.id}"
          inputmode="numeric"
          autocomplete="off"
          aria-invalid={@refusal is some(:amount | :gap)}
          value={edit @row.months}
        />
      </label>
      if not @row.is_gap {
        <label>
          "Within the last … months"
          <input
            id="within-{@row.id}"
            inputmode="numeric"
            autocomplete="off"
            placeholder="Any time"
            aria-invalid={@refusal == :within_last}
            value={edit @row.within_last}
          />
        </label>
      }
    </div>
    <p class="note refusal" role="alert">
      if @refusal is some(why) { {why.advice} }
    </p>
    if not @row.is_gap {
      <Wards wards={edit @row.scope.wards} id={@row.id}/>
      <div class="row options">
        <label><input type="checkbox" checked={edit @row.scope.is_full_time}/>"Full-time"</label>
        <label><input type="checkbox" checked={edit @row.scope.is_paid}/>"Paid"</label>
        <label>
          <input type="checkbox" checked={edit @row.scope.is_after_registration}/>
          "After registration"
        </label>
        <label><input type="checkbox" checked={edit @row.scope.is_continuous}/>"Continuous"</label>
      </div>
    }
  </div>
}

view Wards(edit wards: List<Ward>, id: Int) {
  var search = ""
  live offered = Ward.all.filter(ward => text_search.contains(ward.label, @search))

  <div class="wards">
    <label for="wards-{id}">"Wards, added together"</label>
    <MultiSelect
      id="wards-{id}"
      placeholder={if @wards.is_empty() { "All nursing" } else { "" }}
      no_options="No other ward has that name."
      chosen={@wards.map(option_for)}
      options={@offered.map(option_for)}
      on.search={@search = value}
      on.change={@wards = value.filter_map(option => Ward.from_name(option.value))}
    />
  </div>
}

fn option_for(ward: Ward) -> Option { Option { value: ward.name, label: ward.label } }
