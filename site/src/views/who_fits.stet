// Every saved statement against one employer, with those that fit it best first.
import fields
import locale
import extra/data_table { Footer, Query, Table, column }
import widgets/dialog { Dialog }
import ../desk
import ../findings
import ../review/fits { ranked }
import ../rules/months { Month, full_name }
import ../rules/requirement { Requirement, Result }
import ./employer_form { EmployerForm }
import ./results { Badge }

const usual = Query {}

data Line { id: Int, name: Text, met: Int, result: Result, ready_in: Month? }
pub Line is fields.Fields

pub view WhoFits(on.close) {
  var chosen = desk.employer?.id
  var is_editing = false
  live employer = desk.employers.first_where(it => it.id == @chosen) else desk.employers.first()

  <Dialog class="roomy" aria-label="Who fits" on.close={on.close()}>
    <div class="stack">
      <h2>"Who fits"</h2>
      if @employer is some(employer) {
        <select aria-label="Employer to fit" value={employer.id} on.change={@chosen = value}>
          for each_one in desk.employers { <option value={each_one.id}>{each_one.name}</option> }
        </select>
        if employer.requirements.is_empty() {
          <p class="note">"This employer has no requirements yet. Add some to see who fits."</p>
        } else {
          <Ranking requirements={employer.requirements} on.open={on.close()}/>
        }
      } else {
        <p class="note">"Add an employer and its requirements to see who fits."</p>
      }
      <div class="row">
        <button on.click={@is_editing = true}>
          if @employer is none { "Add an employer" } else { "Edit its requirements" }
        </button>
        <button class="end" on.click={on.close()}>"Close"</button>
      </div>
    </div>
  </Dialog>
  if @is_editing {
    <EmployerForm key={@employer?.id} saved={@employer} on.close={@is_editing = false}/>
  }
}

view Ranking(requirements: [Requirement], on.open) {
  live by_name = {
    var statements = copy desk.statements
    locale.sort_by(edit statements, it => it.title())
    statements
  }

  live lines = ranked(@by_name, requirements, findings.today).map(fit => Line {
    id: fit.id,
    name: fit.name,
    met: fit.met,
    result: fit.worst,
    ready_in: fit.ready_in,
  })

  live columns = [
    column("name", "Nurse", sortable: false),
    column("met", "Meets", sortable: false, numeric: true),
    column("result", "Overall", sortable: false),
  ]
  live table = data_table.table(@lines, it => "{it.id}", @columns)

  fn open(id: Int) {
    desk.switch_to(id)
    on.open()
  }

  <Table table={@table} label="Statements by fit" empty="No statement is saved yet." cards={false}>
    view cell(line, field) {
      match field {
        "name" => <button class="link" on.click={open(line.id)}>{line.name}</button>
        "met" => "{line.met} of {requirements.size}"
        else => {
          <Badge result={line.result}/>
          if line.ready_in is some(month) {
            <p class="note ready">"Ready in {full_name(month)}"</p>
          }
        }
      }
    }
  </Table>
  if @lines.size > usual.page_size { <Footer table={@table}/> }
}
