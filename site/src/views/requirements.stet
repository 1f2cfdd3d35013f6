// The open statement's employer, and how the statement does against each of its requirements.
import icons { Icon }
import ../desk
import ../findings
import ../review/assessments { Assessment }
import ../review/wording
import ./claims { Meter }
import ./employers { Employers }
import ./registration { Registration }
import ./results { Badge, look_of }
import ./who_fits { WhoFits }

pub view Requirements() {
  var shows_employers = false
  var shows_fits = false

  <section class="panel padded" class.screen-only={desk.employer is none} aria-label="Requirements">
    <header>
      <h2>"Requirements" <small class="print-only">{desk.employer?.name else ""}</small></h2>
      <label class="screen-only">
        "Employer"
        <select value={desk.employer?.id} on.change={desk.pick_employer(value)}>
          <option value="">"None"</option>
          for employer in desk.employers { <option value={employer.id}>{employer.name}</option> }
        </select>
      </label>
      <Registration key={desk.open.id}/>
      <div class="row screen-only">
        <button class="small" on.click={@shows_employers = true}>
          <Icon name={icons.hospital}/>"Employers"
        </button>
        <button class="small" on.click={@shows_fits = true}>
          <Icon name={icons.user_check}/>"Who fits"
        </button>
      </div>
    </header>
    if desk.employer is not none and findings.assessments.is_empty() {
      <p class="note">"This employer has no requirements yet."</p>
    }
    <div class="cards">
      for at, found in findings.assessments key at { <Card found={found}/> }
    </div>
  </section>
  if @shows_employers { <Employers on.close={@shows_employers = false}/> }
  if @shows_fits { <WhoFits on.close={@shows_fits = false}/> }
}

view Card(found: Assessment) {
  <article class="requirement is-{look_of(found.result).name}">
    <Badge result={found.result}/>
    <h3>{wording.title_of(found.requirement)}</h3>
    if found.requirement is :experience(asked) {
      <Meter total={found.total} needed={asked.needed}/>
    }
    <p class="note">{wording.note_on(found, findings.story)}</p>
  </article>
}
