// The open statement's employer, and how the statement does against each of its requirements.
import icons { Icon }
import ../desk
import ../findings
import ../review/assessments { Assessment }
import ../review/checks { Status }
import ../review/wording
import ../rules/requirement { Result }
import ./claims { Meter, StatusIcon }
import ./employers { Employers }
import ./registration { Registration }

pub view Requirements() {
  var shows_employers = false

  <section class="panel padded" class.screen-only={desk.employer is none} aria-label="Requirements">
    <h2>"Requirements" <small class="print-only">{desk.employer?.name else ""}</small></h2>
    <div class="choices">
      <label class="screen-only">
        "Employer"
        <select value={desk.employer?.id} on.change={desk.pick_employer(value)}>
          <option value="">"None"</option>
          for employer in desk.employers { <option value={employer.id}>{employer.name}</option> }
        </select>
      </label>
      <Registration key={desk.open.id}/>
    </div>
    <div class="row screen-only">
      <button class="small" on.click={@shows_employers = true}>
        <Icon name={icons.hospital}/>"Employers"
      </button>
    </div>
    if desk.employer is none {
      <p class="note">"Pick an employer to check this statement against its requirements."</p>
    } else if findings.assessments.is_empty() {
      <p class="note">"This employer has no requirements yet."</p>
    }
    for at, found in findings.assessments key at { <Card found={found}/> }
  </section>
  if @shows_employers { <Employers on.close={@shows_employers = false}/> }
}

// A result is drawn as the claim's status that's like it.
pub table look_of(result: Result) -> Status {
  :met         => :supported
  :not_yet_met => :undecided
  :not_met     => :unsupported
}

view Card(found: Assessment) {
  look = look_of(found.result)

  <article class="requirement is-{look.name}">
    <strong class="result"><StatusIcon status={look}/>{found.result.label}</strong>
    <h3>{wording.title_of(found.requirement)}</h3>
    if found.requirement is :experience(asked) {
      <Meter total={found.total} needed={asked.needed}/>
    }
    <p class="note">{wording.note_on(found, findings.story.history)}</p>
  </article>
}
