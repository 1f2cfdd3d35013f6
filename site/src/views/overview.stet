// The head of the page: whose statement it is, its main figures, and the career at a glance.
import ../desk
import ../findings
import ../review/wording
import ../rules/entry { Scope }
import ../rules/months { Run, in_brief }
import ./ribbon { Ribbon }

pub view Overview() {
  <section class="overview panel padded" aria-label="Career at a glance">
    <header>
      <input
        id="name"
        aria-label="Nurse's name"
        placeholder="Nurse's name"
        autocomplete="off"
        value={desk.open.name}
        on.input={desk.rename(value)}
      />
      <Figures/>
    </header>
    if findings.story.sources.is_empty() {
      <p class="invitation">
        "The timeline appears as you write. Try: "
        <q>"From March 2019 to June 2023 I worked in the ICU, 40 hours a week."</q>
      </p>
    } else {
      <Ribbon/>
    }
  </section>
}

view Figures() {
  live practice = findings.story.history.total(Scope {})
  live unexplained = months_in(findings.unexplained)
  live doubtful = months_in(findings.doubtful)

  <dl>
    <div>
      <dt>"Nursing practice"</dt>
      <dd>{wording.range_in_brief(@practice.lowest, @practice.highest)}</dd>
    </div>
    <div class.is-unsupported={@unexplained > 0}>
      <dt>"Unexplained"</dt><dd>{figure(@unexplained)}</dd>
    </div>
    <div class.is-undecided={@doubtful > 0}>
      <dt>"Possibly a gap"</dt><dd>{figure(@doubtful)}</dd>
    </div>
    <div><dt>"In two jobs"</dt><dd>{figure(months_in(findings.doubled))}</dd></div>
  </dl>
}

fn months_in(runs: [Run]) -> Int { runs.sum(run => run.length()) }

fn figure(count: Int) -> Text {
  if count == 0 { "None" } else { in_brief(count) }
}
