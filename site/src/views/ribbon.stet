// The whole career on one timeline. Each part of it leads to its place in the statement.
import ../desk
import ../findings
import ../review/axis { lanes_of }
import ../review/story { Source }
import ../review/wording
import ./timeline { Band, Bar, Years }

pub view Ribbon() {
  live lanes = lanes_of(findings.story.history.entries)

  <div>
    <div class="ribbon" style.--lanes={(@lanes.max() else 0) + 1}>
      for run in findings.doubled key run.first { <Band class="doubled" months={run}/> }
      for run in findings.doubtful key run.first { <Band class="doubtful" months={run}/> }
      for gap in findings.unexplained key gap.first {
        tip = "Unexplained, {gap.label()}"
        <Band class="unexplained" months={gap}>
          <button
            class="plain"
            aria-label={tip}
            data-tip={tip}
            on.click={Window.focus("explain-{gap.first}")}
          >
            "?"
          </button>
        </Band>
      }
      for at, source in findings.story.sources key at {
        <Segment source={source} lane={@lanes[at]}/>
      }
    </div>
    <Years class="wide-only" most={18}/>
    <Years class="narrow-only" most={6}/>
  </div>
  <ul class="legend">
    <li><i class="sure"></i>"Practice, colored by ward"</li>
    <li><i class="rest"></i>"Study, leave or other"</li>
    <li><i class="possible"></i>"Vague date"</li>
    <li><i class="doubtful"></i>"Possibly a gap"</li>
    <li><i class="unexplained"></i>"Unexplained"</li>
    <li><i class="doubled"></i>"Two jobs, counted once"</li>
  </ul>
}

view Segment(source: Source, lane: Int) {
  entry = source.stint.entry
  passage = findings.story.passage(source.paragraph) else return
  tip = "{entry.label()}, {wording.dates_of(source.stint, passage)}"
  has_core = not entry.period.core().is_empty()
  offset = source.stint.date_span()?.to else 0

  <div class="segment" style.--lane={lane}>
    <Bar entry={entry}/>
    <Band class="handle" months={if has_core { entry.period.core() } else { entry.period.reach() }}>
      <button
        class="plain"
        aria-label={tip}
        data-tip={tip}
        on.click={desk.go_to(source.paragraph, offset)}
      >
        if has_core { <span>{entry.label()}</span> }
      </button>
    </Band>
  </div>
}
