// What's drawn beside a paragraph: a thin timeline for each period in it.
import ../findings
import ../reading/stints { Stint }
import ../review/story { Passage }
import ../review/wording
import ./timeline { Band, Bar }

pub view Margin(passage: Passage) {
  <div class="margin">
    for at, stint in passage.reading.stints key at { <Strip stint={stint} passage={passage}/> }
  </div>
}

view Strip(stint: Stint, passage: Passage) {
  entry = stint.entry
  is_unfinished = entry.period.end.last > findings.today

  <div class="strip">
    <p>
      <strong class="what">{entry.label()}</strong>
      <span class="hours">
        if entry.may_be_practice() {
          {stint.hours?.label else "hours not given"}
          if entry.pay != :paid { ", {entry.pay.label}" }
        } else {
          "not practice"
        }
      </span>
    </p>
    <div class="track">
      for gap in findings.unexplained key gap.first { <Band class="hole" months={gap}/> }
      <Bar entry={entry}/>
    </div>
    <p>
      <span class="when">{wording.dates_of(stint, passage)}</span>
      <span class="length">
        if is_unfinished { "counted up to now" } else { {wording.length_of(stint)} }
      </span>
    </p>
  </div>
}
