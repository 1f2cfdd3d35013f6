// The parts that the timelines are drawn from.
import ../findings
import ../rules/entry { Entry }
import ../rules/months { Run }

const plain_nursing_hue = 245

// A box that covers some months of the timeline that it's in.
pub view Band(months: Run, children: view(), ...div) {
  place = findings.axis.place(months)
  if place.width > 0.0 {
    <div class="band" style.left="{place.left}%" style.width="{place.width}%" ...>children()</div>
  }
}

// The months that are sure are solid, and those that are only possible are hatched.
pub view Bar(entry: Entry) {
  <div
    class="bar is-{entry.activity.name}"
    class.part-time={entry.load == :part_time}
    style.--hue={entry.wards.first()?.hue else plain_nursing_hue}
  >
    <Band class="reach" months={entry.period.reach()}/>
    <Band class="core" months={entry.period.core()}/>
  </div>
}

pub view Years(most: Int, ...div) {
  <div class="years" aria-hidden="true" ...>
    for tick in findings.axis.ticks(most) { <span style.left="{tick.left}%">"{tick.year}"</span> }
  </div>
}
