// The prompt that asks for the exact month of a vague date.
import icons { Icon }
import widgets/toasts
import ../desk
import ../findings
import ../review/doubts { Doubt, pin }
import ../review/wording
import ../rules/months { Month, abbreviation, full_name, month_of, year_of }

// A longer list would push the claims out of sight.
const listed_at_first = 3

pub view Pins() {
  var lists_all = false
  live count = findings.vague_dates.size

  <section class="panel padded screen-only" aria-label="Dates to pin down" tabindex="-1">
    <h2>"Dates to pin down"</h2>
    if @count == 0 {
      <p class="note">"None. A start or an end such as “early 2020” would be listed here."</p>
    }
    for at, doubt in findings.vague_dates key doubt.place() {
      if at < listed_at_first or @lists_all or doubt == findings.asked { <Item doubt={doubt}/> }
    }
    if @count > listed_at_first {
      <button class="ghost small" on.click={@lists_all = not @lists_all}>
        if @lists_all { "Show fewer" } else { "Show all {@count}" }
      </button>
    }
  </section>
}

view Item(doubt: Doubt) {
  is_asked = doubt == findings.asked

  <div class="doubt" class.asked={is_asked}>
    <button class="plain" aria-expanded={is_asked} on.click={findings.ask_about(doubt)}>
      <Icon name={icons.pin}/>
      <q>{doubt.quote}</q>
      <small>"{doubt.subject}, {doubt.edge.name}"</small>
    </button>
    if is_asked { <Question doubt={doubt}/> }
  </div>
}

view Question(doubt: Doubt) {
  (first_year, last_year) = (year_of(doubt.window.first), year_of(doubt.window.last))

  <p class="question">
    <strong>"Which month did it {doubt.edge.name}? "</strong>{wording.stakes_of(doubt)}
  </p>
  for year in first_year..=last_year {
    <div class="months" role="group" aria-label="{year}">
      if first_year < last_year { <small>"{year}"</small> }
      for number in 1..=12 {
        month = month_of(year, number)
        <button
          class="small"
          aria-label={full_name(month)}
          disabled={not doubt.window.has(month)}
          on.click={answer(doubt, month)}
        >
          {abbreviation(month)}
        </button>
      }
    </div>
  }
}

fn answer(doubt: Doubt, month: Month) {
  desk.change(it => pin(edit it, doubt, month))
  toasts.show("“{doubt.quote}” now reads “{full_name(month)}”.")
}
