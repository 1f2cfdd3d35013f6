// The prompt that asks for the exact month of a vague date.
import icons { Icon }
import widgets/toasts
import ../desk
import ../findings
import ../review/doubts { Doubt, pin }
import ../review/wording
import ../rules/months { Month, abbreviation, full_name, month_of, year_of }

pub view Pins() {
  // The paragraph and the offset of a date that was chosen over the first.
  var chosen: (Int, Int)? = none
  live asked = findings.vague_dates.find_where(it => (it.paragraph, it.span.from) == @chosen) else 0

  <section class="panel padded screen-only" aria-label="Dates to pin down" tabindex="-1">
    <h2>"Dates to pin down"</h2>
    if findings.vague_dates.is_empty() {
      <p class="note">"None. A date such as “2019” or “early 2020” would be listed here."</p>
    }
    for at, doubt in findings.vague_dates key (doubt.paragraph, doubt.span.from) {
      <div class="doubt" class.asked={at == @asked}>
        <button
          class="plain"
          aria-expanded={at == @asked}
          on.click={@chosen = (doubt.paragraph, doubt.span.from)}
        >
          <Icon name={icons.pin}/>
          <q>{doubt.quote}</q>
          <small>"{doubt.subject}, {doubt.edge.name}"</small>
        </button>
        if at == @asked { <Question doubt={doubt}/> }
      </div>
    }
  </section>
}

view Question(doubt: Doubt) {
  (first_year, last_year) = (year_of(doubt.window.first), year_of(doubt.window.last))

  <p class="question">
    <strong>"Which month did it {doubt.edge.name}? "</strong>{wording.stakes_of(doubt)}
  </p>
  for year in first_year..=last_year {
    <div class="months" role="group" aria-label="{year}">
      if first_year < last_year { <small>"{year}"</small> }
      for number in 1..=12 {
        month = month_of(year, number)
        <button
          class="small"
          aria-label={full_name(month)}
          disabled={not doubt.window.has(month)}
          on.click={answer(doubt, month)}
        >
          {abbreviation(month)}
        </button>
      }
    </div>
  }
}

fn answer(doubt: Doubt, month: Month) {
  desk.change(it => pin(edit it, doubt, month))
  toasts.show("“{doubt.quote}” now reads “{full_name(month)}”.")
}
