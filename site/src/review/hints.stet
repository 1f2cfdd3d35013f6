// Decides which hints are shown under a paragraph. No earlier stage withdraws one.
import ../reading/hints { Hint }
import ../reading/paragraph { Settlement }
import ../rules/entry { Scope, Ward }
import ../rules/history { History }
import ../rules/months { Run }
import ./story { Passage, Story }

// First come the paragraph's own, unless the rest of the statement has overtaken them. Then come
// those on what that settled, and last those on what the paragraph does to the totals.
pub fn hints_on(story: Story, passage: Passage) -> List<Hint> {
  settlements = passage.reading.settlements
  var hints = passage.reading.hints.filter(hint => not settlements.any(it => overtakes(it, hint)))
  for at, settlement in settlements {
    is_repeated = settlements[at + 1..].has(settlement)
    if not is_repeated and hint_about(settlement) is some(hint) { hints.push(hint) }
  }

  hints + hints_on_totals(story.history, passage)
}

fn overtakes(settlement: Settlement, hint: Hint) -> Bool {
  match settlement {
    :resignation_used(date) => hint is :unread(_, span) and span == date
    :leave_off_every_total | :leave_from_last_job => hint == :undated_leave
    :leave_stretched(date) | :move_stretched(date) => hint == :only_a_year(date)
    :left_out(_) => false
  }
}

fn hint_about(settlement: Settlement) -> Hint? {
  match settlement {
    :resignation_used(_) => none
    :leave_off_every_total => :leave_off_every_total
    :leave_from_last_job => :leave_from_last_job
    :leave_stretched(date) => :open_leave(date)
    :move_stretched(date) => :open_move(date)
    :left_out(date) => :unread(:no_end, date)
  }
}

// These say why some months are missing from a lowest total, wherever their job is told.
fn hints_on_totals(history: History, passage: Passage) -> List<Hint> {
  var hints = List<Hint>()
  for stint in passage.reading.stints {
    entry = stint.entry
    if entry.activity == :personal
        and history.may_be_away_from_job(entry)
        and relies_on(history, entry.period.reach(), Scope {}) {
      hints.push_unique(:personal_time)
    }

    if entry.may_be_practice() and entry.pay == :partly_unpaid { hints.push_unique(:partly_unpaid) }

    date = stint.date_span() else continue
    away = Run(entry.period.start.first + 1, entry.period.end.last)
    for ward in Ward.all {
      scope = Scope { wards: [ward] }
      if history.moves_away(entry, scope) and relies_on(history, away, scope) {
        hints.push(:moved_away(date, ward))
      }
    }
  }

  hints
}

fn relies_on(history: History, months: Run, scope: Scope) -> Bool {
  history.entries.any(job => {
    job.surely_counts(scope) and not job.period.relied_on().shared_with(months).is_empty()
  })
}
