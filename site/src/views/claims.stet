// Each claim that the statement makes, and whether its jobs bear it out.
import icons { Icon }
import ../desk
import ../findings
import ../review/checks { Check, Status }
import ../review/wording
import ../rules/history { Total }

pub view Claims() {
  <section class="panel padded" aria-label="Claims">
    <h2>"Claims" <small>"Judged by the lowest total"</small></h2>
    if findings.claims.is_empty() {
      <p class="note">
        "Write something like “I have over four years in intensive care”, and it will be tested here."
      </p>
    }
    for at, check in findings.claims key at { <Claim check={check}/> }
  </section>
}

view Claim(check: Check) {
  status = check.status()

  <article class="claim is-{status.name}">
    <header>
      <strong class="verdict"><StatusIcon status={status}/>{status.label}</strong>
      if check.outcome is some(outcome) {
        <span class="subject">{wording.subject_of(outcome)}</span>
      }
    </header>
    <button class="plain quote" on.click={desk.go_to(check.paragraph, check.span.to)}>
      "“{check.quote}”"
    </button>
    if check.outcome is some(outcome) {
      <Meter total={outcome.total} needed={check.needed}/>
      <p class="note">{wording.reason_for(outcome, check.needed)}</p>
    } else if findings.story.passage(check.paragraph) is some(passage) {
      <p class="note">"{wording.why_unchecked(check, passage)} Check this one by hand."</p>
    }
  </article>
}

pub view StatusIcon(status: Status) {
  match status {
    :supported => <Icon name={icons.circle_check}/>
    :undecided => <Icon name={icons.circle_dashed}/>
    :unsupported => <Icon name={icons.circle_x}/>
    :unchecked => <Icon name={icons.circle_minus}/>
  }
}

// The amount is met when the solid part reaches the line.
pub view Meter(total: Total, needed: Int) {
  percent_a_month = 90.0 / F64(max(total.highest, needed))

  <div class="meter" aria-hidden="true">
    <div class="highest" style.width="{F64(total.highest) * percent_a_month}%"></div>
    <div class="lowest" style.width="{F64(total.lowest) * percent_a_month}%"></div>
    <div class="needed" style.width="{F64(needed) * percent_a_month}%"></div>
  </div>
}
