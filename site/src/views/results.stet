// A requirement's result is drawn as the claim's status that's like it.
import ../review/checks { Status }
import ../rules/requirement { Result }
import ./claims { StatusIcon }

pub table look_of(result: Result) -> Status {
  :met         => :supported
  :not_yet_met => :undecided
  :not_met     => :unsupported
}

pub view Badge(result: Result) {
  look = look_of(result)

  <strong class="result is-{look.name}"><StatusIcon status={look}/>{result.label}</strong>
}
