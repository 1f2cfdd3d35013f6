// Lengths of time that are more than a whole number and a unit.
import ./helpers { check_of, icu_months, status_of }

const four_years = "I worked in the ICU from January 2019 to December 2022."

test "four years don't support a claim of more" {
  amount = each("4 1/2 years", "6 years, 3 months", "in excess of four years", "5 yrs.")
  expect status_of(four_years, "{amount} in the ICU") == :unsupported
}

test "a job of two or three years is sure of only two" {
  expect icu_months("I worked in the ICU for two or three years from January 2019.") == (24, 36)
}

type Years = Int where 1 <= it <= 9
type Months = Int where 1 <= it <= 11

test "every part of an amount counts, in a claim and in a job" (years: Years, months: Months) {
  for (amount, extra) in [
    ("{years} 1/2 years", 6),
    ("{years}-1/2 years", 6),
    ("{years}½ years", 6),
    ("{years} and one half years", 6),
    ("{years} and 3/4 years", 9),
    ("{years} and a quarter years", 3),
    ("{years} years, {months} months", months),
    ("{years} years plus {months} months", months),
    ("{years} yrs. & {months} mos.", months),
  ] {
    whole = years * 12 + extra
    expect (amount, check_of(four_years, "{amount} in the ICU").needed) == (amount, whole)
    job = "I worked in the ICU for {amount} from January 2010."
    expect (job, icu_months(job)) == (job, (whole, whole))
  }
}

test "a claim needs the same however it says 'over' or 'at least'" (years: Years) {
  for words in ["in excess of", "greater than", "above", ">", "experience exceeding"] {
    expect check_of(four_years, "{words} {years} years in the ICU").needed == years * 12 + 1
  }

  for words in ["no less than", "not less than", "no fewer than", "a minimum of"] {
    expect check_of(four_years, "{words} {years} years in the ICU").needed == years * 12
  }
}

test "a length with two ends may be either" (least: Months, more: Months) {
  most = least + more
  for length in [
    "{least}-{most} months",
    "{least} to {most} months",
    "{least} or {most} months",
    "between {least} and {most} months",
    "{least} months to {most} months",
  ] {
    job = "I worked in the ICU for {length} from January 2010."
    expect (job, icu_months(job)) == (job, (least, most))
    leave = "{four_years} I took {length} of leave."
    expect (leave, icu_months(leave)) == (leave, (48 - most, 48 - least))
  }
}

test "months that are about something else aren't added to the years" {
  rest = each("six months of which were on nights", "three months after my exam")
  expect icu_months("From January 2010 I worked in the ICU for two years, {rest}.") == (24, 24)
}
