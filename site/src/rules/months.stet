// The calendar month is the page's only unit of time.

// Months are numbered from January of the year 0, so that they can be compared and subtracted.
pub type Month = Int

pub const month_names: List<Text> = [
  "January", "February", "March", "April", "May", "June",
  "July", "August", "September", "October", "November", "December",
]

// January is number 1.
pub fn month_of(year: Int, number: Int) -> Month { year * 12 + number - 1 }

pub fn year_of(month: Month) -> Int { month.floor_div(12) }

pub fn abbreviation(month: Month) -> Text { month_names[month.floor_mod(12)].first_bytes(3) }

pub fn short_name(month: Month) -> Text { "{abbreviation(month)} {year_of(month)}" }

pub fn full_name(month: Month) -> Text { "{month_names[month.floor_mod(12)]} {year_of(month)}" }

// Writes a number of months as a person would say it.
pub fn in_words(count: Int) -> Text {
  years = (count / 12).with_noun("year", "years")
  months = (count % 12).with_noun("month", "months")
  if count < 12 { months } else if count % 12 == 0 { years } else { "{years} {months}" }
}

pub fn in_brief(count: Int) -> Text {
  (years, months) = ("{count / 12} yr", "{count % 12} mo")
  if count < 12 { months } else if count % 12 == 0 { years } else { "{years} {months}" }
}

// Consecutive months, including both ends. It's empty if `last` comes before `first`.
pub data Run { first: Month, last: Month }

pub fn Run.new(first: Month, last: Month) -> Run { Run { first, last } }

pub fn whole_year(year: Int) -> Run { Run(month_of(year, 1), month_of(year, 12)) }

pub fn Run.has(self, month: Month) -> Bool { @first <= month <= @last }

pub fn Run.is_empty(self) -> Bool { @last < @first }

pub fn Run.length(self) -> Int { max(0, @last - @first + 1) }

pub fn Run.shared_with(self, other: Run) -> Run {
  claim every month: Month { result.has(month) == (@has(month) and other.has(month)) }

  Run(max(@first, other.first), min(@last, other.last))
}

pub fn Run.label(self) -> Text {
  if @first == @last { return short_name(@first) }
  if year_of(@first) == year_of(@last) { return "{abbreviation(@first)} – {short_name(@last)}" }
  "{short_name(@first)} – {short_name(@last)}"
}

// Gathers the months that pass a test into runs, each as long as it can be.
pub fn Run.runs_where(self, passes: fn(Month) -> Bool) -> List<Run> {
  claim every month: Month {
    result.any(run => run.has(month)) == (@has(month) and passes(month))
  }

  // No run is empty or touches another, so adding up their lengths counts no month twice.
  claim every run in result { run.first <= run.last }
  claim every later in 0..result.size {
    every earlier in 0..later { result[earlier].last + 1 < result[later].first }
  }

  var runs = List<Run>()
  for month in @first..=@last {
    invariant every run in runs { run.first <= run.last }
    invariant every seen: Month {
      runs.any(run => run.has(seen)) == (@first <= seen < month and passes(seen))
    }

    if not passes(month) { continue }
    if runs.last()?.last == month - 1 {
      runs[runs.size - 1].last = month
    } else {
      runs.push(Run(month, month))
    }
  }

  runs
}
