import ./months { Month, Run }

// How many months something lasted, at the least and at the most.
pub data Length { least: Int, most: Int }

// What the words say about when something happened. `start` has every month in which it may have
// begun, so that's twelve months for "2018" and one for "March 2018".
pub data Period { start: Run, end: Run, length: Length }

// Whether the words could be describing exactly these months.
pub spec fn Period.allows(self, run: Run) -> Bool {
  lasted = run.last - run.first + 1
  @start.has(run.first) and @end.has(run.last) and @length.least <= lasted <= @length.most
}

// This is none if the end has to come before the start.
pub fn between(start: Run, end: Run) -> Period? {
  fitted(start, end, Length { least: 1, most: end.last - start.first + 1 })
}

pub fn starting(start: Run, length: Length) -> Period? {
  fitted(start, Run(start.first, start.last + length.most), length)
}

pub fn ending(end: Run, length: Length) -> Period? {
  fitted(Run(end.first - length.most, end.last), end, length)
}

// Narrows each date to the months that agree with the other date and with the length. It's none if
// they contradict each other.
pub fn fitted(start: Run, end: Run, length: Length) -> Period? {
  // Narrowing neither loses a way to read the dates, nor adds one.
  claim if length.least >= 1 {
    every run: Run {
      Period { start, end, length }.allows(run) == (result is some(period) and period.allows(run))
    }
  }

  period = Period {
    start: start.shared_with(Run(end.first - length.most + 1, end.last - length.least + 1)),
    end: end.shared_with(Run(start.first + length.least - 1, start.last + length.most - 1)),
    length,
  }

  if period.start.is_empty() or period.end.is_empty() { return none }
  if 1 <= length.least <= length.most { period } else { none }
}

// The months that it covers however its dates are read.
pub fn Period.core(self) -> Run {
  claim every run: Run {
    every month: Month {
      if @allows(run) and result.has(month) { run.has(month) }
    }
  }

  Run(@start.last, @end.first)
}

// The months that it may cover.
pub fn Period.reach(self) -> Run {
  claim every run: Run {
    every month: Month {
      if @allows(run) and run.has(month) { result.has(month) }
    }
  }

  Run(@start.first, @end.last)
}

// Whether the two ran side by side. Periods that may just have met, with one ending as the other
// began, didn't.
pub fn Period.runs_beside(self, other: Period) -> Bool {
  cannot_follow = @start.last < other.end.first and other.start.last < @end.first
  cannot_follow or @lies_within(other) or other.lies_within(self)
}

fn Period.lies_within(self, other: Period) -> Bool {
  other.core().has(@start.first) and other.core().has(@end.last)
}
