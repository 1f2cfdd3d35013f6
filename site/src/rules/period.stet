import ./months { Month, Run }

// How many months something lasted, at the least and at the most.
pub data Length { least: Int, most: Int }

spec fn Length.fits(self, run: Run) -> Bool { 1 <= @least <= run.last - run.first + 1 <= @most }

// What the words say about when something happened. `start` has every month in which it may have
// begun, so that's twelve months for "2018" and one for "March 2018".
pub type Period { pub readonly start: Run, pub readonly end: Run, pub readonly length: Length }
  // Its dates can be read in some way, so a claim about every reading is never an empty one.
  claim @start.first <= @start.last and @end.first <= @end.last
  claim 1 <= @length.least <= @length.most
  // Each month of either date agrees with some month of the other.
  claim @start.first + @length.least - 1 <= @end.first <= @start.first + @length.most - 1
  claim @start.last + @length.least - 1 <= @end.last <= @start.last + @length.most - 1

// Whether the words could be describing exactly these months.
pub spec fn Period.allows(self, run: Run) -> Bool {
  lasted = run.last - run.first + 1
  @start.has(run.first) and @end.has(run.last) and @length.least <= lasted <= @length.most
}

pub spec fn Period.is_exact(self) -> Bool {
  @start.first == @start.last and @end.first == @end.last
}

// This is none if the end has to come before the start.
pub fn between(start: Run, end: Run) -> Period? {
  claim every run: Run {
    (result is some(period) and period.allows(run))
      == (start.has(run.first) and end.has(run.last) and run.first <= run.last)
  }

  fitted(start, end, Length { least: 1, most: end.last - start.first + 1 })
}

pub fn starting(start: Run, length: Length) -> Period? {
  claim every run: Run {
    (result is some(period) and period.allows(run)) == (start.has(run.first) and length.fits(run))
  }

  fitted(start, Run(start.first, start.last + length.most), length)
}

pub fn ending(end: Run, length: Length) -> Period? {
  claim every run: Run {
    (result is some(period) and period.allows(run)) == (end.has(run.last) and length.fits(run))
  }

  fitted(Run(end.first - length.most, end.last), end, length)
}

// Narrows each date to the months that agree with the other date and with the length. It's none if
// they contradict each other.
pub fn fitted(start: Run, end: Run, length: Length) -> Period? {
  // Narrowing neither loses a way to read the dates, nor adds one.
  claim every run: Run {
    (result is some(period) and period.allows(run))
      == (start.has(run.first) and end.has(run.last) and length.fits(run))
  }

  starts = start.shared_with(Run(end.first - length.most + 1, end.last - length.least + 1))
  ends = end.shared_with(Run(start.first + length.least - 1, start.last + length.most - 1))
  if starts.is_empty() or ends.is_empty() { return none }
  if 1 <= length.least <= length.most { Period { start: starts, end: ends, length } } else { none }
}

// Keeps just the readings that lie in these months. It's none if there are none.
pub fn Period.within(self, months: Run) -> Period? {
  fitted(@start.shared_with(months), @end.shared_with(months), @length)
}

// The months that it covers however its dates are read.
pub fn Period.core(self) -> Run {
  claim every run: Run {
    every month: Month {
      if @allows(run) and result.has(month) { run.has(month) }
    }
  }

  Run(@start.last, @end.first)
}

// The months that it may cover.
pub fn Period.reach(self) -> Run {
  claim every run: Run {
    every month: Month {
      if @allows(run) and run.has(month) { result.has(month) }
    }
  }

  Run(@start.first, @end.last)
}

// The fewest of its months that fall in this one or later, going by its length.
pub fn Period.least_from(self, month: Month) -> Int {
  claim every run: Run {
    if @allows(run) { result <= run.last + 1 - max(run.first, month) }
  }

  @length.least - max(0, month - @start.first)
}

// The months that a lowest total may rest on. Those of a stated length may lie anywhere in its
// reach.
pub fn Period.relied_on(self) -> Run {
  Run(
    min(@start.last, @end.first - @length.least + 1),
    max(@end.first, @start.last + @length.least - 1),
  )
}

// Whether the two ran side by side. Periods that may just have met, with one ending as the other
// began, didn't.
pub fn Period.runs_beside(self, other: Period) -> Bool {
  cannot_follow = @start.last < other.end.first and other.start.last < @end.first
  cannot_follow or @lies_within(other) or other.lies_within(self)
}

// However the dates are read, it ended before the other began, or else they only met.
pub fn Period.surely_precedes(self, other: Period) -> Bool {
  @end.last <= other.start.first and @start.last < other.start.first and @end.last < other.end.first
}

fn Period.lies_within(self, other: Period) -> Bool {
  other.core().has(@start.first) and other.core().has(@end.last)
}
