import ./months { Run, month_of }
import ./period { Length, Period, between, fitted }

pub fn exactly(year: Int, number: Int) -> Run {
  Run(month_of(year, number), month_of(year, number))
}

pub fn dated(start: Run, end: Run) -> Period { between(start, end) else panic("out of order") }

// A period such as "six months in 2019".
pub fn months_in(count: Int, window: Run) -> Period {
  fitted(window, window, Length { least: count, most: count }) else panic("too long")
}
