// Reads one date, as the run of months that it could mean.
import ../rules/months { Run, month_of, whole_year }
import ../rules/period { Length }
import ./tokens { Found, Token, month_number, text_at, tokens_of, word_set }

// A `yearless` date, as in "March to June 2021", has its months in the year 0.
pub type Date = known(Run) | yearless(Run)

pub const connectors = word_set("to until till til through thru -")

const roughly = word_set("around about approximately approx circa roughly")
const counted_things = word_set("hours hrs h years months weeks days patients bed beds cases")
const ordinal_endings = word_set("st nd rd th")

// Gives the first and last month of a part of the year, and how many words name it.
// The parts of a year are read generously, since a window that's too narrow could overstate the
// lowest total. Summer has both the Philippine and the northern one.
table part_of_year(word: Str, next: Str) -> (Int, Int, Int)? {
  "first"                | "half"    => (1, 6, 2)
  "second" or "latter"   | "half"    => (7, 12, 2)
  "first"                | "quarter" => (1, 3, 2)
  "second"               | "quarter" => (4, 6, 2)
  "third"                | "quarter" => (7, 9, 2)
  "fourth" or "last"     | "quarter" => (10, 12, 2)
  "q"                    | "1"       => (1, 3, 2)
  "q"                    | "2"       => (4, 6, 2)
  "q"                    | "3"       => (7, 9, 2)
  "q"                    | "4"       => (10, 12, 2)
  "beginning" or "start" | "of"      => (1, 3, 1)
  "end"                  | "of"      => (10, 12, 1)
  "early"                | _         => (1, 4, 1)
  "mid" or "middle"      | _         => (5, 8, 1)
  "late"                 | _         => (9, 12, 1)
  "spring"               | _         => (3, 6, 1)
  "summer"               | _         => (3, 8, 1)
  "autumn" or "fall"     | _         => (9, 12, 1)
  _                      | _         => none
}

pub fn date_at(tokens: [Token], at: Int) -> Found<Date>? {
  if not roughly.has(text_at(tokens, at)) { return plain_date_at(tokens, at) }
  found = try plain_date_at(tokens, at + 1)
  date: Date = match found.value {
    :known(run) => :known(widened(run))
    :yearless(run) => :yearless(widened(run))
  }

  Found { value: date, next: found.next }
}

// "Around 2018" may be a year out, and "around March 2018" two months.
fn widened(run: Run) -> Run {
  margin = if run.length() >= 12 { 12 } else { 2 }
  Run(run.first - margin, run.last + margin)
}

fn plain_date_at(tokens: [Token], at: Int) -> Found<Date>? {
  found = try (decade_at(tokens, at) else worded_date_at(tokens, at) else figures_at(tokens, at))
  if text_at(tokens, found.next) != "or" { return found }

  // "2017 or 2018" and "May or June 2018" are each one date.
  other =
    worded_date_at(tokens, found.next + 1) else figures_at(tokens, found.next + 1) else return found
  :known(later) = other.value else return found
  earlier = match found.value {
    :known(run) => run
    :yearless(run) => latest_before(run, later)
  }

  known(Run(min(earlier.first, later.first), max(earlier.last, later.last)), other.next)
}

// Given a date's text, says how long the time that it names is. That's a year for "2019 or 2020"
// and for "around 2019".
pub fn length_of_one(text: Str) -> Length? {
  lengths = text.split_text(" or ").list().filter_map(choice => {
    tokens = tokens_of(choice)
    match (try plain_date_at(tokens, Int(roughly.has(text_at(tokens, 0))))).value {
      :known(run) | :yearless(run) => some(run.length())
    }
  })

  Length { least: try lengths.min(), most: try lengths.max() }
}

fn known(run: Run, next: Int) -> Found<Date> { Found { value: :known(run), next } }

fn in_year(yearless: Run, year: Int) -> Run {
  Run(yearless.first + year * 12, yearless.last + year * 12)
}

// Gives "November" its year in "November to February 2021".
pub fn latest_before(yearless: Run, end: Run) -> Run {
  in_year(yearless, (end.last - yearless.first).floor_div(12))
}

// Gives "February" its year in "November 2020 until February".
pub fn earliest_after(yearless: Run, start: Run) -> Run {
  in_year(yearless, (start.first - yearless.last).ceil_div(12))
}

// Gives the first and last year of a part of a decade. These are read generously too.
table part_of_decade(word: Str) -> (Int, Int)? {
  "early" => (0, 4)
  "mid"   => (3, 7)
  "late"  => (6, 9)
  else    => none
}

// Reads "the 2010s" or "the late 1990's".
fn decade_at(tokens: [Token], start: Int) -> Found<Date>? {
  after_article = start + Int(text_at(tokens, start) == "the")
  part = part_of_decade(text_at(tokens, after_article))
  at = after_article + Int(part is not none)
  year = try year_at(tokens, at)
  ending = at + 1 + Int(text_at(tokens, at + 1) is "'" | "’")
  if year % 10 != 0 or text_at(tokens, ending) != "s" { return none }

  (first, last) = part else (0, 9)
  known(Run(month_of(year + first, 1), month_of(year + last, 12)), ending + 1)
}

// Reads "March 2018", "15th March 2018", "March 15, 2018", "Mar '18" or "the summer of 2018".
fn worded_date_at(tokens: [Token], at: Int) -> Found<Date>? {
  months = try months_of_year_at(tokens, at + Int(text_at(tokens, at) == "the"))
  year_position = months.next + Int(text_at(tokens, months.next) is "of" | "," | "in" | "-")
  if text_at(tokens, year_position) is "'" | "’" | "‘"
      and small_number_at(tokens, year_position + 1) is some(short) {
    return known(
      in_year(months.value, if short < 50 { 2000 + short } else { 1900 + short }),
      year_position + 2,
    )
  }

  match year_at(tokens, year_position) {
    some(year) => known(in_year(months.value, year), year_position + 1)
    none => Found { value: :yearless(months.value), next: months.next }
  }
}

// The last word decides, so "the end of June" is June, and "late summer" is the summer.
fn months_of_year_at(tokens: [Token], start: Int) -> Found<Run>? {
  is_two_parts = text_at(tokens, start) is "early" | "mid"
    and text_at(tokens, start + 1) is "to" | "or"
    and text_at(tokens, start + 2) is "mid" | "late"
  if is_two_parts and month_at(tokens, start + 3) is some(month) { return month }

  var part: Found<Run>? = none, at = start
  for _ in 0..2 {
    (first, last, words) = part_of_year(text_at(tokens, at), text_at(tokens, at + 1)) else break
    part = Found { value: Run(month_of(0, first), month_of(0, last)), next: at + words }
    at += words + Int(text_at(tokens, at + words) is "of" | "in")
    at += Int(text_at(tokens, at) == "the")
  }

  month_at(tokens, at) else part
}

fn month_at(tokens: [Token], at: Int) -> Found<Run>? {
  after_day = skip_day(tokens, at)
  name_position = after_day + Int(after_day > at and text_at(tokens, after_day) == "of")
  month = month_of(0, try month_number(text_at(tokens, name_position)))
  Found { value: Run(month, month), next: skip_day(tokens, name_position + 1) }
}

const after_a_date = word_set("""
  . , ; : ( ) - ! ? i and but or then when where while before after in at on as with for to full part
  """)

// Given where a vague date with no year stops, says where its words end. It's none if they go on to
// name some other time, as in "the end of my contract" or "late last year".
pub fn end_of_yearless(tokens: [Token], next: Int) -> Int? {
  at = next + Int(text_at(tokens, next) is "of" | "in")
  year = at + 1 + Int(text_at(tokens, at + 1) == "same")
  if text_at(tokens, at) is "the" | "that" and text_at(tokens, year) == "year" { return year + 1 }

  word = text_at(tokens, next)
  is_timed = word == "in" and [0, 1, 2].any(ahead => names_time(text_at(tokens, at + ahead)))
  if (word is "" | "\n" or after_a_date.has(word)) and not is_timed { next } else { none }
}

fn names_time(word: Str) -> Bool {
  word is "year" | "contract" | "pandemic" or word.to_int() is not none
}

fn skip_day(tokens: [Token], at: Int) -> Int {
  if small_number_at(tokens, at) is not some(1..=31) { return at }
  at + 1 + Int(ordinal_endings.has(text_at(tokens, at + 1)))
}

// Reads "2018", "2018-03", "03/2018", "15/03/2018", or the "18" of "2015–18".
fn figures_at(tokens: [Token], at: Int) -> Found<Date>? {
  if year_at(tokens, at) is some(year) {
    return year_first_at(tokens, at, year) else known(whole_year(year), at + 1)
  }

  number = try small_number_at(tokens, at)
  if text_at(tokens, at + 1) == "/" { return year_last_at(tokens, at, number) }
  start = try year_at(tokens, at - 2)
  if text_at(tokens, at - 1) != "-" or text_at(tokens, at).size != 2 or number < start % 100 {
    return none
  }

  known(whole_year(start - start % 100 + number), at + 1)
}

fn year_first_at(tokens: [Token], at: Int, year: Int) -> Found<Date>? {
  separator = text_at(tokens, at + 1)
  number = try small_number_at(tokens, at + 2)
  if separator is not ("-" | "/") or number is not 1..=12 { return none }
  if text_at(tokens, at + 3) == "/" and separator == "-" { return none }
  has_day = text_at(tokens, at + 3) == separator and small_number_at(tokens, at + 4) is not none

  // By itself, "2010-11" is two years. At one end of a range, it's November.
  is_in_range = connectors.has(text_at(tokens, at - 1)) or connectors.has(text_at(tokens, at + 3))
  if number > year % 100 and not is_in_range { return none }
  month = month_of(year, number)
  known(Run(month, month), if has_day { at + 5 } else { at + 3 })
}

// "03/04/2018" is March in Manila and April in London, so it's read as either.
fn year_last_at(tokens: [Token], at: Int, first: Int) -> Found<Date>? {
  has_day = text_at(tokens, at + 3) == "/"
  second = if has_day { try small_number_at(tokens, at + 2) } else { first }
  year_position = if has_day { at + 4 } else { at + 2 }
  year = try year_at(tokens, year_position)
  numbers = [first, second].filter(number => 1 <= number <= 12)
  known(
    Run(month_of(year, try numbers.min()), month_of(year, try numbers.max())),
    year_position + 1,
  )
}

fn year_at(tokens: [Token], at: Int) -> Int? {
  year = try uncounted_number_at(tokens, at)
  if 1950 <= year <= 2099 { year } else { none }
}

fn small_number_at(tokens: [Token], at: Int) -> Int? {
  if text_at(tokens, at).size <= 2 { uncounted_number_at(tokens, at) } else { none }
}

// The number in "2000 patients" is no part of a date.
fn uncounted_number_at(tokens: [Token], at: Int) -> Int? {
  number = try text_at(tokens, at).to_int()
  noun = text_at(tokens, at + 1 + Int(text_at(tokens, at + 1) == "-"))
  if counted_things.has(noun) { none } else { number }
}
