// Reads lengths of time, such as "over four years", and weekly hours.
import ../rules/entry { Load }
import ../rules/period { Length }
import ./tokens { Found, Token, text_at, word_set }

const full_time_hours = 35.0
const hours_in_a_week = 168.0

pub type Qualifier = plain | at_least | over | about | nearly | under

pub data Amount { months: Int, qualifier: Qualifier = :plain }

// The fewest months that make it true as a claim.
pub fn Amount.needed(self) -> Int {
  claim if @qualifier != :nearly { result >= @months }
  claim if @qualifier == :over { result > @months }

  match @qualifier {
    :over => @months + 1
    :nearly => max(1, @months - @leeway())
    else => @months
  }
}

// What it says about how long a job lasted.
pub fn Amount.length(self) -> Length {
  // "Over two years" stops short of three.
  ceiling = @months + min(@months, 11)
  match @qualifier {
    :plain | :nearly => Length { least: @needed(), most: @months }
    :at_least | :over => Length { least: @needed(), most: ceiling }
    :about => Length { least: max(1, @months - @leeway()), most: @months + @leeway() }
    :under => Length { least: 1, most: @months }
  }
}

fn Amount.leeway(self) -> Int { (@months / 12).clamp(1, 3) }

// Gives the qualifier and how many words it has.
table qualifier_of(word: Str, next: Str) -> (Qualifier, Int) {
  "more" or "longer"   | "than"                           => (:over, 2)
  "just" or "well"     | "over"                           => (:over, 2)
  "over"               | _                                => (:over, 1)
  "at"                 | "least"                          => (:at_least, 2)
  "close"              | "to"                             => (:nearly, 2)
  "just"               | "under"                          => (:nearly, 2)
  "nearly" or "almost" | _                                => (:nearly, 1)
  "about" or "around" or "approximately" or "roughly" | _ => (:about, 1)
  "less" or "fewer"    | "than"                           => (:under, 2)
  "up"                 | "to"                             => (:under, 2)
  "under"              | _                                => (:under, 1)
  _                    | _                                => (:plain, 0)
}

table months_in_unit(word: Str) -> F64? {
  "month" or "months" or "mo" or "mos" => 1.0
  "year" or "years" or "yr" or "yrs"   => 12.0
  "decade" or "decades"                => 120.0
  else                                 => none
}

const not_before_amount = word_set("aged ages age every within no than next")
const not_after_amount = word_set("ago old later earlier")
const before_a_year = word_set("for spent have has had with took stayed")

pub fn amount_at(tokens: [Token], at: Int) -> Found<Amount>? {
  (qualifier, words) = qualifier_of(text_at(tokens, at), text_at(tokens, at + 1))
  found = with_remainder(tokens, try months_at(tokens, at + words))
  (before, after) = (text_at(tokens, at - 1), text_at(tokens, found.next))
  is_age = after == "of" and text_at(tokens, found.next + 1) == "age"
  if is_age or not_before_amount.has(before) or not_after_amount.has(after) { return none }

  // "Twice a year" is a rate.
  if text_at(tokens, at) == "a"
      and months_in_unit(text_at(tokens, at + 1)) is not none
      and not before_a_year.has(before) {
    return none
  }

  months = try found.value.round().to_int()
  if months < 1 { return none }
  has_plus = text_at(tokens, at + 1) is "+" | "plus"
  Found {
    value: Amount { months, qualifier: if has_plus { :at_least } else { qualifier } },
    next: found.next,
  }
}

// Reads "four years", "5+ years", "6-month", "half a year" or "four of them".
fn months_at(tokens: [Token], at: Int) -> Found<F64>? {
  count = match (text_at(tokens, at), text_at(tokens, at + 1)) {
    ("half", "a") => Found { value: 0.5, next: at + 2 }
    ("a", _) => Found { value: 1.0, next: at + 1 }
    else => try number_at(tokens, at)
  }

  if refers_to_years(tokens, count.next) {
    return Found { value: count.value * 12.0, next: count.next + 2 }
  }

  unit_position =
    count.next + Int(text_at(tokens, count.next) is "+" | "plus" | "-" | "full" | "more")
  unit = try months_in_unit(text_at(tokens, unit_position))
  whole = with_half(tokens, Found { value: count.value, next: unit_position + 1 })
  Found { value: whole.value * unit, next: whole.next }
}

fn refers_to_years(tokens: [Token], at: Int) -> Bool {
  if text_at(tokens, at) != "of" or text_at(tokens, at + 1) is not ("them" | "which" | "those") {
    return false
  }

  tokens[..at].last_where(token => token.text is "years" | "months" | "patients" | "nurses")?.text
    == "years"
}

// Adds the months of "two years and six months".
fn with_remainder(tokens: [Token], years: Found<F64>) -> Found<F64> {
  rest = months_at(tokens, years.next + Int(text_at(tokens, years.next) == "and")) else return years
  if rest.value < 12.0 <= years.value {
    Found { value: years.value + rest.value, next: rest.next }
  } else {
    years
  }
}

fn with_half(tokens: [Token], count: Found<F64>) -> Found<F64> {
  at = count.next
  has_half =
    (text_at(tokens, at), text_at(tokens, at + 1), text_at(tokens, at + 2)) is ("and", "a", "half")
  if has_half { Found { value: count.value + 0.5, next: at + 3 } } else { count }
}

const ones: List<Text> = [
  "zero", "one", "two", "three", "four", "five", "six", "seven", "eight", "nine", "ten", "eleven",
  "twelve", "thirteen", "fourteen", "fifteen", "sixteen", "seventeen", "eighteen", "nineteen",
]

const tens: List<Text> = ["twenty", "thirty", "forty", "fifty", "sixty"]

fn number_at(tokens: [Token], at: Int) -> Found<F64>? {
  word = text_at(tokens, at)
  if tens.find_where(name => name == word) is some(index) {
    units = ones[..10].find_where(name => name == text_at(tokens, at + 1)) else 0
    return with_half(tokens, Found {
      value: F64(20 + index * 10 + units),
      next: at + 1 + Int(units > 0),
    })
  }

  value = try (ones.find_where(name => name == word).map(n => F64(n)) else word.to_float())

  // Formal letters write "four (4) years".
  is_repeated = text_at(tokens, at + 1) == "(" and text_at(tokens, at + 3) == ")"
  next = if is_repeated { at + 4 } else { at + 1 }

  // No career or working week needs four digits, and a year has them.
  if value < 1000.0 { with_half(tokens, Found { value, next }) } else { none }
}

pub data Hours { label: Text, load: Load, has_figure: Bool = true }

pub fn hours_at(tokens: [Token], at: Int) -> Found<Hours>? {
  hours = match (text_at(tokens, at), text_at(tokens, at + 1)) {
    ("full", "time") => Hours { label: "Full-time", load: :full_time, has_figure: false }
    ("part", "time") => Hours { label: "Part-time", load: :part_time, has_figure: false }
    else => return weekly_hours_at(tokens, at) else daily_hours_at(tokens, at)
  }

  Found { value: hours, next: at + 2 }
}

// Reads "40 hours a week", "36-40 hrs/week", "a 48-hour week" or "three 12-hour shifts weekly".
fn weekly_hours_at(tokens: [Token], at: Int) -> Found<Hours>? {
  first = try number_at(tokens, at)
  is_range = text_at(tokens, first.next) is "-" | "to" | "or"
  (least, most, after) = match number_at(tokens, first.next + Int(is_range)) {
    some(second) if is_range => (first.value, second.value, second.next)
    some(shift) => (first.value * shift.value, first.value * shift.value, shift.next)
    none => (first.value, first.value, first.next)
  }

  weekly(least, most, try after_rate(tokens, after, hour_words, week_words))
}

// Reads "8 hours a day, 5 days a week".
fn daily_hours_at(tokens: [Token], at: Int) -> Found<Hours>? {
  hours = try number_at(tokens, at)
  joint = try after_rate(tokens, hours.next, hour_words, day_words)
  days = try number_at(tokens, joint + Int(text_at(tokens, joint) is "," | "and" | "for"))
  total = hours.value * days.value
  weekly(total, total, try after_rate(tokens, days.next, day_words, week_words))
}

fn weekly(least: F64, most: F64, next: Int) -> Found<Hours>? {
  if not (0.0 < least <= most <= hours_in_a_week) { return none }
  figures = if least == most { figure(least) } else { "{figure(least)}–{figure(most)}" }
  Found { value: Hours { label: "{figures} h a week", load: load_of(least, most) }, next }
}

const hour_words = word_set("hours hour hrs hr h")
const day_words = word_set("day days daily")
const week_words = word_set("week weeks wk weekly workweek")
const rate_words = word_set("shifts shift work a per each every /")

// Skips a rate such as "hours a week", and returns where it ends.
fn after_rate(tokens: [Token], at: Int, units: Set<Text>, periods: Set<Text>) -> Int? {
  var next = at + Int(text_at(tokens, at) is "-" | "+")
  if not units.has(text_at(tokens, next)) { return none }
  next += 1
  while rate_words.has(text_at(tokens, next)) { next += 1 }
  if periods.has(text_at(tokens, next)) { next + 1 } else { none }
}

fn load_of(least: F64, most: F64) -> Load {
  if least >= full_time_hours {
    :full_time
  } else if most < full_time_hours {
    :part_time
  } else {
    :unknown
  }
}

fn figure(hours: F64) -> Text { hours.to_fixed(1).without_trailing_zeros() }
