// Reads lengths of time, such as "over four years".
import ../rules/period { Length }
import ./tokens { Found, Token, text_at, word_set }

pub type Qualifier = plain | at_least | over | about | nearly | under

// In "two or three years", `months` has the three and `lower_end` the two.
pub data Amount { months: Int, qualifier: Qualifier = :plain, lower_end: Int? = none }

// The fewest months that make it true as a claim.
pub fn Amount.needed(self) -> Int {
  claim if @qualifier != :nearly { result >= @months }
  claim if @qualifier == :over { result > @months }

  match @qualifier {
    :over => @months + 1
    :nearly => max(1, @months - @leeway())
    else => @months
  }
}

// What it says about how long a job lasted.
pub fn Amount.length(self) -> Length {
  lower = Amount { ..self, months: @lower_end else @months }
  Length { least: lower.qualified().least, most: @qualified().most }
}

fn Amount.qualified(self) -> Length {
  // "Over two years" stops short of three.
  ceiling = @months + min(@months, 11)
  match @qualifier {
    :plain | :nearly => Length { least: @needed(), most: @months }
    :at_least | :over => Length { least: @needed(), most: ceiling }
    :about => Length { least: max(1, @months - @leeway()), most: @months + @leeway() }
    :under => Length { least: 1, most: @months }
  }
}

fn Amount.leeway(self) -> Int { (@months / 12).clamp(1, 3) }

// Gives the qualifier and how many words it has.
table qualifier_of(word: Str, next: Str) -> (Qualifier, Int) {
  "no" or "not"                   | "less" or "fewer"     => (:at_least, 3)
  "in"                            | "excess"              => (:over, 3)
  "more" or "longer" or "greater" | "than"                => (:over, 2)
  "just" or "well"                | "over"                => (:over, 2)
  "exceeds" or "exceeding"        | _                     => (:over, 1)
  "over" or "above" or ">"        | _                     => (:over, 1)
  "at"                            | "least"               => (:at_least, 2)
  "close"                         | "to"                  => (:nearly, 2)
  "just"                          | "under"               => (:nearly, 2)
  "nearly" or "almost"            | _                     => (:nearly, 1)
  "about" or "around" or "approximately" or "roughly" | _ => (:about, 1)
  "less" or "fewer"               | "than"                => (:under, 2)
  "up"                            | "to"                  => (:under, 2)
  "under"                         | _                     => (:under, 1)
  _                               | _                     => (:plain, 0)
}

table months_in_unit(word: Str) -> F64? {
  "month" or "months" or "mo" or "mos" => 1.0
  "year" or "years" or "yr" or "yrs"   => 12.0
  "decade" or "decades"                => 120.0
  else                                 => none
}

const not_before_amount = word_set("aged ages age every within no than next")
const not_after_amount = word_set("ago old later earlier")

const before_a_unit =
  word_set("+ plus - full solid more consecutive continuous straight uninterrupted unbroken")

const before_a_year = word_set("for spent have has had with took stayed bring offer")

pub fn amount_at(tokens: [Token], at: Int) -> Found<Amount>? {
  (qualifier, words) = qualifier_of(text_at(tokens, at), text_at(tokens, at + 1))
  lower = lower_end_at(tokens, at + words)
  found = with_remainder(tokens, try months_at(tokens, lower?.next else (at + words)))
  (before, after) = (text_at(tokens, at - 1), text_at(tokens, found.next))
  is_age = after == "of" and text_at(tokens, found.next + 1) == "age"
  if is_age or not_before_amount.has(before) or not_after_amount.has(after) { return none }

  if text_at(tokens, at) == "a"
      and months_in_unit(text_at(tokens, at + 1)) is not none
      and not is_one_unit(tokens, at, found.next) {
    return none
  }

  months = try found.value.round().to_int()
  if months < 1 { return none }
  has_plus = text_at(tokens, at + 1) is "+" | "plus"
  Found {
    value: Amount {
      months,
      qualifier: if has_plus { :at_least } else { qualifier },
      lower_end: lower?.value,
    },
    next: found.next,
  }
}

// Reads the "two or" of "two or three years", or the "six months to" of "six months to a year".
fn lower_end_at(tokens: [Token], start: Int) -> Found<Int>? {
  is_between = text_at(tokens, start) == "between"
  at = start + Int(is_between)
  with_unit = months_at(tokens, at)
  lower = try (with_unit else number_at(tokens, at))
  joint = text_at(tokens, lower.next)
  if not (if is_between { joint == "and" } else { joint is "-" | "to" | "or" }) { return none }

  next = lower.next + 1
  upper = (try months_at(tokens, next)).value
  unit = if with_unit is none { upper / (try number_at(tokens, next)).value } else { 1.0 }
  months = try (lower.value * unit).round().to_int()
  if 0.0 < F64(months) < upper { Found { value: months, next } } else { none }
}

// Reads "two" or "over two", given the months in the unit that goes without saying.
pub fn bare_amount_at(tokens: [Token], at: Int, unit: F64) -> Found<Amount>? {
  (qualifier, words) = qualifier_of(text_at(tokens, at), text_at(tokens, at + 1))
  count = try number_at(tokens, at + words)
  months = try (count.value * unit).round().to_int()
  if months < 1 {
    none
  } else {
    Found { value: Amount { months, qualifier }, next: count.next }
  }
}

// The months in the first unit of an amount's text. "Four of them" is only ever read as years.
pub fn unit_of(text: Str) -> F64 {
  text.words().list().filter_map(word => months_in_unit(word)).first() else 12.0
}

// Reads "105 days" or "six-week", as the whole numbers of months on either side of it.
pub fn short_length_at(tokens: [Token], at: Int) -> Found<Length>? {
  (qualifier, words) = qualifier_of(text_at(tokens, at), text_at(tokens, at + 1))
  Found { value: days, next } = try days_at(tokens, at + words)
  after = text_at(tokens, next)
  if not_after_amount.has(after) or after == "week" or is_rate(after, text_at(tokens, next + 1)) {
    return none
  }

  // "Over 100 days" needn't be over three whole months.
  fewer = Amount {
    months: max(1, days / 30),
    qualifier: if qualifier == :over { :at_least } else { qualifier },
  }

  more = Amount { months: days.ceil_div(30), qualifier }
  Found { value: Length { least: fewer.length().least, most: more.length().most }, next }
}

fn days_at(tokens: [Token], at: Int) -> Found<Int>? {
  count = try count_of_days_at(tokens, at)
  filler = text_at(tokens, count.next)
  unit_position = count.next + Int(before_a_unit.has(filler) or filler == "calendar")
  unit = try days_in_unit(text_at(tokens, unit_position))
  days = try (count.value * unit).round().to_int()
  if days > 0 { Found { value: days, next: unit_position + 1 } } else { none }
}

// Unlike a count of years, this may be "one hundred and five".
fn count_of_days_at(tokens: [Token], at: Int) -> Found<F64>? {
  is_article = text_at(tokens, at) == "a"
  count = if is_article { Found { value: 1.0, next: at + 1 } } else { try number_at(tokens, at) }
  if text_at(tokens, count.next) != "hundred" {
    return if not is_article or is_one_unit(tokens, at, at + 2) { count } else { none }
  }

  next = count.next + 1
  rest = number_at(tokens, next + Int(text_at(tokens, next) == "and"))
    else Found { value: 0.0, next }
  Found { value: count.value * 100.0 + rest.value, next: rest.next }
}

table days_in_unit(word: Str) -> F64? {
  "day" or "days"                    => 1.0
  "week" or "weeks" or "wk" or "wks" => 7.0
  else                               => none
}

// "Twice a year" is a rate, and "a year of leave" isn't.
fn is_one_unit(tokens: [Token], article: Int, next: Int) -> Bool {
  before_a_year.has(text_at(tokens, article - 1))
    or [0, 1, 2].any(ahead => text_at(tokens, next + ahead) == "leave")
}

pub table is_rate(word: Str, next: Str) -> Bool {
  "a" or "per" or "each" or "every" or "/" | "week" or "month" or "year" => true
  "weekly" or "monthly" or "yearly" or "annually" | _                    => true
  _                                        | _                           => false
}

// Reads "four years", "5+ years", "6-month", "half a year" or "four of them".
fn months_at(tokens: [Token], at: Int) -> Found<F64>? {
  count = match (text_at(tokens, at), text_at(tokens, at + 1)) {
    ("half", "a") => Found { value: 0.5, next: at + 2 }
    ("a", _) => Found { value: 1.0, next: at + 1 }
    else => try number_at(tokens, at)
  }

  if refers_to_years(tokens, count.next) {
    return Found { value: count.value * 12.0, next: count.next + 2 }
  }

  unit_position = count.next + Int(before_a_unit.has(text_at(tokens, count.next)))
  unit = try months_in_unit(text_at(tokens, unit_position))
  whole = with_fraction(tokens, Found { value: count.value, next: unit_position + 1 })
  Found { value: whole.value * unit, next: whole.next }
}

fn refers_to_years(tokens: [Token], at: Int) -> Bool {
  if text_at(tokens, at) != "of" or text_at(tokens, at + 1) is not ("them" | "which" | "those") {
    return false
  }

  tokens[..at].last_where(token => token.text is "years" | "months" | "patients" | "nurses")?.text
    == "years"
}

const other_matters = word_set("which them those it later earlier ago after before leave off")

// Adds the months of "two years and six months", but not of "two years, six months of which…".
fn with_remainder(tokens: [Token], years: Found<F64>) -> Found<F64> {
  joint = text_at(tokens, years.next)
  rest = months_at(tokens, years.next + Int(joint is "and" | "&" | "," | "plus")) else return years
  is_apart = joint is "," | "plus"
    and [0, 1].any(ahead => other_matters.has(text_at(tokens, rest.next + ahead)))
  if rest.value < 12.0 <= years.value and not is_apart {
    Found { value: years.value + rest.value, next: rest.next }
  } else {
    years
  }
}

// Adds the fraction of "4 1/2", "4½" or "four and a half".
fn with_fraction(tokens: [Token], count: Found<F64>) -> Found<F64> {
  at = count.next + Int(text_at(tokens, count.next) is "and" | "&" | "-")
  (part, words) = fraction_of(text_at(tokens, at), text_at(tokens, at + 1), text_at(tokens, at + 2))
    else return count
  Found { value: count.value + part, next: at + words }
}

// Gives the fraction and how many tokens it has.
table fraction_of(first: Str, second: Str, third: Str) -> (F64, Int)? {
  "a" or "one" | "half"    | _   => (0.5, 2)
  "a" or "one" | "quarter" | _   => (0.25, 2)
  "1"          | "/"       | "2" => (0.5, 3)
  "1"          | "/"       | "4" => (0.25, 3)
  "3"          | "/"       | "4" => (0.75, 3)
  "½"          | _         | _   => (0.5, 1)
  "¼"          | _         | _   => (0.25, 1)
  "¾"          | _         | _   => (0.75, 1)
  _            | _         | _   => none
}

const ones: List<Text> = [
  "zero", "one", "two", "three", "four", "five", "six", "seven", "eight", "nine", "ten", "eleven",
  "twelve", "thirteen", "fourteen", "fifteen", "sixteen", "seventeen", "eighteen", "nineteen",
]

const tens: List<Text> = ["twenty", "thirty", "forty", "fifty", "sixty"]

pub fn number_at(tokens: [Token], at: Int) -> Found<F64>? {
  word = text_at(tokens, at)
  if tens.find_where(name => name == word) is some(index) {
    units = ones[..10].find_where(name => name == text_at(tokens, at + 1)) else 0
    return with_fraction(tokens, Found {
      value: F64(20 + index * 10 + units),
      next: at + 1 + Int(units > 0),
    })
  }

  value = try (ones.find_where(name => name == word).map(n => F64(n)) else word.to_float())

  // No career or working week needs four digits, and a year has them.
  if value >= 1000.0 { return none }
  whole = with_fraction(tokens, Found { value, next: past_figure(tokens, at + 1) })
  Found { ..whole, next: past_figure(tokens, whole.next) }
}

// Formal letters write "four (4) years" and "four and a half (4.5) years".
fn past_figure(tokens: [Token], at: Int) -> Int {
  if text_at(tokens, at) == "(" and text_at(tokens, at + 2) == ")" { at + 3 } else { at }
}
