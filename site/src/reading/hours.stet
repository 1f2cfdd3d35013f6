// Reads the hours of a working week.
import ../rules/entry { Load }
import ./amounts { number_at }
import ./tokens { Found, Token, text_at, word_set }

const full_time_hours = 35.0
const hours_in_a_week = 168.0

pub data Hours { label: Text, load: Load, has_figure: Bool = true }

pub fn hours_at(tokens: [Token], at: Int) -> Found<Hours>? {
  hours = match (text_at(tokens, at), text_at(tokens, at + 1)) {
    ("full", "time") => Hours { label: "Full-time", load: :full_time, has_figure: false }
    ("part", "time") => Hours { label: "Part-time", load: :part_time, has_figure: false }
    else => return weekly_hours_at(tokens, at) else daily_hours_at(tokens, at)
  }

  Found { value: hours, next: at + 2 }
}

// Reads "40 hours a week", "36-40 hrs/week", "a 48-hour week" or "three 12-hour shifts weekly".
fn weekly_hours_at(tokens: [Token], at: Int) -> Found<Hours>? {
  first = try number_at(tokens, at)
  is_range = text_at(tokens, first.next) is "-" | "to" | "or"
  (least, most, after) = match number_at(tokens, first.next + Int(is_range)) {
    some(second) if is_range => (first.value, second.value, second.next)
    some(shift) => (first.value * shift.value, first.value * shift.value, shift.next)
    none => (first.value, first.value, first.next)
  }

  weekly(least, most, try after_rate(tokens, after, hour_words, week_words))
}

// Reads "8 hours a day, 5 days a week".
fn daily_hours_at(tokens: [Token], at: Int) -> Found<Hours>? {
  hours = try number_at(tokens, at)
  joint = try after_rate(tokens, hours.next, hour_words, day_words)
  days = try number_at(tokens, joint + Int(text_at(tokens, joint) is "," | "and" | "for"))
  total = hours.value * days.value
  weekly(total, total, try after_rate(tokens, days.next, day_words, week_words))
}

fn weekly(least: F64, most: F64, next: Int) -> Found<Hours>? {
  if not (0.0 < least <= most <= hours_in_a_week) { return none }
  figures = if least == most { figure(least) } else { "{figure(least)}–{figure(most)}" }
  Found { value: Hours { label: "{figures} h a week", load: load_of(least, most) }, next }
}

const hour_words = word_set("hours hour hrs hr h")
const day_words = word_set("day days daily")
const week_words = word_set("week weeks wk weekly workweek")
const rate_words = word_set("shifts shift work a per each every /")

// Skips a rate such as "hours a week", and returns where it ends.
fn after_rate(tokens: [Token], at: Int, units: Set<Text>, periods: Set<Text>) -> Int? {
  var next = at + Int(text_at(tokens, at) is "-" | "+")
  if not units.has(text_at(tokens, next)) { return none }
  next += 1
  while rate_words.has(text_at(tokens, next)) { next += 1 }
  if periods.has(text_at(tokens, next)) { next + 1 } else { none }
}

fn load_of(least: F64, most: F64) -> Load {
  if least >= full_time_hours {
    :full_time
  } else if most < full_time_hours {
    :part_time
  } else {
    :unknown
  }
}

fn figure(hours: F64) -> Text { hours.to_fixed(1).without_trailing_zeros() }
