// Cuts a paragraph into words, numbers and punctuation, and evens out how they're spelled.
import ../rules/months { month_names }

// A part of a paragraph, in bytes.
pub data Span { from: Int, to: Int } where from <= to

// Covers both in either order, since a sentence's pieces may have been reordered.
pub fn Span.through(self, other: Span) -> Span {
  Span { from: min(@from, other.from), to: max(@to, other.to) }
}

// `text` is in lower case, apart from the abbreviations that would then be ordinary words.
pub data Token { text: Text, span: Span }

// Something that was read from the tokens, and the position of the token after it.
pub data Found<T> { value: T, next: Int }

// Makes a set from words that are written with spaces between them.
pub fn word_set(words: Str) -> Set<Text> {
  var set = Set<Text>()
  for word in words.words() { set.add(word) }
  set
}

const kept_in_capitals = word_set("OR ED")
const abbreviations = word_set("st sto sta dr gen inc no approx hr hrs yr yrs mo mos dept")
const sentence_openers = word_set("from in since then after the my between during")

pub fn tokens_of(text: Str) -> List<Token> {
  all = cut(text)
  var kept = List<Token>()
  for at, token in all {
    if not (joins_words(all, at) or ends_abbreviation(text, all, at) or wraps_line(text, all, at)) {
      kept.push(token)
    }
  }

  kept
}

// This is empty beyond either end, which saves the grammar from checking.
pub fn text_at(tokens: [Token], at: Int) -> Str {
  if 0 <= at < tokens.size { tokens[at].text } else { "" }
}

// Returns 1 for "january" or "jan".
pub fn month_number(word: Str) -> Int? { month_numbers.get(word) }

const month_numbers = number_the_months()

fn number_the_months() -> Map<Text, Int> {
  var numbers = Map<Text, Int>()
  for index, name in month_names {
    numbers[name.lower_ascii()] = index + 1
    numbers[name.first_bytes(3).lower_ascii()] = index + 1
  }

  numbers["sept"] = 9
  numbers
}

type Class = letter | digit | space | mark

table class_of(c: Char) -> Class {
  '\n'      => :mark
  '\u{0}'..=' ' or '\u{a0}' or '\u{2000}'..='\u{200f}' or '\u{202f}' or '\u{feff}' => :space
  '0'..='9' => :digit
  'a'..='z' or 'A'..='Z' or '\u{c0}'..='\u{1fff}' => :letter
  else      => :mark
}

fn cut(text: Str) -> List<Token> {
  chars = text.char_list()
  var tokens = List<Token>(), from = 0, to = 0
  for at, c in chars {
    to += c.utf8_size()
    class = class_in_context(chars, at)
    if class != :mark and at + 1 < chars.size and class_in_context(chars, at + 1) == class {
      continue
    }

    if class != :space {
      tokens.push(Token { text: respelled(text[from..to]), span: Span { from, to } })
    }

    from = to
  }

  tokens
}

// The apostrophe in "didn't" is part of its word, and the point in "37.5" is part of its number.
fn class_in_context(chars: [Char], at: Int) -> Class {
  if 0 < at < chars.size - 1 and chars[at] is '\'' | '’' | '.' {
    joined = if chars[at] == '.' { Class.digit } else { Class.letter }
    if class_of(chars[at - 1]) == joined and class_of(chars[at + 1]) == joined { return joined }
  }

  class_of(chars[at])
}

fn respelled(written: Str) -> Text {
  if kept_in_capitals.has(written) { return written }
  if written is "–" | "—" | "‑" | "−" { return "-" }
  word = written.lower_ascii().replace("’", "'")
  if word.ends_with("n't") { "not" } else { word.trim_suffix("'s") }
}

// The hyphen in "full-time" means nothing, unlike the one in "March-June".
fn joins_words(tokens: [Token], at: Int) -> Bool {
  tokens[at].text == "-" and touches_word(tokens, at) and month_number(tokens[at - 1].text) is none
}

fn ends_abbreviation(text: Str, tokens: [Token], at: Int) -> Bool {
  if tokens[at].text != "." or not touches_word(tokens, at) { return false }
  word = tokens[at - 1].text
  is_short_month = month_number(word) is some(number) and word.size < month_names[number - 1].size
  is_short = word.size == 1 or is_short_month or abbreviations.has(word)
  is_short and not (tokens.get(at + 1) is some(next) and opens_sentence(text, next))
}

// The "in" of "5 yrs. in the ICU" has no capital.
fn opens_sentence(text: Str, token: Token) -> Bool {
  token.text == "i" or (sentence_openers.has(token.text) and text[token.span.from] is 'A'..='Z')
}

const unfinished = word_set("a an the and of in on at as to from until since for with")

// Text from a PDF or an e-mail has line breaks in the middle of its sentences.
fn wraps_line(text: Str, tokens: [Token], at: Int) -> Bool {
  if tokens[at].text != "\n" { return false }
  next = tokens.get(at + 1) else return false
  if unfinished.has(text_at(tokens, at - 1)) { return true }

  // A résumé's lines may have no capitals, but nor do they have a subject.
  is_prose = tokens[..at].last_where(token => token.text is "i" | ".")?.text == "i"
  is_lower_case = text[next.span.from] is 'a'..='z' and next.text != "i"
  is_lower_case and (is_prose or unfinished.has(next.text))
}

fn touches_word(tokens: [Token], at: Int) -> Bool {
  before = tokens.get(at - 1) else return false
  before.span.to == tokens[at].span.from and before.text[0] is 'a'..='z' | 'A'..='Z'
}
