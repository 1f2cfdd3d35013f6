// The words and phrases that the page knows. Where two begin alike, the longer one wins, so
// "maternity leave" isn't a ward and "student nurse" isn't a job.
import ../rules/entry { Ward }
import ./tokens { Found, Token }

// What a phrase suggests about the dates near it. vocabulary.txt explains each, apart from the two
// that family.stet reads.
pub type Cue =
  | role
  | special_role
  | title
  | work
  | workplace
  | step_down
  | occasional
  | cover
  | floating
  | other_work
  | profession
  | study
  | placement
  | course
  | school
  | leave
  | not_working
  | personal
  | seeking
  | family_care
  | relative
  | start
  | appointment
  | comeback
  | move
  | end
  | finish
  | on_and_off
  | unfinished
  | milestone
  | plan
  | false_friend

// Some cues are a special case of another.
pub table is_case_of(cue: Cue, wider: Cue) -> Bool {
  :special_role | :role           => true
  :profession   | :other_work     => true
  :placement    | :study          => true
  :floating     | :work or :cover => true
  :seeking      | :personal       => true
  :not_working  | :leave          => true
  _             | _               => false
}

pub type Term = ward(Ward) | cue(Cue)

const source: [u8] = embed "vocabulary.txt"
const terms = read_vocabulary()
const longest_phrase = 4

fn read_vocabulary() -> Map<Text, Term> {
  var found = Map<Text, Term>()
  for line in source.utf8_lossy().lines() {
    if line.is_blank() or line.starts_with("#") { continue }
    (name, some(phrases)) = line.cut(':') else panic("a line has no colon")
    for phrase in phrases.split(',') { found[phrase.trim()] = term_named(name) }
  }

  found
}

fn term_named(name: Str) -> Term {
  if Ward.from_name(name) is some(ward) { return :ward(ward) }
  :cue(Cue.from_name(name) else panic("a line names neither a ward nor a cue"))
}

pub fn term_at(tokens: [Token], at: Int) -> Found<Term>? {
  var phrase = "", longest: Found<Term>? = none
  for last in at..min(at + longest_phrase, tokens.size) {
    phrase.add(tokens[last].text)
    if terms.get(phrase) is some(term) { longest = Found { value: term, next: last + 1 } }
    phrase.add(" ")
  }

  longest
}

expect terms.all((phrase, _) => 0 < phrase.words().list().size <= longest_phrase)
