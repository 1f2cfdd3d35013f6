// Tells a résumé's entries from prose, in text that's pasted.
import ../lists { positions_in }
import ./asides { states_subject }
import ./pieces { Piece, has_cue, has_date, sentences_of, wards_in }
import ./stints { refers_back }
import ./tokens { word_set }

// Given text that's cut after each line that ends in a point, says which part a résumé begins in.
pub fn start_of_resume(parts: [Text]) -> Int? {
  first = try positions_in(parts)
    .first_where(at => is_bullet(parts[at]) or gives_dates(parts[at]) or dates_heading(parts, at))

  // A bullet goes with the line above it, and dates go with the last heading that has a post.
  from = if is_bullet(parts[first]) {
    max(0, first - 1)
  } else {
    parts[..=first].find_last_where(part => has_post(part))
      else parts[..first].find_last_where(part => not heading_of(part).is_empty())
      else first
  }

  // The employer may be named above that, but a second post is in a summary.
  is_whole = has_post(parts[from])
  before = parts[..from].find_last_where(
    part => sentences_of(part).any(it => is_prose(it)) or (is_whole and has_post(part))
  )
  before.map(at => at + 1) else 0
}

const bullets = word_set("• ◦ ▪ ■ ● ○ ‣ · ➢ ➤ ✓ \u{f0b7} \u{f0a7} - – — *")

fn is_bullet(line: Str) -> Bool {
  line.trim().char_list().first() is some(c) and bullets.has("{c}")
}

// A date by itself may be that of a letter.
fn gives_dates(part: Str) -> Bool {
  heading = heading_of(part).flatten()
  dates = heading.count(piece => piece.is_date())
  is_job = not wards_in(heading).is_empty()
    or heading.any(piece => piece.is_cue([:role, :workplace]) or piece.word() == "since")
  dates > 1 or (dates == 1 and is_job)
}

// This is "I worked there from 2020 to 2024", just under a post.
fn dates_heading(parts: [Text], at: Int) -> Bool {
  sentences_of(parts[at]).any(sentence => has_date(sentence) and refers_back(sentence))
    and parts[max(0, at - 1)..=at].any(part => has_post(part))
}

// A post under the dates may be the next entry's.
fn has_post(part: Str) -> Bool {
  for line in heading_of(part) {
    if has_cue(line, [:role, :title]) { return true }
    if has_date(line) { break }
  }

  false
}

// The lines that come before any prose.
fn heading_of(part: Str) -> List<List<Piece>> {
  lines = sentences_of(part)
  lines[..(lines.find_where(line => is_prose(line)) else lines.size)]
}

// The "I" of "Staff Nurse I" is a grade.
fn is_prose(line: [Piece]) -> Bool {
  words = positions_in(line).filter_map(at => {
    is_grade = line[at].word() == "i" and line.get(at - 1)?.is_cue([:role, :title]) == true
    if is_grade { none } else { some(line[at]) }
  })

  states_subject(words) or words.any(piece => piece.word() is "my" | "me" | "you" | "your")
}
