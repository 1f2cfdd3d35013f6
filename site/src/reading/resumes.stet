// Tells a résumé's entries from prose, in text that's pasted.
import ./pieces { Piece, has_cue, has_date, sentences_of, wards_in }
import ./tokens { word_set }

// Given text that's cut after each line that ends in a point, says which part a résumé begins in.
pub fn start_of_resume(parts: [Text]) -> Int? {
  first = try parts.find_where(part => is_bullet(part) or gives_dates(part))

  // A bullet goes with the line above it, and dates go with the last heading that has a post.
  from = if is_bullet(parts[first]) {
    max(0, first - 1)
  } else {
    parts[..=first].find_last_where(part => has_post(part))
      else parts[..first].find_last_where(part => not heading_of(part).is_empty())
      else first
  }

  // The employer may be named above that, but a second post is in a summary.
  is_whole = has_post(parts[from])
  before = parts[..from].find_last_where(
    part => sentences_of(part).any(it => is_prose(it)) or (is_whole and has_post(part))
  )
  before.map(at => at + 1) else 0
}

const bullets = word_set("• ◦ ▪ ■ ● ○ ‣ · ➢ ➤ ✓ \u{f0b7} \u{f0a7} - – — *")

fn is_bullet(line: Str) -> Bool { line.trim().char_list().first() is some(c) and bullets.has("{c}") }

// A date by itself may be that of a letter.
fn gives_dates(part: Str) -> Bool {
  heading = heading_of(part).flat_map(line => line)
  dates = heading.count(piece => piece.is_date())
  is_job = not wards_in(heading).is_empty()
    or heading.any(piece => piece.is_cue([:role, :workplace]) or piece.word() == "since")
  dates > 1 or (dates == 1 and is_job)
}

// A post under the dates may be the next entry's.
fn has_post(part: Str) -> Bool {
  for line in heading_of(part) {
    if has_cue(line, [:role, :title]) { return true }
    if has_date(line) { break }
  }

  false
}

// The lines that come before any prose.
fn heading_of(part: Str) -> List<List<Piece>> {
  lines = sentences_of(part)
  lines[..(lines.find_where(line => is_prose(line)) else lines.size)]
}

const prose_words = word_set("""
  i'm i've i'll my me we you your she he it they this is was are were has have had began ran lasted
  """)

// The "I" of "Staff Nurse I" is a grade.
fn is_prose(words: [Piece]) -> Bool {
  for at, piece in words {
    is_subject = piece.word() == "i" and words.get(at - 1)?.is_cue([:role, :title]) != true
    if is_subject or prose_words.has(piece.text.cut(' ').0) { return true }
  }

  false
}
