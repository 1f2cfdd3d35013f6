// A move to another ward interrupts the job that the nurse was moved from.
import ../rules/entry { Entry }
import ../rules/months { Run }
import ../rules/period { between }
import ./pieces { Piece, phrase_around, word_at }
import ./wards { may_be_posting }

// These are "I was assigned to the ER", but not "I was also assigned to the ER".
pub fn tells_of_move(words: [Piece]) -> Bool {
  for at, piece in words {
    if piece.word() == "also" { return false }
    if not may_be_posting(piece) { continue }

    // The verb is a phrase or two back in "I was transferred, at short notice, to the ER".
    from = phrase_around(words, at).0
    lead = words[(if word_at(words, from + 1) == "to" { 0 } else { from })..at]
    if lead.any(is_word_for_move) { return true }
  }

  false
}

fn is_word_for_move(piece: Piece) -> Bool {
  piece.is_cue([:move]) or piece.text is "assigned" | "deployed" | "redeployed" | "seconded"
}

// Lets a move with no end run to the end of the job that it interrupts. With several jobs, that may
// be any one's end. It's none if there's no such job, or if the nurse was on no other ward.
pub fn rest_of_job(move: Entry, jobs: [Entry]) -> Entry? {
  claim if result is some(entry) { entry.is_rest_of_job and entry.is_move == move.is_move }

  // It reaches the end of every job that it interrupts, and lies within those jobs' months.
  claim every job in jobs {
    if result is some(entry) and move.interrupts(job) {
      entry.period.end.last >= job.period.end.last
    }
  }

  claim if result?.period is some(stretched) {
    (any job in jobs {
      move.interrupts(job) and job.period.start.first <= stretched.start.first
    })
      and (any job in jobs {
        move.interrupts(job) and stretched.end.last <= job.period.end.last
      })
  }

  left = jobs.filter(job => move.interrupts(job))
  begun = try left.map(job => job.period.start.first).min()
  end = Run(
    try left.map(job => job.period.end.first).min(),
    try left.map(job => job.period.end.last).max(),
  )

  start = Run(max(move.period.start.first, begun), move.period.start.last)
  earlier = jobs.filter(job => Run(begun, start.last).has(job.period.start.first))
  if earlier.all(job => job.wards == move.wards) { return none }

  Entry {
    ..move,
    period: between(start, end) else panic("each of those jobs ends after it starts"),
    is_rest_of_job: true,
    has_unmeasured_break: move.has_unmeasured_break or left.any(job => job.has_unmeasured_break),
  }
}
