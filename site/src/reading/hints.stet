// The hints that a paragraph earns by itself. The rest of the statement may yet answer some of
// them, so review/hints.stet decides which are shown.
import ../rules/entry { Ward }
import ./drafts { Draft }
import ./pieces { Piece, has_cue, has_word }
import ./stints { Stint, Unread }
import ./tokens { Span, word_set }

// Something that the nurse could write to be understood better. The span is that of the dates.
pub type Hint =
  | unread(Unread, Span)
  | only_a_year(Span)
  | no_role
  | no_ward
  | several_wards
  | broken_service
  | no_dates
  | undated_leave
  | leave_off_every_total
  | leave_from_last_job
  | unmeasured_leave
  | open_leave(Span)
  | open_move(Span)
  | moved_away(Span, Ward)
  | personal_time
  | partly_unpaid

pub fn hints_for(stint: Stint) -> List<Hint> {
  entry = stint.entry
  var hints = List<Hint>()
  if stint.has_no_length() and stint.start is some(span) { hints.push(:only_a_year(span)) }
  if entry.activity == :unnamed_work { hints.push(:no_role) }
  if entry.activity == :nursing and entry.wards.is_empty() { hints.push(:no_ward) }
  if entry.wards.size > 1 { hints.push(:several_wards) }
  if stint.is_broken() { hints.push(:broken_service) }
  hints
}

// Given a paragraph whose leave has been placed, asks about any that's still unaccounted for.
pub fn hint_on_leave(pieces: [Piece], drafts: [Draft], stints: [Stint]) -> Hint? {
  if stints.any(stint => stint.has_leave_of_unknown_length()) { return :unmeasured_leave }
  is_leave_read =
    drafts.any(draft => not draft.may_be_job()) or stints.any(stint => stint.entry.is_inside_job)
  if has_cue(pieces, [:leave]) and not is_leave_read { :undated_leave } else { none }
}

const past_job_words = word_set("was at")

// Whether a paragraph with no dates seems to be about a job.
pub fn describes_job(pieces: [Piece]) -> Bool {
  has_details = pieces.any(piece => piece.meaning is :ward(_) | :unknown_ward | :hours(_))
    or has_word(pieces, past_job_words)
  has_details and has_cue(pieces, [:work, :role]) and not has_cue(pieces, [:plan])
}
