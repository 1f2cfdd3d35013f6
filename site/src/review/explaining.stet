// Where a gap belongs in the statement, and the sentences that can fill it.
import ../rules/months { Run, full_name }
import ./story { Source, Story }

pub table Reason | label: Str             | words: Str {
  study          | "Study or exam review" | "I was studying"
  leave          | "Leave"                | "I was on leave"
  family         | "Caring for family"    | "I was caring for my family"
  job_search     | "Looking for work"     | "I was looking for work"
  other_work     | "Work outside nursing" | "I worked outside nursing"
  nursing        | "Another nursing job"  | "I worked as a nurse"
}

pub fn sentence_for(gap: Run, reason: Reason) -> Text {
  if gap.length() == 1 { return "In {full_name(gap.first)} {reason.words}." }
  "From {full_name(gap.first)} to {full_name(gap.last)} {reason.words}."
}

// The id of the paragraph that a gap is shown under. That's the one that leads up to it, unless
// the statement runs from newest to oldest there.
pub fn paragraph_above(story: Story, gap: Run) -> Int? {
  earlier = try story.sources.last_where(it => it.stint.entry.period.end.last == gap.first - 1)
  later: read Source? =
    story.sources.first_where(it => it.stint.entry.period.start.first == gap.last + 1)
  at = try story.passages.find_where(it => it.id == earlier.paragraph)
  above = story.passages.get(at - 1)?.id
  if above is not none and above == later?.paragraph { above } else { earlier.paragraph }
}
