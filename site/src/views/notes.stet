// What's written under a paragraph: its hints, its overlaps, and the gap that follows it.
import icons { Icon }
import widgets/menus { Menu, MenuItem }
import ../desk
import ../findings
import ../review/explaining { Reason, paragraph_above, sentence_for }
import ../review/hints { hints_on }
import ../review/story { Passage }
import ../review/wording
import ../rules/months { Run, in_words }

pub view Notes(passage: Passage) {
  story = findings.story

  <div class="notes">
    for at, hint in hints_on(story, passage) key at {
      <p class="note hint"><Icon name={icons.pencil_line}/>{wording.advice_for(hint, passage)}</p>
    }
    for overlap in findings.overlaps key (overlap.job, overlap.other) {
      if story.sources[overlap.other].paragraph != passage.id { continue }
      <p class="note overlap">
        <Icon name={icons.layers_2}/>{wording.describe_overlap(overlap, story.history)}
      </p>
    }
    for gap in findings.unexplained key gap.first {
      if paragraph_above(story, gap) == passage.id { <Gap gap={gap} paragraph={passage.id}/> }
    }
  </div>
}

view Gap(gap: Run, paragraph: Int) {
  <div class="gap">
    <p><strong>"{in_words(gap.length())} unexplained: "</strong>{gap.label()}</p>
    <Menu id="explain-{gap.first}" class="small screen-only" aria-label="Explain {gap.label()}">
      view label() { "Explain" <Icon name={icons.chevron_down}/> }
      for reason in Reason.all {
        <MenuItem
          on.click={desk.change_at_caret(it => it.add_after(paragraph, sentence_for(gap, reason)))}
        >
          {reason.label}
        </MenuItem>
      }
    </Menu>
  </div>
}
