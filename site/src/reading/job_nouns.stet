// The nouns that stand for a job. Which ones do depends on what's said of it, so each use has a
// list, and moving a word from one to another changes some answers.
import ./tokens { word_set }

const plain = "post position"
const engagements = "{plain} job contract employment"
const roles = "{plain} role duties"

// "My contract ends in June 2027"
pub const that_end = word_set("{engagements} stay")

// "I left my job", or "my contract ended"
pub const that_are_left = word_set("{engagements} work nursing employer")

// "My role was pharmacist"
pub const that_have_titles = word_set("{roles} job title capacity work")

// "I held a post in the ICU", which has no other word for work
pub const that_show_work =
  word_set("{roles} duty stint spell assignment experience practice practiced practised nights")

// "My first job was in the ICU", whose subject isn't the nurse, though it's about her
pub const that_are_subjects = word_set("""
  {engagements} {roles} duty stint assignment experience work appointment deployment placement
  project career stay rotation time service term tenure shifts hours years dates
  """)

const experience = "experience work practice nursing"

// The noun that "four years of paid, continuous experience" is waiting for
pub const after_conditions = word_set(experience)

// The same after other adjectives, as in "four years of solid, hands-on care"
pub const after_amounts = word_set("{experience} service care")
