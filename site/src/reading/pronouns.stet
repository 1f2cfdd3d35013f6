// The words by which a statement refers to the nurse. Each use has a list, and moving a word from
// one to another changes some answers.
import ./tokens { word_set }

const i = "i i've"

// The subject of what she did, or has done
pub const first_person = word_set(i)

// Any of these shows that a statement is in the first person.
pub const signs_of_first_person = word_set("{i} i'm my")

// A phrase that has one of these is about her, whoever else it names.
pub const own_subjects = word_set("{i} i'm i'd i'll we")

// A line with none of these is read as a résumé's. asides.stet says who "she" is.
pub const prose_subjects = word_set("{i} i'm i'd she he")

// These begin the main clause after an opening such as "For six years".
pub const after_openings = word_set("{i} i'd she he we my")
