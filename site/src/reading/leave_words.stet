// What the words around a mention of leave say about its length, and about when it fell.
import ../rules/period { Length }
import ./pieces {
  Piece, has_cue, has_date, has_word, leave_openers, phrase_around, word_at, wording_at,
}
import ./tokens { word_set }

// `at` is the position of the word for leave, and its phrase runs from `from` to just before `to`.
pub data Remark { sentence: [Piece], at: Int, from: Int, to: Int }

pub fn Remark.cue(self) -> read Piece { @sentence[@at] }

// Each mention of leave that the nurse may have taken from a job.
pub fn remarks_on_leave(sentences: [List<Piece>]) -> List<Remark> {
  sentences.flat_map(sentence => remarks_in(sentence)).filter(remark => remark.was_taken())
}

// Whether a clause about leave may tell of the nurse's going on it, from a job.
pub fn may_begin_leave(clause: [Piece]) -> Bool {
  remarks = remarks_in(clause)
  remarks.is_empty()
    or remarks.any(remark => remark.is_own() and not remark.is_jobless() and not remark.is_over())
}

// It is in "after my leave" or "back from maternity leave".
fn Remark.is_over(self) -> Bool {
  has_article = word_at(@sentence, @at - 1) is "a" | "my" | "the" | "that" | "this"
  word_at(@sentence, @at - 1 - Int(has_article)) is "after" | "following" | "from"
}

fn remarks_in(sentence: [Piece]) -> List<Remark> {
  var remarks = List<Remark>()
  for at, piece in sentence {
    if not piece.is_cue([:leave]) { continue }
    (from, to) = phrase_around(sentence, at)
    remarks.push(Remark { sentence, at, from, to })
  }

  remarks
}

const leave_denials = word_set("no not never without")

const others_on_leave =
  word_set("colleague colleagues coworker coworkers nurses staff patients who they their")

const covering = word_set("cover covered covering relieved relieving replaced replacing")

fn Remark.was_taken(self) -> Bool {
  if @is_jobless() { return false }
  if @cue().is_cue([:not_working]) {
    return word_at(@sentence, @at + 1) == "for" and @length() is not none
  }

  @is_own()
}

fn Remark.is_jobless(self) -> Bool {
  @cue().text is "unemployed" | "not employed" | "between jobs" | "out of work"
}

// It isn't in "I never took leave" or "I covered for colleagues on leave".
fn Remark.is_own(self) -> Bool {
  lead = @sentence[@from..@at]
  subject = lead.find_last_where(piece => piece.word() is "i" | "my" | "me") else 0
  not lead[subject..].any(
    it => leave_denials.has(it.text) or others_on_leave.has(it.text) or covering.has(it.text)
  )
}

const before_a_length = word_set(", ( - : for of which that was lasted lasting")
const length_stoppers = word_set("i took went had got")

// Reads "six months of leave", "leave for six months" or "leave, which lasted six months". The two
// years of "after two years I took leave" aren't the leave's.
pub fn Remark.length(self) -> Length? {
  for at in reverse @from..@at {
    if length_stoppers.has(@sentence[at].word()) or leave_openers.has(@sentence[at].word()) {
      break
    }

    if @sentence[at].length() is some(length) { return @unless_repeated(length) }
  }

  for at in @at + 1..@sentence.size {
    if @sentence[at].length() is some(length) {
      return if before_a_length.has(word_at(@sentence, at - 1)) {
        @unless_repeated(length)
      } else {
        none
      }
    }

    if at >= @to and not before_a_length.has(@sentence[at].word()) { break }
  }

  none
}

// The most months that each of its spells lasted. It has none if it has no length.
pub fn Remark.spells(self) -> List<Size> {
  length = @length() else return []
  if @is_a_sum() { List.filled(length.most, Size(1)) } else { [length.most] }
}

const sums = word_set("total totaling totalling altogether combined overall cumulative accumulated")

// "Six months of leave in all" may have been taken a month at a time.
pub fn Remark.is_a_sum(self) -> Bool {
  for at, piece in @sentence {
    is_in_all = piece.word() == "all" and word_at(@sentence, at - 1) == "in"
    if is_in_all or sums.has(piece.word()) or piece.is_cue([:on_and_off]) { return true }
  }

  false
}

const repeats = word_set("each twice thrice times every both per annually yearly")

// "Three months of leave for each child" is more than three months.
fn Remark.unless_repeated(self, length: Length) -> Length? {
  is_plural = @cue().text.ends_with("leaves") or @cue().text.ends_with("breaks")
  if is_plural or has_word(@sentence[@from..@to], repeats) { none } else { length }
}

pub type Side = inside | before | after

// Where the words put the leave, if they do, for the job whose first date is at the offset `job`.
pub fn Remark.side_of(self, job: Int, sentences: [List<Piece>]) -> Side? {
  date = @sentence.find_where(piece => piece.span.from == job)
  is_later = job < @cue().span.from

  // In the job's own sentence, the words before its date are about the job.
  if @stated_side(if is_later { date else 0 } else { 0 }) is some(side) { return side }
  match (date, is_later) {
    (some(at), true) => @side_after_date(at)
    (some(_), false) => :before
    (none, true) if comes_next(@sentence) => :after
    (none, false)
      if sentences.any(it => comes_next(it) and it.any(piece => piece.span.from == job)) => :before
    else => none
  }
}

// It is in "I am currently on leave" and "Now, I am on leave".
pub fn Remark.is_now(self) -> Bool {
  words = @sentence[(if @from == 1 { 0 } else { @from })..@to]
  words.any(piece => piece.word() is "now" | "currently") and not has_date(words) and not @is_over()
}

const before_leaving = word_set("i can could may must")

// With no job in its paragraph, it isn't in "After that I took a break", "I will need leave" or "I
// can leave at any time".
pub fn Remark.may_be_from_a_job(self) -> Bool {
  is_verb = @cue().text == "leave" and before_leaving.has(word_at(@sentence, @at - 1))
  if is_verb or has_cue(@sentence[@from..@at], [:plan]) { return false }
  match @stated_side(0) {
    some(side) => side == :inside
    none => not comes_next(@sentence)
  }
}

// The nearest word that says anything decides, and those that lead up to the leave come first.
fn Remark.stated_side(self, first: Int) -> Side? {
  for at in reverse first..@at {
    if at >= @from and leave_openers.has(@sentence[at].word()) { return :inside }
    if @follows_leaving(at) { return :after }
    if side_at(@sentence, at) is some(side) { return side }
  }

  for at in @at + 1..min(@to + 1, @sentence.size) {
    if side_at(@sentence, at) is some(side) { return side }
  }

  none
}

// Reads "during", "after that", "before joining" and the like.
fn side_at(sentence: [Piece], at: Int) -> Side? {
  object = at + 1 + Int(word_at(sentence, at + 1) == "to")
  next = sentence[object..min(object + 2, sentence.size)]
  is_job = word_at(next, 0) is "that" | "this" | "which" | "then"
    or next.any(piece => piece.text is "job" | "jobs" | "contract" | "contracts")
  match sentence[at].word() {
    "during" | "while" | "meanwhile" => :inside
    "afterward" | "afterwards" | "thereafter" | "followed" | "now" | "currently" => :after
    "after" | "following" | "since" | "between" if is_job or has_cue(next, [:end]) => :after
    "beforehand" | "previously" | "preceded" => :before
    "before" | "prior" if is_job or has_cue(next, [:start]) => :before
    else => none
  }
}

// It does in "I resigned to take a break", but not in "before I left I took leave" or "I left after
// six months of leave".
fn Remark.follows_leaving(self, verb: Int) -> Bool {
  ends_contract =
    @sentence[verb].is_cue([:finish]) and wording_at(@sentence, verb - 1) == "contract"
  if not @sentence[verb].is_cue([:end]) and not ends_contract { return false }
  is_before = word_at(@sentence, phrase_around(@sentence, verb).0) is "before" | "prior"
  not is_before and (@from <= verb or word_at(@sentence, @from) != "after")
}

const sequels = word_set("then before until when")

// In the job's own sentence, these are "…, after a break" and "…, and then took a break".
fn Remark.side_after_date(self, date: Int) -> Side? {
  if has_cue(@sentence[date..], [:comeback, :end]) { return none }
  if @sentence[@from..@at].any(piece => piece.word() is "after" | "following") { return :before }
  if has_word(@sentence[@from..@at], sequels) { :after } else { none }
}

// Whether a sentence begins with "then", "I then" or "after that".
fn comes_next(sentence: [Piece]) -> Bool {
  word_at(sentence, 0) == "then" or word_at(sentence, 1) == "then" or side_at(sentence, 0) == :after
}

const further = word_set("another again second third also")

// "Leave" may be the same as "maternity leave", but "sick leave" and "another leave" aren't.
pub fn Remark.may_be_same_as(self, other: Remark) -> Bool {
  is_same_kind = @cue().text.ends_with(other.cue().text) or other.cue().text.ends_with(@cue().text)
  is_same_kind and not [self, other].any(it => has_word(it.sentence[it.from..it.to], further))
}

const definite = word_set("the that this my")

pub fn Remark.is_definite(self) -> Bool { has_word(@sentence[max(@from, @at - 2)..@at], definite) }

// Whether it's "the leave" or "my maternity leave", after a remark that named at least as much.
pub fn Remark.refers_to(self, other: Remark) -> Bool {
  is_named = other.cue().span.from < @cue().span.from and other.cue().text.ends_with(@cue().text)
  is_named and definite.has(word_at(@sentence, @at - 1)) and @may_be_same_as(other)
}
