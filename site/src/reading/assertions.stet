// Reads what the page calls claims, such as "over four years in intensive care". In the code they
// are assertions, since `claim` is one of Stet's words.
import ../lists { positions_in }
import ../rules/entry { Scope }
import ./activity { may_be_nursing, stated_activity }
import ./conditions { Condition, conditions_in, is_window }
import ./extent { extent_of, is_claimed, list_goes_on, shared_conditions }
import ./openings { with_opening_last, with_openings_last }
import ./options { with_option }
import ./pieces {
  Piece, has_amount, has_cue, has_date, has_word, is_sign_of_job, names_work, phrase_around,
  phrases_of, wards_in, word_at,
}
import ./stints { refers_back }
import ./subjects { spent_on, with_claim_apart, with_subjects_joined }
import ./tokens { Span, word_set }
import ./wards { claimed_wards }

// `scope` is none if it's about something that the page doesn't track, such as wound care. `stint`
// is the position of the one job that it's about, unless it's about the whole career.
pub data Assertion {
  // Where its words begin, without its conditions. That's how its amount is found in its sentence.
  offset: Int,
  // The words that are quoted and highlighted.
  span: Span,
  needed: Int,
  scope: Scope?,
  stint: Int? = none,
  conditions: List<Condition> = [],
  // Every ward of the scope has to meet it alone.
  is_for_each: Bool = false,
  // Its wards are joined by "and", so each needs a month.
  needs_every_ward: Bool = false,
}

// Reads the rest of the assertion's sentence. One with a condition grows to cover all of its words.
pub fn Assertion.qualify(edit self, written: [Piece]) {
  reworded = with_opening_last(written, @amount_in(written))
  sentence: [Piece] = if reworded is some(pieces) { pieces } else { written }
  amount = @amount_in(sentence)
  (from, to) = if @stint is none {
    extent_of(sentence, amount)
  } else {
    phrase_around(sentence, amount)
  }

  words = sentence[from..to]
  @conditions += if @stint is none {
    shared_conditions(sentence, amount) + conditions_in(words, @offset)
  } else {
    // For one job, the dates are what's tested. Its pay and place only say which job it is, unless
    // they're claimed apart from those, as in "I had four years of paid work there".
    conditions_in(words.filter(piece => not piece.is_date()), @offset).filter(it => {
      is_after = sentence[amount + 1..to].any(piece => piece.span.from == it.span.from)
      it.topic is :when | :continuity or (is_after and not has_date(words))
    })
  }

  if @stint is none { @read_without_options(written) }
  if says_each(words) {
    @is_for_each = true

    // "Each" can't be tested on just those of its wards that the page knows.
    if (@scope?.wards.size else 0) < 2 or list_goes_on(sentence, to) { @scope = none }
  }

  if @conditions.is_empty() { return }
  quoted = words.sorted_by(piece => piece.span.from)
  first = quoted.first_where(piece => not before_a_quote.has(piece.word())) else sentence[amount]
  last = quoted.last_where(piece => not small_words.has(piece.word()) or piece.word() == ")")
    else sentence[amount]
  @span = first.span.through(last.span)
}

// Words such as "in the last five years" would otherwise hide the ward after them, or pass for a
// field that the page doesn't track.
fn Assertion.read_without_options(edit self, sentence: [Piece]) {
  wordings = @conditions.filter_map(it => it.wording)
  if wordings.is_empty() { return }
  (found, _) =
    split_off_assertions(sentence.filter(piece => not wordings.any(it => it.words.has(piece))))
  plain: read Assertion? = found.first_where(it => it.offset == @offset)
  (@scope, @needs_every_ward) = (plain?.scope, plain?.needs_every_ward else false)
}

// Moves the conditions that the page can test into the scope.
pub fn Assertion.apply_options(edit self) {
  claim @conditions == (old @conditions).filter(it => it.wording is none)

  for wording in @conditions.filter_map(it => it.wording) {
    @scope = @scope.map(scope => with_option(scope, wording.option))
  }

  @conditions.retain(it => it.wording is none)
}

fn Assertion.amount_in(self, sentence: [Piece]) -> Int {
  sentence.find_where(piece => piece.span.from == @offset) else panic("it begins at its amount")
}

// The "each" of "two patients each shift" isn't about wards.
fn says_each(words: [Piece]) -> Bool {
  at = words.find_where(piece => piece.word() is "each" | "apiece") else return false
  word_at(words, at + 1) is not ("shift" | "day" | "night" | "week" | "month" | "year" | "patient")
}

// The totals that have to meet it.
pub fn Assertion.scopes(self) -> List<Scope> {
  claim if @scope is none { result.is_empty() }
  claim if @scope is some(whole) and not @is_for_each { result == [whole] }

  // With "each", no ward is left out, and none loses the claim's hours or its other options.
  claim if @scope is some(whole) and @is_for_each {
    result.size == whole.wards.size and every i, ward in whole.wards {
      result[i].wards == [ward] and result[i] == Scope { ..whole, wards: result[i].wards }
    }
  }

  scope = @scope else return []
  if @is_for_each { scope.by_ward() } else { [scope] }
}

// The totals that need a month each.
pub fn Assertion.joined_scopes(self) -> List<Scope> {
  claim if @scope is none or not @needs_every_ward { result.is_empty() }
  claim if @scope is some(whole) and @needs_every_ward {
    result.size == whole.wards.size and every i, ward in whole.wards {
      result[i].wards == [ward] and result[i] == Scope { ..whole, wards: result[i].wards }
    }
  }

  scope = @scope else return []
  if @needs_every_ward { scope.by_ward() } else { [] }
}

const before_a_quote = word_set(", ; and but including with i i've have also")

// Returns what a sentence asserts about the whole career, and the rest of its words.
pub fn split_off_assertions(sentence: [Piece]) -> (List<Assertion>, List<Piece>) {
  var found = List<Assertion>(), rest = List<Piece>(), is_career = false
  phrases = with_opening_joined(phrases_of(with_openings_last(sentence)))
  for phrase in with_subjects_joined(phrases).flat_map(it => with_claim_apart(it)) {
    // A bare number goes the way of the amount that it carries on.
    amount = phrase.first_where(piece => piece.amount() is not none)
    if amount?.is_carried_on == false { is_career = is_about_career(phrase, sentence) }
    if amount is none
        or not is_career
        or not may_be_about_nursing(phrase)
        or only_dates_an_event(phrase) {
      rest.extend(phrase)
      continue
    }

    found.append(assertions_in(phrase, none))
    if has_date(phrase) { rest.append(without_subject(phrase)) }
  }

  (found, rest)
}

// The opening of "In intensive care, I have four years" says what the years were spent on.
fn with_opening_joined(phrases: [List<Piece>]) -> List<List<Piece>> {
  [opening, next, ..] = phrases else return phrases
  joined = opening + next
  is_subject = (word_at(opening, 0) is "in" | "as") and has_amount(next) and not has_date(joined)
  if is_subject { [joined] + phrases[2..] } else { phrases }
}

// "I left after six months" claims nothing, and is still needed for the job before it.
fn only_dates_an_event(phrase: [Piece]) -> Bool {
  word_at(phrase, 0) == "after" and assertions_in(phrase, none).is_empty()
}

const time_limits = word_set("since before after")
const summing_up = word_set("experience total altogether combined background bring gained career")

fn is_about_career(phrase: [Piece], sentence: [Piece]) -> Bool {
  if has_word(phrase, summing_up) { return true }
  if not has_date(sentence) { return not refers_back(sentence) }

  // "I have two years in the ICU since 2021" isn't a job that has gone on since then.
  is_held = phrase.find_where(piece => piece.amount() is not none) is some(at)
    and word_at(phrase, at - 1) == "have"
  if is_held and has_word(sentence, time_limits) { return true }

  // Nor is "I graduated in 2015 and have six years in the ICU" one that ended then.
  if is_held and word_at(phrase, 0) == "and" and not has_date(phrase) {
    return not refers_back(phrase)
  }

  // Nor is "I graduated in 2015 and have been an ICU nurse for six years".
  dated = phrases_of(sentence).filter(it => has_date(it))
  if names_work(phrase) and dated.all(it => is_about_study(it)) {
    return not has_date(phrase) and not refers_back(phrase)
  }

  // In "I worked there from 2015 to 2020 and spent two years in the ICU", not all of it was ICU.
  is_afterword = has_cue(sentence, [:work, :role]) and not has_cue(phrase, [:work, :role])
  is_afterword and not has_date(phrase) and not wards_in(phrase).is_empty()
}

fn is_about_study(phrase: [Piece]) -> Bool {
  stated = stated_activity(phrase)
  stated == :study or (stated is none and phrase.any(piece => piece.text == "graduated"))
}

pub fn may_be_about_nursing(phrase: [Piece]) -> Bool {
  may_be_nursing(stated_activity(phrase)) and not has_cue(phrase, [:plan])
}

fn without_subject(phrase: [Piece]) -> List<Piece> {
  first = phrase.find_where(piece => piece.amount() is not none) else return phrase
  phrase[..first] + phrase[first..].filter(piece => piece.amount() is none and piece.ward() is none)
}

pub fn assertions_in(phrase: [Piece], stint: Int?) -> List<Assertion> {
  var found = List<Assertion>()
  claimed = positions_in(phrase).filter(at => is_claimed(phrase, at))
  for at, piece in phrase {
    amount = piece.amount() else continue
    if is_window(phrase, at) and not claimed.is_empty() { continue }
    before = if claimed.any(other => other < at) { phrase[at..at] } else { phrase[..at] }
    after = spent_on(phrase, at)
    if amount.qualifier == :under or (stint is none and not is_about_work(before, after)) {
      continue
    }

    scope = scope_of(before, after)
    is_known = stint is not none or is_tracked(before, after)
    last = after.last_where(word => not small_words.has(word.word())) else piece
    span = piece.span.through(last.span)
    found.push(Assertion {
      offset: span.from,
      span,
      needed: amount.needed(),
      scope: if is_known { some(scope) } else { none },
      stint,
      needs_every_ward: scope.wards.size > 1
        and are_joined(if wards_in(after).is_empty() { before } else { after }),
    })
  }

  found
}

const ward_joints = word_set("and & , plus well")

// The wards of "the ICU and the ER" are, but not those of "the ICU or the ER".
fn are_joined(words: [Piece]) -> Bool {
  first = words.find_where(piece => piece.ward() is not none) else return false
  last = words.find_last_where(piece => piece.ward() is not none) else return false
  between = words[first..last]
  has_word(between, ward_joints) and not between.any(piece => piece.word() == "or")
}

const small_words =
  word_set("a an the of in on at as to for from since with between until , : ( ) -")

const work_words = word_set("experience nursing practice practiced practised career")

// "I have been married for five years" asserts nothing that an employer would check.
fn is_about_work(before: [Piece], after: [Piece]) -> Bool {
  both = before + after
  is_job = both.any(is_sign_of_job) or has_word(both, work_words)
  is_job or word_at(after, 0) is "in" | "of" | "as" | "at"
}

const nursing_word = word_set("nursing")

// "An ICU nurse with five years of experience" is about the ICU, unless it says "nursing".
fn scope_of(before: [Piece], after: [Piece]) -> Scope {
  names_own = not wards_in(after).is_empty() or has_word(after, nursing_word)
  Scope {
    wards: if names_own { claimed_wards(after) } else { claimed_wards(before) },
    is_full_time: (before + after).any(
      piece => piece.meaning is :hours(hours) and hours.load == :full_time
    ),
  }
}

const plain_words = word_set("""
  a an the my of in as on at for with total all now ' ’ ( ) , experience nursing clinical practice
  professional hands direct patient care setting settings continuous combined post registration
  solid extensive paid background service career since from i have
  """)
const narrowing_words = word_set("in at on")

// Without a ward, it's only taken to be about nursing as a whole if no word could be narrowing it.
// Otherwise "five years in wound care" would be supported by five years of anything.
fn is_tracked(before: [Piece], after: [Piece]) -> Bool {
  if not wards_in(after).is_empty() { return has_own_total(after) }
  if not after.all(is_plain) { return false }
  if has_word(after, nursing_word) { return true }
  if not wards_in(before).is_empty() { return has_own_total(before) }
  narrowed = before.find_where(piece => narrowing_words.has(piece.word())) else before.size
  before[narrowed..].all(is_plain) and not names_specialty(before)
}

// Years in "the burn unit" can't be told from those on any other ward that the page doesn't know,
// nor those in "pediatric oncology" from the rest of either.
fn has_own_total(pieces: [Piece]) -> Bool {
  for at in 1..pieces.size {
    if wards_in(pieces[at - 1..=at]).size == 2 { return false }
  }

  not pieces.any(piece => piece.meaning is :unknown_ward | :cue(:special_role))
}

const compliments = word_set("filipino filipina dedicated experienced caring compassionate skilled")

// Finds a "head nurse", a "dermatology nurse" or "burn patients".
fn names_specialty(pieces: [Piece]) -> Bool {
  for at, piece in pieces {
    word = word_at(pieces, at - 1)
    is_qualified = word != "" and not plain_words.has(word) and not compliments.has(word)
    if is_qualified and piece.meaning is :cue(:title | :workplace) { return true }
  }

  has_cue(pieces, [:special_role])
}

fn is_plain(piece: Piece) -> Bool {
  match piece.meaning {
    :word(word) => plain_words.has(word)
    :short_length(_) | :ruled_out_ward => false
    :cue(cue) => cue is :title | :role | :work | :workplace
    else => true
  }
}
