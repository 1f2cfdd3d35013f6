// Reads the nurse's own relatives, such as "my bedridden aunt".
import ./tokens { Found, Token, text_at, word_set }
import ./vocabulary { Cue }

// Without "my" or "our", these may well be patients.
const close_family = word_set("""
  mother father mom mum dad mama papa parent son daughter child children kid baby newborn twin
  husband wife spouse partner fiance fiancee fiancé fiancée family brother sister sibling law
  """)
const other_relatives = word_set("""
  relative aunt auntie aunty uncle cousin niece nephew grandma grandpa granny
  nanay tatay inay itay lola lolo tita tito kuya ate ninang ninong
  """)

const not_adjectives = word_set("""
  , . ; ( i a an the my and or of in on at as to for from with patient patients ward nursing
  client employer colleague friend
  """)
const caring_for_kin = word_set("""
  care cared caring cares look looked looking nursed nursing nurse tend tended tending attended
  caregiver carer caretaker
  """)

// It's `family_care` if the words beside the relative say that the nurse cared for them.
pub fn relative_at(tokens: [Token], at: Int) -> Found<Cue>? {
  // This takes in the "after" of "looked after", which would otherwise begin a phrase.
  is_looked_after = tokens[at].text == "after" and text_at(tokens, at - 1).starts_with("look")
  next = try after_relative(tokens, at + Int(is_looked_after))
  verb = at - 1 - Int(text_at(tokens, at - 1) is "for" | "of" | "to")
  is_cared_for = caring_for_kin.has(text_at(tokens, verb))
    or text_at(tokens, next) is "nurse" | "private" | "caregiver" | "carer" | "bedside"
  Found { value: if is_cared_for { :family_care } else { :relative }, next }
}

pub fn is_kin(word: Str) -> Bool {
  stem = stem_of(word)
  other_relatives.has(stem) or close_family.has(stem.trim_prefix("grand"))
}

fn stem_of(word: Str) -> Str { word.trim_prefix("step").trim_prefix("god").trim_suffix("s") }

fn after_relative(tokens: [Token], at: Int) -> Int? {
  is_own = text_at(tokens, at) is "my" | "our"
  if not is_own and text_at(tokens, at) is not ("a" | "an") { return none }
  for noun in at + 1..=at + 5 {
    word = text_at(tokens, noun)
    if not_adjectives.has(word)
        or (noun > at + 3 and text_at(tokens, noun - 1) != "old" and word != "old") {
      return none
    }

    stem = stem_of(word)
    is_close = close_family.has(stem.trim_prefix("grand"))
    if other_relatives.has(stem)
        or (is_close and (is_own or text_at(tokens, noun + 1) == "member")) {
      return noun + 1
    }
  }

  none
}
