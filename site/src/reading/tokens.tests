fn spaced(text: Str) -> Text { tokens_of(text).map(token => token.text).join(" ") }

test "spelling is evened out" {
  expect spaced("Full-time at St. Luke’s, Parañaque") == "full time at st luke , parañaque"
  expect spaced("I didn't work in the OR or ED.") == "i not work in the OR or ED ."
  expect spaced("Mar.–June 2018, 37.5h") == "mar - june 2018 , 37.5 h"
}

test "a point after an abbreviation can still end a sentence" {
  expect spaced("Acme Inc. From 2019") == "acme inc . from 2019"
  expect spaced("until May. Work") == "until may . work"
}

test "spans are in order, and never cut a character" (text: Text) {
  var reached = 0
  for token in tokens_of(text) {
    expect reached <= token.span.from < token.span.to
    expect text.slice(token.span.from, token.span.to) is not none
    reached = token.span.to
  }
}
