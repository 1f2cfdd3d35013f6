import ../statement { Paragraph }
import ./checks { checks_of }
import ./helpers { today }
import ./story { Story }

// If they didn't, the highlights would slide out from under their words.
test "the stretches spell out the paragraph" (before: Text, middle: Text, after: Text) {
  text = "{before} two years’ ICU experience {middle} ER, 2019–May 2020 {after}"
  story = Story([Paragraph { id: 1, text }], today)
  expect stretches_of(story.passages[0], checks_of(story)).map(it => it.text).join("") == text
}
