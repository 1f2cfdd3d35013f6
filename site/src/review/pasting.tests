// Text that's pasted, which the page has to divide into paragraphs.
import ../statement { Statement }
import ./helpers { counted, four_years_in_icu, on_ward, statuses_in_2027 }

fn pasted(text: Str) -> List<Text> {
  var statement = Statement(1, "", "")
  _ = statement.paste(0, (0, 0), text)
  statement.paragraphs.map(it => it.text)
}

test "an employer's name that ends in a point doesn't give its dates to the next job" {
  resume = "ER Nurse\nAsian Hospital, Inc.\nJanuary 2020 - December 2024\n"
    + "ICU Nurse\nManila Doctors, Inc.\nJanuary 2025 - June 2025"
  expect counted(resume, on_ward(:emergency)) == (60, 60)
  expect counted(resume, on_ward(:intensive_care)) == (6, 6)
  expect statuses_in_2027("{resume}\n\n{four_years_in_icu}") == [:unsupported]
}

test "a bullet that says a post was unpaid stays with that post" {
  entry = "ICU Nurse, January 2020 - December 2024\n• Monitored ventilated patients.\n"
    + "• Unpaid volunteer post."
  expect statuses_in_2027("{entry}\n\nI have four years of paid ICU experience.") == [:unsupported]
}

test "prose that's pasted a paragraph to a line is still divided" {
  lines: List<Text> = [
    "I worked in the ICU from January 2020 to December 2024.",
    "I have worked in the ER since January 2025.",
  ]
  expect pasted(lines.join("\n")) == lines
}
