import ../rules/months { month_of }
import ./pieces { sentences_of }

// Each clause's text, after what its date marks.
fn read(text: Str) -> List<Text> {
  clauses_of(sentences_of(text)[0], month_of(2026, 6)).map(clause => {
    words = text[clause.pieces[0].span.from..clause.pieces[clause.pieces.size - 1].span.to]
    match clause.mention {
      :range(start, end) => "{Run(start.months.first, end.months.last).label()}: {words}"
      :lone(role, _) => "{role.name}: {words}"
      :undated => "undated: {words}"
    }
  })
}

fn marks(text: Str) -> Text { read(text).map(line => Text(line.cut(':').0)).join(", ") }

test "ranges" {
  expect marks(
    each("from 2015 to 2018", "2015–18", "2015-2018", "between 2015 and 2018", "2015 up to 2018")
  ) == "Jan 2015 – Dec 2018"
  expect marks(each("May 2024 to the present", "05/2024-now", "from May 2024 to date"))
    == "May 2024 – Jun 2026"
}

test "a month with no year takes one from the other end" {
  expect marks("March-June 2021") == "Mar – Jun 2021"
  expect marks(each("November to February 2021", "November 2020 until February"))
    == "Nov 2020 – Feb 2021"
  expect marks("I may march on") == "undated"
}

test "each range keeps its own ward" {
  expect read("In the ER from 2015 to 2017, then in the ICU and the OR from 2018 to 2020") == [
    "Jan 2015 – Dec 2017: In the ER from 2015 to 2017,",
    "Jan 2018 – Dec 2020: then in the ICU and the OR from 2018 to 2020",
  ]
}

test "a lone date takes its meaning from the words around it" {
  expect marks("I joined in 2015, moved to the ICU in 2017 and left in 2020") == "start, move, end"
  expect marks("In 2015, after passing the boards, I joined the ER") == "start"
  expect marks("I passed the boards in 2014 and worked in the ER in 2015") == "event, during"
  expect marks("I will work in the ICU from 2026 to 2028") == "event"
}
