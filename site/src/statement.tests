fn texts(statement: Statement) -> List<Text> { statement.paragraphs.map(it => it.text) }

test "text is divided at blank lines and after finished sentences" {
  statement = Statement(1, "", "One.\r\nTwo.\n\n\nStaff Nurse, ICU\n2019–2021\n\nEnd\n")
  expect texts(statement) == ["One.", "Two.", "Staff Nurse, ICU\n2019–2021", "End"]
  expect texts(Statement(1, "", statement.text())) == texts(statement)
  expect texts(Statement(1, "", "")) == [""]
}

test "joining undoes a split" (before: Text, after: Text) {
  var statement = Statement(1, "", "")
  statement.write(0, before + after)
  caret = statement.split(0, (before.size, before.size)) else panic("no split")
  expect texts(statement) == [before, after]
  expect statement.join_with_previous(caret.paragraph) == Caret { paragraph: 0, after: before }
  expect texts(statement) == [before + after]
}

test "a paste replaces the selection, and keeps what's on either side" {
  var statement = Statement(1, "", "abXcd\n\nlast")
  expect statement.paste(0, (2, 3), "1\n\n2\n\n3")?.after == "3"
  expect texts(statement) == ["ab1", "2", "3cd", "last"]
  expect Set.of(statement.paragraphs.map(it => it.id)).size == 4
}

test "there's always a paragraph" {
  var statement = Statement(1, "", "a\n\nb")
  expect statement.join_with_previous(0) is none
  statement.remove(0)
  statement.remove(1)
  expect texts(statement) == [""]
}
