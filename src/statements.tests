// Each of the line endings that Unicode has.
table Ending          | text: Str {
  line_feed           | "\n"
  carriage_return     | "\r"
  both                | "\r\n"
  vertical_tab        | "\u{b}"
  form_feed           | "\u{c}"
  next_line           | "\u{85}"
  line_separator      | "\u{2028}"
  paragraph_separator | "\u{2029}"
}

data Line { door: u8?, has_comment: Bool, ending: Ending }

test "every statement is read, with its line's number, however each line ends" (lines: List<Line>) {
  var text = "", expected = List<Statement>()
  for index, line in lines {
    text.add(" ")
    if line.door is some(door) {
      text.add("door {door}")
      expected.push(Statement { line: index + 1, keyword: "door", values: ["{door}"] })
    }

    if line.has_comment { text.add("# door 0") }
    text.add(line.ending.text)
  }

  expect Statements.read(text, ["door"]).each_of(["door"]) == expected
}
