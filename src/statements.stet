// The syntax that pattern files and wall files share: a keyword and its values on each line.
import ./geometry { Rect }
import ./length

// A mistake in a file. One that has no line is about the file as a whole.
pub data Mistake { line: Int?, message: Text }

pub data Statement { line: Int, keyword: Text, values: List<Text> }

pub type Statements { all: List<Statement> }

// Pasted text may end its lines in any of Unicode's ways, and a comment has to stop at each. CR LF
// comes first, so that it counts as one.
const line_endings: List<Text> = ["\r\n", "\r", "\u{b}", "\u{c}", "\u{85}", "\u{2028}", "\u{2029}"]

pub fn Statements.read(text: Str, keywords: [Text]) -> Statements {
  var plain: Text = text
  for ending in line_endings { plain = plain.replace(ending, "\n") }

  var all = List<Statement>()
  for index, line in plain.lines() {
    words: List<Text> = line.cut('#').0.words().map(word => copy word)
    keyword = words.first() else continue
    statement = Statement { line: index + 1, keyword, values: words[1..] }
    if not keywords.has(keyword) {
      fail statement.mistake("'{keyword}' isn't one of: {keywords.join(", ")}")
    }

    all.push(statement)
  }

  Statements { all }
}

pub fn Statements.each_of(self, keywords: [Text]) -> List<Statement> {
  @all.filter(statement => keywords.has(statement.keyword))
}

pub fn Statements.optional(self, keyword: Str) -> Statement? {
  found = @each_of([keyword])
  if found.size > 1 {
    fail found[1].mistake("'{keyword}' was already given on line {found[0].line}")
  }

  found.first()
}

pub fn Statements.required(self, keyword: Str) -> Statement {
  @optional(keyword) else fail Mistake { line: none, message: "there's no '{keyword}' line" }
}

pub fn Statement.mistake(self, message: Str) -> Mistake { Mistake { line: @line, message } }

// The mistake of having the wrong values, where `form` shows the right ones.
pub fn Statement.expected(self, form: Str) -> Mistake { @mistake("expected '{@keyword} {form}'") }

pub fn Statement.length_of(self, word: Str) -> Int {
  length.read(word) else fail @mistake("'{word}' isn't {length.description}")
}

fn Statement.size_of(self, word: Str) -> Int {
  size = @length_of(word)
  if size <= 0 { fail @mistake("a size has to be above 0, and {word} isn't") }
  size
}

pub fn Statement.name(self) -> Text {
  [word] = @values else fail @expected("NAME")
  if word.chars.any(letter => letter.is_unsafe_to_print()) { fail @expected("NAME") }
  word
}

pub fn Statement.size(self) -> Int {
  [word] = @values else fail @expected("SIZE")
  @size_of(word)
}

pub fn Statement.width_and_height(self) -> (Int, Int) {
  [width, height] = @values else fail @expected("WIDTH HEIGHT")
  (@size_of(width), @size_of(height))
}

pub fn Statement.rect(self) -> Rect {
  [x, y, width, height] = @values else fail @expected("X Y WIDTH HEIGHT")
  Rect(@length_of(x), @length_of(y), @size_of(width), @size_of(height))
}
