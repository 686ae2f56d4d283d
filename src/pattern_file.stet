// Reads the file that describes a pattern.
import ./length
import ./pattern { Flaw, Pattern }
import ./repeat { Repeat, Shift }
import ./statements { Mistake, Statement, Statements }

pub data PatternFile { units: Text, pattern: Pattern }

pub fn read(text: Str) -> PatternFile {
  file = Statements.read(text, ["units", "panel", "shift", "mortar", "piece"])
  units = file.required("units").name()
  (width, height) = file.required("panel").width_and_height()
  var repeat = Repeat { width, height }
  if file.optional("shift") is some(line) { repeat.shift = read_shift(line) }
  mortar = file.required("mortar")
  pieces = file.each_of(["piece"])
  if pieces.is_empty() {
    fail Mistake { line: none, message: "there's no 'piece' line" }
  }

  pattern = Pattern.join(
    repeat,
    mortar.size(),
    pieces.map(piece => piece.rect()),
  ) catch Flaw(flaw) {
    fail explain(flaw, mortar, pieces)
  }

  PatternFile { units, pattern }
}

fn read_shift(line: Statement) -> Shift {
  match line.values {
    ["right", amount] => :right(line.length_of(amount))
    ["up", amount] => :up(line.length_of(amount))
    else => fail line.expected("right|up DISTANCE")
  }
}

fn explain(flaw: Flaw, mortar: Statement, pieces: [Statement]) -> Mistake {
  match flaw {
    :mortar_too_wide => mortar.mistake("a joint has to be narrower and lower than the panel")
    :outside_panel(piece) => pieces[piece].mistake("this piece isn't inside the panel")
    :overlap(earlier, piece) =>
      pieces[piece].mistake("this piece overlaps the one on line {pieces[earlier].line}")
    :no_mortar_between(earlier, piece) => pieces[piece].mistake(
      "this piece touches the one on line {pieces[earlier].line}; leave a gap for the mortar"
    )
    :endless(piece) => pieces[piece].mistake(
      "this stone runs into its own repeat, and so never ends; leave a gap for the mortar"
    )
    :not_a_rectangle(parts) => {
      lines = parts.map(part => "{pieces[part].line}").join(", ")
      pieces[parts[0]].mistake(
        "the pieces on lines {lines} meet across the panel's edge, but don't make a rectangle"
      )
    }
    :hole(at) => mortar.mistake(
      "the gap at {length.point_text(at)} is wider and taller than this; is a piece missing?"
    )
  }
}
