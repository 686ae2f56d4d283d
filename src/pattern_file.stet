// Reads the file that describes a pattern.
import ./length
import ./pattern { Flaw, Pattern }
import ./repeat { Repeat, Shift }
import ./statements { Mistake, Statement, Statements }
import ./thin_joints { has_thin_joint, thinnest_joint }

pub type PatternFile {
  pub readonly units: Text,
  pub readonly pattern: Pattern,
  mortar: Statement,
  pieces: List<Statement>,
}

pub fn read(text: Str) -> PatternFile {
  file = Statements.read(text, ["units", "panel", "shift", "mortar", "piece"])
  units = file.required("units").name()
  (width, height) = file.required("panel").width_and_height()
  var repeat = Repeat { width, height }
  if file.optional("shift") is some(line) { repeat.shift = read_shift(line) }
  mortar = file.required("mortar")
  pieces = file.each_of(["piece"])
  if pieces.is_empty() {
    fail Mistake { line: none, message: "there's no 'piece' line" }
  }

  pattern = Pattern.join(
    repeat,
    mortar.size(),
    pieces.map(piece => piece.rect()),
  ) catch Flaw(flaw) {
    fail explain(flaw, mortar, pieces)
  }

  PatternFile { units, pattern, mortar, pieces }
}

pub fn PatternFile.check_no_thin_joint(self) {
  claim succeeds == not has_thin_joint(@pattern)

  joint = thinnest_joint(@pattern) else return
  (first, last) = (@pieces[joint.first_piece], @pieces[joint.last_piece])
  (sides, suspects) = if first.line == last.line {
    ("the piece on line {first.line} and its own repeat", "piece")
  } else {
    ("the pieces on lines {first.line} and {last.line}", "pieces")
  }

  fail first.mistake(
    "the joint between {sides} is too thin: {length.text(joint.width)} is less than a fifth of "
      + "'mortar'; check the {suspects}, and 'mortar' on line {@mortar.line}"
  )
}

fn read_shift(line: Statement) -> Shift {
  match line.values {
    ["right", amount] => :right(line.length_of(amount))
    ["up", amount] => :up(line.length_of(amount))
    else => fail line.expected("right|up DISTANCE")
  }
}

fn explain(flaw: Flaw, mortar: Statement, pieces: [Statement]) -> Mistake {
  match flaw {
    :mortar_too_wide => mortar.mistake("a joint has to be narrower and lower than the panel")
    :outside_panel(piece) => pieces[piece].mistake("this piece isn't inside the panel")
    :overlap(earlier, piece) =>
      pieces[piece].mistake("this piece overlaps the one on line {pieces[earlier].line}")
    :no_mortar_between(earlier, piece) => pieces[piece].mistake(
      "this piece touches the one on line {pieces[earlier].line}; leave a gap for the mortar"
    )
    :endless(piece) => pieces[piece].mistake(
      "this stone runs into its own repeat, and so never ends; leave a gap for the mortar"
    )
    :not_a_rectangle(parts) => {
      lines = parts.map(part => "{pieces[part].line}").join(", ")
      pieces[parts[0]].mistake(
        "the pieces on lines {lines} meet across the panel's edge, but don't make a rectangle"
      )
    }
    :hole(at) => mortar.mistake(
      "the gap at {length.point_text(at)} is wider and taller than this; is a piece missing?"
    )
  }
}
