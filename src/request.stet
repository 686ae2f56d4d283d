// Reads all that a run is given, and refuses what can't be laid.
import cli
import io
import ./geometry { Point }
import ./layout { stone_limit }
import ./options { BadInput, Options }
import ./order { Terms }
import ./pattern { Pattern }
import ./pattern_file { PatternFile }
import ./statements { Mistake }
import ./thin_joints { has_thin_joint }
import ./wall { Wall }
import ./wall_file

pub type Request {
  pub readonly units: Text,
  pub readonly pattern: Pattern,
  pub readonly wall: Wall,
  pub readonly offset: Point?,  // None asks for the best one.
  pub readonly terms: Terms?,   // None asks for no order.
}
  claim @pattern.most_stones_on(@wall.face) <= stone_limit
  claim not has_thin_joint(@pattern)

// Only the first fault is reported, so the sequence of these steps is a rule. A thin joint only
// suggests a slip, so it comes after every fault that's certain.
pub fn Request.read(options: Options) -> Request {
  terms = options.read_terms()
  drawing = read_file(options.pattern, text => pattern_file.read(text))
  wall = read_file(options.wall, text => wall_file.read(text, drawing.units))
  check_stone_limit(drawing, wall) catch mistake { fail in_file(options.wall, mistake) }
  offset = options.read_offset()
  drawing.check_no_thin_joint() catch mistake { fail in_file(options.pattern, mistake) }

  Request { units: drawing.units, pattern: drawing.pattern, wall, offset, terms }
}

fn check_stone_limit(drawing: PatternFile, wall: Wall) {
  most_stones = drawing.pattern.most_stones_on(wall.face)
  if most_stones > stone_limit {
    fail Mistake {
      line: none,
      message: "this wall could take {most_stones.with_commas()} stones, "
        + "and the limit is {stone_limit.with_commas()}; "
        + "are both files measured in {drawing.units}?",
    }
  }
}

fn read_file<T: Owned>(file: cli.File, parse: fn(Str) -> T fails Mistake) -> T {
  text = io.read_text(file.path()) catch e { fail BadInput { message: "{e.unquoted()}" } }
  parse(text) catch mistake { fail in_file(file, mistake) }
}

fn in_file(file: cli.File, mistake: Mistake) -> BadInput {
  line = mistake.line.map(number => ":{number}") else ""
  BadInput { message: "{file.text()}{line}: {mistake.message}" }
}
