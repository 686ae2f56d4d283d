// stonelist PATTERN WALL [--offset X Y] [--order KERF [--trim LENGTH] [--spare PERCENT]]
//
// Exits with 1 if the wall has bad joints, 2 if the input is refused, and 3 if output was lost.
import cli
import io
import system
import ./geometry { Point }
import ./layout { Layout, stone_limit }
import ./length
import ./offset { best_offset }
import ./order { Percent, Terms }
import ./pattern_file
import ./report { OffsetSource, Report }
import ./statements { Mistake }
import ./wall_file

// Lays a repeating pattern of stones over a wall, and prints the cutting list.
data Options {
  pattern: cli.File,      // the panel that repeats
  wall: cli.File,         // the wall, with its doors and windows
  offset: (Text, Text)?,  // start at this point of the pattern, and not at the best one
  order: Text?,           // add the order and a sawing plan, for a saw that takes this width
  trim: Text?,            // saw short pieces this much wider, for trimming on site
  spare: Text?,           // order this many percent more for breakage, from 0 to 100
}

Options is cli.Cli {
  pattern as "PATTERN",
  wall as "WALL",
  offset as "--offset X Y",
  order as "--order KERF",
  trim as "--trim LENGTH",
  spare as "--spare PERCENT"
}

type BadInput { message: Text }

fn read_file<T: Owned>(file: cli.File, parse: fn(Str) -> T fails Mistake) -> T {
  text = io.read_text(file.path()) catch e { fail BadInput { message: "{e.unquoted()}" } }
  parse(text) catch mistake { fail in_file(file, mistake) }
}

fn in_file(file: cli.File, mistake: Mistake) -> BadInput {
  line = mistake.line.map(number => ":{number}") else ""
  BadInput { message: "{file.text()}{line}: {mistake.message}" }
}

fn read_offset(words: (Text, Text)) -> Point {
  (some(x), some(y)) = (length.read(words.0), length.read(words.1))
    else fail BadInput { message: "each part of --offset has to be {length.description}" }

  Point { x, y }
}

// Returns none if no order was asked for.
fn read_terms(options: Options) -> Terms? {
  if options.trim is not none and options.order is none {
    fail BadInput { message: "--trim needs --order" }
  }

  if options.spare is not none and options.order is none {
    fail BadInput { message: "--spare needs --order" }
  }

  Terms {
    kerf: read_width("--order", try options.order),
    trim: options.trim.map(word => read_width("--trim", word)),
    spare: read_spare(options.spare else "0"),
  }
}

fn read_width(option: Str, word: Str) -> Int {
  if length.read(word) is some(width) and width >= 0 { return width }
  fail BadInput { message: "{option} has to be {length.description}, and can't be negative" }
}

fn read_spare(word: Str) -> Percent {
  if word.to_int() is some(number) and Percent.of(number) is some(spare) { return spare }
  fail BadInput { message: "--spare has to be a whole number from 0 to 100" }
}

fn plan(options: Options) -> Report {
  terms = read_terms(options)
  drawing = read_file(options.pattern, text => pattern_file.read(text))
  wall = read_file(options.wall, text => wall_file.read(text, drawing.units))
  most_stones = drawing.pattern.most_stones_on(wall.face)
  if most_stones > stone_limit {
    fail BadInput {
      message: "{options.wall.text()}: this wall could take {most_stones.with_commas()} stones, "
        + "and the limit is {stone_limit.with_commas()}; "
        + "are both files measured in {drawing.units}?",
    }
  }

  given = options.offset.map(words => read_offset(words))

  // A thin joint only suggests a slip, so any fault that's certain is reported first.
  drawing.check_joints() catch mistake { fail in_file(options.pattern, mistake) }

  (start, source) = match given {
    some(point) => (point, OffsetSource.given)
    none => (best_offset(drawing.pattern, wall), OffsetSource.best)
  }

  Report(drawing.units, drawing.pattern, wall, Layout(drawing.pattern, wall, start), source, terms)
}

fn main() -> u8 {
  options = cli.read<Options>("stonelist") catch e { return cli.report(e) }
  planned = plan(options) catch bad {
    return io.report(2, "stonelist: {system.unquoted_line(bad.message)}")
  }

  io.with_stdout(add => add(planned.text())) catch e {
    return io.report(3, "stonelist: the output is incomplete: {e}")
  }

  if planned.has_bad_joints() { 1 } else { 0 }
}
