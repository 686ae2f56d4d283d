// The command line, and the values of its options.
import cli
import ./geometry { Point }
import ./length
import ./order { Percent, Terms }

// Lays a repeating pattern of stones over a wall, and prints the cutting list.
pub data Options {
  pattern: cli.File,      // the panel that repeats
  wall: cli.File,         // the wall, with its doors and windows
  offset: (Text, Text)?,  // start at this point of the pattern, and not at the best one
  order: Text?,           // add the order and a sawing plan, for a saw that takes this width
  trim: Text?,            // saw short pieces this much wider, for trimming on site
  spare: Text?,           // order this many percent more for breakage, from 0 to 100
}

pub Options is cli.Cli {
  pattern as "PATTERN",
  wall as "WALL",
  offset as "--offset X Y",
  order as "--order KERF",
  trim as "--trim LENGTH",
  spare as "--spare PERCENT"
}

// Why an option, or a file that the command line names, is refused.
pub data BadInput { message: Text }

// Returns none if no offset was given.
pub fn Options.read_offset(self) -> Point? {
  words = try @offset
  (some(x), some(y)) = (length.read(words.0), length.read(words.1))
    else fail BadInput { message: "each part of --offset has to be {length.description}" }

  Point { x, y }
}

// Returns none if no order was asked for.
pub fn Options.read_terms(self) -> Terms? {
  if @trim is not none and @order is none { fail BadInput { message: "--trim needs --order" } }
  if @spare is not none and @order is none { fail BadInput { message: "--spare needs --order" } }

  Terms {
    kerf: read_width("--order", try @order),
    trim: @trim.map(word => read_width("--trim", word)),
    spare: read_spare(@spare else "0"),
  }
}

fn read_width(option: Str, word: Str) -> Int {
  if length.read(word) is some(width) and width >= 0 { return width }
  fail BadInput { message: "{option} has to be {length.description}, and can't be negative" }
}

fn read_spare(word: Str) -> Percent {
  if word.to_int() is some(number) and Percent.of(number) is some(spare) { return spare }
  fail BadInput { message: "--spare has to be a whole number from 0 to 100" }
}
