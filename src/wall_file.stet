// Reads the file that describes a wall.
import ./statements { Statements }
import ./wall { BadOpening, Limits, Wall }

// `units` are the pattern's. Nothing is converted, so the wall has to be drawn in the same ones.
pub fn read(text: Str, units: Str) -> Wall {
  file = Statements.read(text, ["units", "wall", "sliver", "longest-joint", "door", "window"])
  own_units = file.required("units")
  if own_units.name() != units { fail own_units.mistake("the pattern's units are {units}") }

  (width, height) = file.required("wall").width_and_height()
  limits = Limits {
    sliver: file.required("sliver").size(),
    longest_joint: file.required("longest-joint").size(),
  }

  var built = Wall(width, height, limits)
  openings = file.each_of(["door", "window"])
  for line in openings {
    built.add_opening(line.rect()) catch BadOpening(problem) {
      fail line.mistake(match problem {
        :outside_wall => "this {line.keyword} isn't inside the wall"
        :overlaps(earlier) =>
          "this {line.keyword} overlaps the opening on line {openings[earlier].line}"
      })
    }
  }

  built
}
