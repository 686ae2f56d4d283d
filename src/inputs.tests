// The text of the pattern files and wall files that the tests of the command share.
import ./geometry { Rect }
import ./length
import ./samples { Sketch }
import ./wall { Wall }

// One size of stone, in courses that are 150 high with their joint.
pub const running_bond = """
  units mm
  panel 300 150
  shift right 150
  mortar 10
  piece 0 0 290 140
  """

// The same bond, with its stone drawn as two pieces that join across the panel's edge.
pub const split_bond = """
  units mm
  panel 300 150
  shift right 150
  mortar 10
  piece 0 0 190 140
  piece 200 0 100 140
  """

// Each opening is a line of the file, such as "door 0 0 60 60".
pub fn wall_of(width: Int, height: Int, openings: [Text] = []) -> Text {
  "units mm\nwall {width} {height}\nsliver 50\nlongest-joint 450\n" + openings.join("\n")
}

// Room for two courses of either bond, each three stones long.
pub const two_courses = wall_of(890, 290)

pub const five_stone_pattern = """
  units mm
  panel 800 300
  shift right 130
  mortar 10
  piece 0 0 490 190
  piece 500 0 290 190
  piece 0 200 90 90
  piece 100 200 290 90
  piece 400 200 390 90
  """

pub const five_stone_wall = wall_of(1050, 470, ["window 400 120 300 260"])

pub const inch_pattern = """
  units in
  panel 12.5 6.5
  shift right 6.25
  mortar 0.5
  piece 0 0 12 6
  """

pub const inch_wall = """
  units in
  wall 24.5 12.5
  sliver 2
  longest-joint 18
  window 1.5 0 4 8
  """

// The line that `pattern_text` puts the first piece on.
pub const first_piece_line = 5

pub fn pattern_text(sketch: Sketch) -> Text {
  shift = match sketch.repeat.shift {
    :right(amount) => statement("shift right", [amount])
    :up(amount) => statement("shift up", [amount])
  }

  "units cm\n"
    + statement("panel", [sketch.repeat.width, sketch.repeat.height])
    + shift
    + statement("mortar", [sketch.mortar])
    + rect_statements("piece", sketch.pieces)
}

pub fn wall_text(built: Wall) -> Text {
  "units cm\n"
    + statement("wall", [built.face.width(), built.face.height()])
    + statement("sliver", [built.limits.sliver])
    + statement("longest-joint", [built.limits.longest_joint])
    + rect_statements("window", built.openings)
}

fn rect_statements(keyword: Str, rects: [Rect]) -> Text {
  rects
    .map(rect => statement(keyword, [rect.left, rect.bottom, rect.width(), rect.height()]))
    .join("")
}

fn statement(keyword: Str, lengths: [Int]) -> Text {
  "{keyword} {lengths.map(value => length.text(value)).join(" ")}\n"
}
