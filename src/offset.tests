import ./layout { Layout }
import ./pattern_file
import ./repeat { Repeat }
import ./samples
import ./wall { Limits }
import ./wall_file

// Lays the wall at every offset in the panel that's a whole number of steps.
fn best_by_trying_all(pattern: Pattern, built: Wall, step: Int) -> Point {
  var tried = List<(Int, Int, Int, Int)>()
  for x in 0..pattern.repeat.width by step {
    for y in 0..pattern.repeat.height by step {
      pieces = Layout(pattern, built, Point { x, y }).laid_pieces
      slivers = pieces.count(piece => piece.is_sliver(built.limits.sliver))
      tried.push((slivers, pieces.count(piece => not piece.is_whole()), x, y))
    }
  }

  (_, _, x, y) = tried.sorted()[0]
  Point { x, y }
}

test "the offset is the one that trying them all finds" (seed: u32) {
  set_time_limit(120s)
  job = samples.job(seed)
  pattern = job.drawing.pattern()
  expect best_offset(pattern, job.wall) == best_by_trying_all(pattern, job.wall, 1)
}

table Place  | step: Int {
  hundredths | 10
  tenths     | 100
  whole      | 1000
}

test "so it is when the drawings have fewer decimal places" (seed: u32, place: Place) {
  set_time_limit(120s)
  job = samples.job(seed).scaled(place.step)
  pattern = job.drawing.pattern()
  expect best_offset(pattern, job.wall) == best_by_trying_all(pattern, job.wall, place.step)
}

test "even lengths don't keep the odd offsets from being tried" (seed: u32, place: Place) {
  set_time_limit(120s)
  job = samples.job(seed).scaled(2 * place.step)
  pattern = job.drawing.pattern()
  expect best_offset(pattern, job.wall) == best_by_trying_all(pattern, job.wall, place.step)
}

// Lays one course of stones that are 19 long, with joints of 1.
fn best_for_course(width: Int, scale: Int) -> Point {
  repeat = Repeat { width: 20 * scale, height: 10 * scale }
  pattern = Pattern.join(repeat, scale, [Rect(0, 0, 19 * scale, 9 * scale)])
  limits = Limits { sliver: 5 * scale, longest_joint: 9 * scale }
  best_offset(pattern, Wall(width * scale, 9 * scale, limits))
}

test "the offset is the same in any decimal place" {
  scale = each(1, 10, 100, 1000, 7000)

  // This leaves 16 at one end and exactly 5 at the other.
  expect best_for_course(42, scale) == Point { x: 3 * scale, y: 0 }

  // An offset of 4 leaves no sliver either, but this one needs no cut.
  expect best_for_course(41, scale) == Point { x: 19 * scale, y: 0 }
}

const whole_pattern = "units mm\npanel 6 9\nshift right 0\nmortar 2\npiece 1 0 5 7\npiece 1 8 5 1"
const whole_wall = "units mm\nwall 10 5\nsliver 3\nlongest-joint 12\nwindow 1 2 4 1\ndoor 2 0 1 2"

// Reads the two files above, with one line changed.
fn read_with(line: Str, changed: Str) -> (Pattern, Wall) {
  (
    pattern_file.read(whole_pattern.replace(line, changed)).pattern,
    wall_file.read(whole_wall.replace(line, changed), "mm"),
  )
}

test "any one length sets the decimal place" {
  (line, changed, step) = each(
    ("mortar 2", "mortar 2.000", 1000),
    ("mortar 2", "mortar 1.5", 100),
    ("panel 6 9", "panel 6.01 9", 10),
    ("shift right 0", "shift up -0.5", 100),
    ("piece 1 0 5 7", "piece 1 0 5 7.001", 1),
    ("wall 10 5", "wall 10 5.25", 10),
    ("sliver 3", "sliver 2.5", 100),
    ("longest-joint 12", "longest-joint 12.5", 100),
    ("door 2 0 1 2", "door 2.125 0 1 2", 1),
    ("door 2 0 1 2", "door 2 0 1.5 2", 100),
  )
  (pattern, built) = read_with(line, changed)
  expect step_of(pattern, built) == step
}

// A thin neck of stone can hold two slivers together as one, so a finer offset may be better.
test "a finer offset is found even if only the mortar is measured so finely" {
  (pattern, built) = read_with("mortar 2", "mortar 1.5")
  best = best_offset(pattern, built)
  expect best == best_by_trying_all(pattern, built, 100)
  expect Layout(pattern, built, best).laid_pieces.count(piece => piece.is_sliver(3000)) == 1
}

// The tests above only see the cheapest offset, so they'd seldom notice a wrong cost at another.
test "a stone's zones lie on whole steps, and give its cost at every offset" (
  seed: u32,
  place: Place?,
) {
  set_time_limit(120s)
  step = place?.step else 1
  job = samples.job(seed).scaled(step)
  (stone, built) = (job.drawing.stones[0], job.wall)
  zones = Slider { size: stone.size(), step }.zones(built)
  for zone in zones {
    Rect { left, bottom, right, top } = zone.area
    expect [left, bottom, right, top].all(side => side % step == 0)
  }

  for x in -stone.width() - step..=built.face.right + step by step {
    for y in -stone.height() - step..=built.face.top + step by step {
      pieces = built.cut(Rect(x, y, stone.width(), stone.height()))
      over = zones.filter(zone => zone.area.overlaps(Rect(-x, -y, 1, 1)))
      expect over.sum(zone => zone.cost.slivers)
        == pieces.count(piece => piece.is_sliver(built.limits.sliver))
      expect over.sum(zone => zone.cost.cuts) == pieces.count(piece => not piece.is_whole())
    }
  }
}
