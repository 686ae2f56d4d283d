import ./layout { Layout }
import ./repeat { Repeat }
import ./samples
import ./wall { Limits }

// Lays the wall at every offset in the panel that's a whole number of steps.
fn best_by_trying_all(pattern: Pattern, built: Wall, step: Int) -> Point {
  var tried = List<(Int, Int, Int, Int)>()
  for x in 0..pattern.repeat.width by step {
    for y in 0..pattern.repeat.height by step {
      pieces = Layout(pattern, built, Point { x, y }).pieces
      slivers = pieces.count(piece => piece.is_sliver(built.limits.sliver))
      tried.push((slivers, pieces.count(piece => not piece.is_whole()), x, y))
    }
  }

  (_, _, x, y) = tried.sorted()[0]
  Point { x, y }
}

test "the offset is the one that trying them all finds" (seed: u32) {
  set_time_limit(120s)
  job = samples.job(seed)
  pattern = job.drawing.pattern()
  expect best_offset(pattern, job.wall) == best_by_trying_all(pattern, job.wall, 1)
}

table Place  | step: Int {
  hundredths | 10
  tenths     | 100
  whole      | 1000
}

test "so it is when the drawings have fewer decimal places" (seed: u32, place: Place) {
  set_time_limit(120s)
  job = samples.job(seed).scaled(place.step)
  pattern = job.drawing.pattern()
  expect best_offset(pattern, job.wall) == best_by_trying_all(pattern, job.wall, place.step)
}

test "even lengths don't keep the odd offsets from being tried" (seed: u32, place: Place) {
  set_time_limit(120s)
  job = samples.job(seed).scaled(2 * place.step)
  pattern = job.drawing.pattern()
  expect best_offset(pattern, job.wall) == best_by_trying_all(pattern, job.wall, place.step)
}

// Lays one course of stones that are 19 long, with joints of 1.
fn best_for_course(width: Int, scale: Int) -> Point {
  repeat = Repeat { width: 20 * scale, height: 10 * scale }
  pattern = Pattern.join(repeat, scale, [Rect(0, 0, 19 * scale, 9 * scale)])
  limits = Limits { sliver: 5 * scale, longest_joint: 9 * scale }
  best_offset(pattern, Wall(width * scale, 9 * scale, limits))
}

test "the offset is the same in any decimal place" {
  scale = each(1, 10, 100, 1000, 7000)

  // This leaves 16 at one end and exactly 5 at the other.
  expect best_for_course(42, scale) == Point { x: 3 * scale, y: 0 }

  // An offset of 4 leaves no sliver either, but this one needs no cut.
  expect best_for_course(41, scale) == Point { x: 19 * scale, y: 0 }
}
