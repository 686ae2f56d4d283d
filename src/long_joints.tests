import ./geometry { Point }
import ./grid { Grid }
import ./layout { Layout }
import ./pattern { Pattern }
import ./repeat { Repeat }
import ./samples
import ./wall { Limits, Wall }

// One stone of 18 by 8 with joints of 2, so that every joint is between two repeats.
fn bond(shift: Int) -> Pattern {
  Pattern.join(Repeat { width: 20, height: 10, shift: :right(shift) }, 2, [Rect(0, 0, 18, 8)])
}

// Three courses, each of which has one joint.
fn wall_with(openings: [Rect]) -> Wall {
  var built = Wall(36, 28, Limits { sliver: 1, longest_joint: 12 })
  for opening in openings { built.add_opening(opening) }
  built
}

fn joints_in(pattern: Pattern, built: Wall) -> List<Rect> {
  long_joints(Layout(pattern, built, Point { x: 0, y: 0 }).mortar, built.limits.longest_joint)
}

test "a joint is followed from one repeat into the next" {
  expect joints_in(bond(0), wall_with([])) == [Rect(18, 0, 2, 28)]
}

test "a joint as long as the limit is allowed" {
  expect joints_in(bond(7), wall_with([])).is_empty()
}

test "a stagger only breaks a joint if a stone covers it" {
  expect joints_in(bond(1), wall_with([])).has(Rect(19, 0, 1, 20))
  expect joints_in(bond(2), wall_with([])).is_empty()
}

test "an opening ends a joint, and one beside it doesn't make it two" {
  expect joints_in(bond(0), wall_with([Rect(15, 12, 10, 3)])) == [Rect(18, 15, 2, 13)]
  expect joints_in(bond(0), wall_with([Rect(19, 13, 10, 2)])) == [Rect(18, 0, 1, 28)]
}

// The model's long run of mortar through a square, if there is one.
fn long_run(model: Grid, x: Int, y: Int, longest: Int) -> (Int, Int)? {
  if model.at(x, y) is not :mortar { return none }
  (bottom, top) = model.upright_run(x, y)
  if top - bottom > longest { (bottom, top) } else { none }
}

test "the long joints are the model's long runs that are part of no longer one" (seed: u32) {
  job = samples.job(seed)
  (model, longest) = (Grid(job), job.wall.limits.longest_joint)
  var expected = List<Rect>()
  for left in 0..model.width {
    for y in 0..model.height {
      (bottom, top) = long_run(model, left, y, longest) else continue
      if y != bottom or every row in bottom..top { model.at(left - 1, row) is :mortar } { continue }
      var right = left
      while long_run(model, right, y, longest) == (bottom, top) { right += 1 }
      if every row in bottom..top { model.at(right, row) is :mortar } { continue }
      expected.push(Rect { left, bottom, right, top })
    }
  }

  expect long_joints(Layout(job.drawing.pattern(), job.wall, job.offset).mortar, longest)
    == expected
}
