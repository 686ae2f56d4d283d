import ./grid { Grid }
import ./repeat { Repeat }
import ./samples
import ./wall { Limits }

// Lays two courses of a stone that's 18 by 8, with joints of 2. All four stones of a meeting are
// then in different repeats.
fn corners_in(shift: Int, openings: [Rect]) -> List<Point> {
  repeat = Repeat { width: 20, height: 10, shift: :right(shift) }
  var built = Wall(36, 18, Limits { sliver: 1, longest_joint: 12 })
  for opening in openings { built.add_opening(opening) }
  four_corners(Pattern.join(repeat, 2, [Rect(0, 0, 18, 8)]), built, Point { x: 0, y: 0 })
}

test "corners meet unless the joints are staggered by more than their width" {
  expect corners_in(each(-2..=2), []) == [Point { x: 18, y: 8 }]
  expect corners_in(each(-3, 3, 10), []).is_empty()
}

test "an opening that takes one of the corners ends the meeting" {
  expect corners_in(0, [Rect(20, 10, 5, 5)]).is_empty()
  expect corners_in(0, [Rect(21, 10, 5, 5)]).size == 1
}

test "the meetings are those that a search around every point of the wall finds" (seed: u32) {
  job = samples.job(seed)
  (model, mortar) = (Grid(job), job.drawing.mortar)
  var expected = Set<(Int, Int)>()
  for x in -mortar..=model.width + mortar {
    for y in -mortar..=model.height + mortar {
      lower_lefts = stones_near(model, x, y, mortar, is_left: true, is_lower: true)
      if lower_lefts.is_empty() { continue }
      for b in stones_near(model, x, y, mortar, is_left: false, is_lower: true) {
        for c in stones_near(model, x, y, mortar, is_left: true, is_lower: false) {
          for d in stones_near(model, x, y, mortar, is_left: false, is_lower: false) {
            for a in lower_lefts.filter(a => Set.of([a, b, c, d]).size == 4) {
              expected.add((a.right, a.top))
            }
          }
        }
      }
    }
  }

  found = four_corners(job.drawing.pattern(), job.wall, job.offset)
  expect found.map(place => (place.x, place.y)) == expected.keys().sorted()
}

// The stones that lie to one side of x, y with an uncut corner near it.
fn stones_near(
  model: Grid,
  x: Int,
  y: Int,
  mortar: Int,
  is_left: Bool,
  is_lower: Bool,
) -> List<Rect> {
  model.stones.filter(stone => {
    (corner_x, square_x) = if is_left {
      (stone.right, stone.right - 1)
    } else {
      (stone.left, stone.left)
    }

    (corner_y, square_y) = if is_lower {
      (stone.top, stone.top - 1)
    } else {
      (stone.bottom, stone.bottom)
    }

    (corner_x - x).abs() <= mortar
      and (corner_y - y).abs() <= mortar
      and model.at(square_x, square_y) is :stone(_)
  })
}
