import sim
import tasks
import ./cutting_list { cutting_list }
import ./gaps { upright_strips }
import ./geometry { Point }
import ./grid { Grid }
import ./repeat { Repeat }
import ./samples
import ./wall { Limits }

test "the areas are the model's counts of squares" (seed: u32) {
  job = samples.job(seed)
  pattern = job.drawing.pattern()
  layout = Layout(pattern, job.wall, job.offset)
  items = cutting_list(layout.laid_pieces, job.wall.limits.sliver)
  squares = Grid(job).squares
  expect Areas.measure(pattern, job.wall, layout, items) == Areas {
    stone: squares.count(square => square is :stone(_)),
    mortar: squares.count(square => square is :mortar),
    openings: squares.count(square => square is :opening),
  }
}

// Measures two stones of 9 by 9 on a wall of 20 by 10, after a slip in laying them.
fn measure_after(slip: fn(edit Layout)) -> Areas {
  pattern = Pattern.join(Repeat { width: 10, height: 10 }, 1, [Rect(0, 0, 9, 9)])
  built = Wall(20, 10, Limits { sliver: 1, longest_joint: 10 })
  var laid = Layout(pattern, built, Point { x: 0, y: 0 })
  slip(edit laid)
  tasks.isolated(() => Areas.measure(pattern, built, laid, cutting_list(laid.laid_pieces, 1)))
}

test "a stone that's left out stops the program, and isn't counted as mortar" {
  expect measure_after((edit _) => {}) == Areas { stone: 162, mortar: 38, openings: 0 }

  sim.allow_panics(1)
  expect measure_after((edit laid) => {
    laid.laid_pieces.truncate(1)
    laid.mortar = upright_strips(Rect(0, 0, 20, 10), laid.laid_pieces[0].parts)
  }) fails tasks.StopReport { .. }
}

test "a joint that's left out stops the program" {
  sim.allow_panics(1)
  expect measure_after((edit laid) => laid.mortar.truncate(1)) fails tasks.StopReport { .. }
}
