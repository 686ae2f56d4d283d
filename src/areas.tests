import ./cutting_list { cutting_list }
import ./grid { Grid }
import ./layout { Layout }
import ./samples

test "the areas are the model's counts of squares" (seed: u32) {
  job = samples.job(seed)
  layout = Layout(job.drawing.pattern(), job.wall, job.offset)
  items = cutting_list(layout.pieces, job.wall.limits.sliver)
  squares = Grid(job).squares
  expect Areas.measure(job.wall, items, layout.mortar) == Areas {
    stone: squares.count(square => square is :stone(_)),
    mortar: squares.count(square => square is :mortar),
    openings: squares.count(square => square is :opening),
  }
}
