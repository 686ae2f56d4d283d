import ./grid { Described, Grid, uncut_squares }
import ./layout { Layout }
import ./samples

fn describe(shape: Shape) -> Described {
  Described {
    squares: uncut_squares(shape.size.width, shape.size.height, shape.notches),
    cut_from: shape.cut_from.map(stone => (stone.width, stone.height)),
    is_sliver: shape.is_sliver,
  }
}

test "the list has the pieces that the model finds, with one item for each kind" (seed: u32) {
  job = samples.job(seed)
  expected = Grid(job).piece_counts(job.wall.limits.sliver)
  layout = Layout(job.drawing.pattern(), job.wall, job.offset)
  items = cutting_list(layout.laid_pieces, job.wall.limits.sliver)
  expect items.size == expected.size
  expect Map.of(items, item => (describe(item.shape), item.count)) == expected
}
