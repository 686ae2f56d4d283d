import ./grid { Grid }
import ./layout { Layout }
import ./samples

// A piece's squares from its own bottom left, the stone that it's cut from, and whether it's a
// sliver.
type Described = (List<(Int, Int)>, (Int, Int), Bool)

fn describe(shape: Shape) -> Described {
  var squares = List<(Int, Int)>()
  for x in 0..shape.outline.right {
    for y in 0..shape.outline.top {
      if not shape.notches.any(notch => notch.overlaps(Rect(x, y, 1, 1))) { squares.push((x, y)) }
    }
  }

  (squares, shape.cut_from.map(stone => (stone.right, stone.top)) else (0, 0), shape.is_sliver)
}

test "the list has the pieces that the model finds, with one item for each kind" (seed: u32) {
  job = samples.job(seed)
  model = Grid(job)
  var expected = Map<Described, Int>()
  for patch in model.patches() {
    left = patch.squares.map(square => square.0).min() else panic("it has a square")
    bottom = patch.squares.map(square => square.1).min() else panic("it has a square")
    expected.increment(
      (
        patch.squares.map(((x, y)) => (x - left, y - bottom)).sorted(),
        if patch.is_cut() { (patch.stone.width(), patch.stone.height()) } else { (0, 0) },
        model.is_sliver(patch, job.wall.limits.sliver),
      )
    )
  }

  layout = Layout(job.drawing.pattern(), job.wall, job.offset)
  items = cutting_list(layout.pieces, job.wall.limits.sliver)
  expect items.size == expected.size
  expect Map.of(items, item => (describe(item.shape), item.count)) == expected
}
