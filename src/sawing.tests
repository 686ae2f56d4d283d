import ./layout { Layout }
import ./samples
import ./yard { Kerf }

test "the plan is the model's" (seed: u32, kerf: Kerf) {
  job = samples.job(seed)
  pattern = job.drawing.pattern()
  cuts = cuts_of(Layout(pattern, job.wall, job.offset).pieces, job.wall.limits.sliver)
  planned = sawing_plan(cuts, pattern.sizes(), kerf)
    .map(stone => (stone.size, stone.cuts.map(cut => cut.shape.outline.moved(cut.place))))

  expect planned == yard.saw(job, kerf).map(
    sawn => (Rect(0, 0, sawn.width, sawn.height), sawn.patches.map(patch => yard.outline_of(patch)))
  )
}

// Plans pieces that are all cut from the first size, and returns each stone's size and its pieces'
// widths.
fn plan_of(pieces: [(Int, Int)], sizes: [(Int, Int)], kerf: Int) -> List<(Int, Int, List<Int>)> {
  rects = sizes.map(((width, height)) => Rect(0, 0, width, height))
  cuts = pieces.map(((width, height)) => Cut {
    shape: Shape {
      outline: Rect(0, 0, width, height),
      notches: [],
      cut_from: rects[0],
      is_sliver: false,
    },
    place: Point { x: 0, y: 0 },
  })

  sawing_plan(cuts, rects, kerf).map(
    stone => (
      stone.size.width(),
      stone.size.height(),
      stone.cuts.map(cut => cut.shape.outline.width()),
    )
  )
}

test "there's a kerf between neighbours, and none at the ends" {
  expect plan_of([(3, 5), (3, 5), (3, 5)], [(11, 5)], 1) == [(11, 5, [3, 3, 3])]
  expect plan_of([(3, 5), (3, 5), (3, 5)], [(10, 5)], 1) == [(10, 5, [3, 3]), (10, 5, [3])]
  expect plan_of([(10, 4)], [(10, 5)], 99) == [(10, 5, [10])]
}

test "a piece goes on the earliest stone with room, and not on the one that it would fill" {
  expect plan_of([(2, 3), (8, 4), (5, 5)], [(10, 5)], 0) == [(10, 5, [5, 2]), (10, 5, [8])]
}

test "a stone is changed to the least area, and of equals the narrowest, but is never turned" {
  expect plan_of([(3, 2)], [(10, 5), (3, 9), (6, 2), (4, 3), (2, 3)], 0) == [(4, 3, [3])]
}
