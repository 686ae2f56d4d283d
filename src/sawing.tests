import ./cut { cuts_of }
import ./cutting_list { Shape }
import ./geometry { Rect }
import ./layout { Layout }
import ./samples
import ./trim { Trim }
import ./yard { AskedTrim, Kerf }

test "the plan is the model's" (seed: u32, kerf: Kerf, most: AskedTrim) {
  (job, trim) = (samples.job(seed), each(0, most))
  pattern = job.drawing.pattern()
  pieces = Layout(pattern, job.wall, job.offset).laid_pieces
  cuts = cuts_of(pieces, job.wall.limits.sliver, pattern.sizes(), trim)
  planned = sawing_plan(cuts, pattern.sizes(), kerf).map(
    stone => (
      stone.size,
      stone.cuts.map(
        cut => (
          Rect(cut.place.x, cut.place.y, cut.shape.size.width, cut.shape.size.height),
          cut.trim.saw_width,
        )
      ),
    )
  )

  expect planned == yard.saw(job, kerf, trim).map(
    sawn => (
      Dimensions(sawn.width, sawn.height),
      sawn.patches.map(patch => (yard.outline_of(patch), yard.sawn_width(job, patch, trim))),
    )
  )
}

// Plans pieces that are all cut from the first size, and returns each stone's size and the widths
// that its pieces are sawn to.
fn plan_of(
  pieces: [(Int, Int)],
  sizes: [(Int, Int)],
  kerf: Int,
  trim: Int = 0,
) -> List<(Int, Int, List<Int>)> {
  stones = sizes.map(((width, height)) => Dimensions(width, height))
  first = Rect(0, 0, stones[0].width, stones[0].height)
  cuts = pieces.map(((width, height)) => {
    outline = Rect(0, 0, width, height)
    Cut {
      shape: Shape { size: outline.size(), notches: [], cut_from: stones[0], is_sliver: false },
      stone: stones[0],
      place: outline.origin(),
      trim: Trim(outline, first, stones, trim),
    }
  })

  sawing_plan(cuts, stones, kerf)
    .map(stone => (stone.size.width, stone.size.height, stone.cuts.map(cut => cut.trim.saw_width)))
}

test "there's a kerf between neighbours, and none at the ends" {
  expect plan_of([(3, 5), (3, 5), (3, 5)], [(11, 5)], 1) == [(11, 5, [3, 3, 3])]
  expect plan_of([(3, 5), (3, 5), (3, 5)], [(10, 5)], 1) == [(10, 5, [3, 3]), (10, 5, [3])]
  expect plan_of([(10, 4)], [(10, 5)], 99) == [(10, 5, [10])]
}

test "a piece goes on the earliest stone with room, and not on the one that it would fill" {
  expect plan_of([(2, 3), (8, 4), (5, 5)], [(10, 5)], 0) == [(10, 5, [5, 2]), (10, 5, [8])]
}

test "a stone is changed to the least area, and of equals the narrowest, but is never turned" {
  expect plan_of([(3, 2)], [(10, 5), (3, 9), (6, 2), (4, 3), (2, 3)], 0) == [(4, 3, [3])]
}

test "a short piece gets the trim, and one of full width doesn't" {
  expect plan_of([(3, 5), (3, 5)], [(11, 5)], 1, trim: 2) == [(11, 5, [5, 5])]
  expect plan_of([(3, 5), (3, 5)], [(10, 5)], 1, trim: 2) == [(10, 5, [5]), (10, 5, [5])]
  expect plan_of([(10, 4)], [(10, 5), (20, 5)], 1, trim: 2) == [(10, 5, [10])]
}

test "a piece that outgrows its stone is sorted as it's sawn, and has a wider one to itself" {
  expect plan_of([(10, 4), (9, 4), (1, 4)], [(10, 5), (30, 5), (20, 4)], 0, trim: 2)
    == [(20, 4, [11]), (10, 5, [10]), (10, 5, [3])]
}

test "a piece that outgrows every size is sawn as wide as the widest that's tall enough" {
  expect plan_of([(9, 5)], [(10, 5)], 1, trim: each(1, 2, 99)) == [(10, 5, [10])]
  expect plan_of([(9, 5)], [(10, 5), (20, 4)], 1, trim: 2) == [(10, 5, [10])]
  expect plan_of([(9, 5)], [(10, 5), (12, 6), (11, 5), (20, 4)], 1, trim: 4) == [(12, 6, [12])]
}
