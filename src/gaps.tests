type Place = Int where 0 <= it <= 7
type Side = Int where 1 <= it <= 4

test "a strip runs past the joints on either side of it" {
  stones = [Rect(0, 0, 4, 2), Rect(0, 3, 4, 2), Rect(5, 0, 4, 5)]
  expect upright_strips(Rect(0, 0, 9, 5), stones) == [Rect(4, 0, 1, 5), Rect(0, 2, 4, 1)]
}

test "the strips don't depend on how the solids are divided" {
  area = Rect(0, 0, 6, 3)
  expect upright_strips(area, [Rect(0, 0, 2, 1), Rect(2, 0, 4, 1)]) == [Rect(0, 1, 6, 2)]
  expect upright_strips(area, []) == [area]
  expect upright_strips(area, [area]).is_empty()
}

test "the strips are the free runs in each column of a grid" (
  blocks: List<(Place, Place, Side, Side)>,
) {
  area = Rect(0, 0, 9, 9)
  var solids = List<Rect>()
  for (x, y, width, height) in blocks {
    block = Rect(x, y, width, height)
    if area.contains(block) and not solids.any(solid => solid.overlaps(block)) {
      solids.push(block)
    }
  }

  strips = upright_strips(area, solids)
  for x in 0..9 {
    var runs = List<(Int, Int)>(), start = 0
    for y in 0..=9 {
      if y < 9 and not solids.any(solid => solid.overlaps(Rect(x, y, 1, 1))) { continue }
      if start < y { runs.push((start, y)) }
      start = y + 1
    }

    expect strips.filter(strip => strip.left <= x < strip.right).map(s => (s.bottom, s.top)) == runs
  }
}
