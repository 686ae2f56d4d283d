import random
import ./samples

const plain = Repeat { width: 20, height: 10 }

fn sizes(repeat: Repeat, pieces: [Rect]) -> List<(Int, Int)> {
  Pattern.join(repeat, 1, pieces).stones.map(stone => (stone.width(), stone.height()))
}

test "a stone that crosses the side of the panel is one stone" {
  pieces = [Rect(0, 0, 4, 9), Rect(5, 0, 9, 9), Rect(15, 0, 5, 9)]
  expect sizes(plain, pieces) == [(9, 9), (9, 9)]
}

test "stones with mortar between them at the edge stay apart" {
  expect sizes(plain, [Rect(0, 0, 4, 9), Rect(5, 0, 14, 9)]) == [(4, 9), (14, 9)]
}

test "four pieces in the panel's corners are one stone" {
  pieces = [Rect(0, 0, 7, 3), Rect(8, 0, 12, 3), Rect(0, 4, 7, 6), Rect(8, 4, 12, 6)]
  expect sizes(plain, pieces) == [(19, 9)]
}

test "the shift decides which pieces meet" {
  pieces = [Rect(0, 0, 4, 3), Rect(5, 0, 14, 3), Rect(0, 4, 14, 6), Rect(15, 4, 4, 6)]
  expect sizes(Repeat { ..plain, shift: :right(15) }, pieces) == [(4, 9), (14, 9)]
  expect sizes(Repeat { width: 10, height: 20, shift: :up(15) }, pieces.map(p => p.transposed()))
    == [(9, 4), (9, 14)]
  expect sizes(plain, pieces) fails :not_a_rectangle([0, 1, 2, 3])
}

test "a stone may be longer than the panel" {
  pieces = [Rect(0, 0, 20, 4), Rect(0, 5, 19, 4)]
  expect sizes(Repeat { ..plain, shift: :up(5) }, pieces) == [(39, 4)]
}

test "a drawing that can't be built is refused" {
  expect Pattern.join(plain, 10, [Rect(0, 0, 19, 9)]) fails :mortar_too_wide
  expect sizes(plain, [Rect(2, 0, 19, 9)]) fails :outside_panel(0)
  expect sizes(plain, [Rect(0, 0, 9, 9), Rect(8, 0, 11, 9)]) fails :overlap(0, 1)
  expect sizes(plain, [Rect(0, 0, 9, 9), Rect(9, 0, 10, 9)]) fails :no_mortar_between(0, 1)
  expect sizes(plain, [Rect(0, 0, 20, 9)]) fails :endless(0)
  expect sizes(plain, [Rect(0, 0, 9, 9), Rect(10, 0, 10, 8)]) fails :not_a_rectangle([0, 1])
  expect sizes(plain, [Rect(0, 0, 9, 9)]) fails :hole(Point { x: 10, y: 0 })
  expect sizes(plain, []) fails :hole(_)
}

test "a gap is measured across the edge of the panel" {
  expect sizes(plain, [Rect(1, 0, 18, 9)]) fails :hole(Point { x: 0, y: 0 })
}

test "wherever the panel's edges fall, the designer's stones are found again" (seed: u32) {
  var rng = random.new(seed)
  drawing = samples.drawing(edit rng)
  pattern = drawing.pattern()
  expect pattern.stones.size == drawing.stones.size

  area = Rect(-5, -5, 30, 30)
  expect samples.in_order(pattern.stones_on(area)) == samples.in_order(drawing.stones_on(area))
}

test "the most stones on an area is never too few, and at most a row and a column too many" (
  seed: u32,
) {
  job = samples.job(seed)
  (drawing, area) = (job.drawing, job.wall.face.moved(job.offset))
  one_panel_larger = Rect {
    ..area,
    right: area.right + drawing.repeat.width,
    top: area.top + drawing.repeat.height,
  }

  most = drawing.pattern().most_stones_on(job.wall.face)
  expect drawing.stones_on(area).size <= most <= drawing.stones_on(one_panel_larger).size
}
