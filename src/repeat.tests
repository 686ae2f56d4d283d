type Side = Int where 1 <= it <= 6
type Near = Int where -6 <= it <= 6

test "a shift to the right moves each row, and a shift up moves each column" {
  rows = Repeat { width: 10, height: 4, shift: :right(3) }
  expect rows.in_panel(Point { x: 3, y: 4 }) == Point { x: 0, y: 0 }
  expect rows.in_panel(Point { x: 0, y: -1 }) == Point { x: 3, y: 3 }

  columns = Repeat { width: 10, height: 4, shift: :up(3) }
  expect columns.in_panel(Point { x: 10, y: 3 }) == Point { x: 0, y: 0 }
  expect columns.in_panel(Point { x: 20, y: 0 }) == Point { x: 0, y: 2 }
}

test "finds the same repeats as trying every column and row" (
  panel: (Side, Side),
  shift: Near,
  is_up: Bool,
  shape_at: (Near, Near, Side, Side),
  target_size: (Side, Side),
) {
  (width, height) = panel
  shape = Rect(shape_at.0, shape_at.1, shape_at.2, shape_at.3)
  target = Rect(0, 0, target_size.0, target_size.1)
  var expected = List<(Int, Int)>()
  for line in -12..=12 {
    for along in -90..=90 {
      x = if is_up { line * width } else { along * width + line * shift }
      y = if is_up { along * height + line * shift } else { line * height }
      if shape.moved(Point { x, y }).overlaps(target) { expected.push((x, y)) }
    }
  }

  repeat = Repeat { width, height, shift: if is_up { :up(shift) } else { :right(shift) } }
  expect repeat.moves_onto(shape, target).map(move => (move.x, move.y)).sorted()
    == expected.sorted()
}
