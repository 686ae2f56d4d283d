// How copies of the panel cover the plane.
part proofs/repeat

import ./geometry { Point, Rect, Spot, minus, plus }

pub type Shift =
  | right(Int)  // Each row of panels lies this far to the right of the row below.
  | up(Int)     // Each column of panels lies this far above the column to its left.

pub data Repeat { width: Int, height: Int, shift: Shift = :right(0) } where width > 0 and height > 0

pub fn Repeat.panel(self) -> Rect { Rect(0, 0, @width, @height) }

// Where the panel's copy in the given column and row has its bottom left corner.
spec fn copy_at(repeat: Repeat, column: Int, row: Int) -> Spot {
  match repeat.shift {
    :right(shift) => Spot { x: column * repeat.width + row * shift, y: row * repeat.height }
    :up(shift) => Spot { x: column * repeat.width, y: row * repeat.height + column * shift }
  }
}

// The column and row of the copy that holds a spot.
spec fn copy_under(repeat: Repeat, at: Spot) -> (Int, Int) {
  match repeat.shift {
    :right(shift) => {
      row = at.y.floor_div(repeat.height)
      ((at.x - row * shift).floor_div(repeat.width), row)
    }
    :up(shift) => {
      column = at.x.floor_div(repeat.width)
      (column, (at.y - column * shift).floor_div(repeat.height))
    }
  }
}

// Whether a move takes the panel onto one of its copies.
pub spec fn is_repeat(repeat: Repeat, move: Spot) -> Bool {
  opaque
  (column, row) = copy_under(repeat, move)
  move == copy_at(repeat, column, row)
}

// The spot of the panel that a spot of the plane is a repeat of.
pub spec fn folded(repeat: Repeat, at: Spot) -> Spot {
  opaque

  claim 0 <= result.x < repeat.width and 0 <= result.y < repeat.height

  (column, row) = copy_under(repeat, at)
  minus(at, copy_at(repeat, column, row))
}

pub spec fn lands_on(shape: Rect, move: Spot, target: Rect) -> Bool {
  shape.left + move.x < target.right
    and target.left < shape.right + move.x
    and shape.bottom + move.y < target.top
    and target.bottom < shape.top + move.y
}

pub spec fn times_listed(moves: [Point], move: Spot) -> Int {
  moves.count(listed => listed.x == move.x and listed.y == move.y)
}

// Returns the range of all n for which low < n * step < high.
fn multiples_between(low: Int, high: Int, step: Int) -> (Int, Int) {
  require step > 0
  claim (result.0 - 1) * step <= low < result.0 * step
  claim (result.1 - 1) * step < high <= result.1 * step

  (low.floor_div(step) + 1, high.ceil_div(step))
}

spec fn is_multiple(n: Int, step: Int) -> Bool { step > 0 and n == n.floor_div(step) * step }

fn Repeat.moves_in_row(self, row: Int, shift: Int, shape: Rect, target: Rect) -> List<Point> {
  claim every move: Spot {
    times_listed(result, move) == Int(
      move.y == row * @height
        and is_multiple(move.x - row * shift, @width)
        and shape.left + move.x < target.right
        and target.left < shape.right + move.x
    )
  }

  start = row * shift
  (first, end) =
    multiples_between(target.left - shape.right - start, target.right - shape.left - start, @width)
  var moves = List<Point>()
  for column in first..end {
    invariant every move: Spot {
      times_listed(moves, move) == Int(
        move.y == row * @height
          and is_multiple(move.x - start, @width)
          and first * @width <= move.x - start < column * @width
      )
    }

    moves.push(Point { x: column * @width + start, y: row * @height })
  }

  prove every move: Spot {
    if is_multiple(move.x - start, @width) {
      (first * @width <= move.x - start < end * @width)
        == (shape.left + move.x < target.right and target.left < shape.right + move.x)
    }
  }

  moves
}

// Whether a move is a repeat, if each row is shifted right by `shift`.
spec fn is_in_rows(repeat: Repeat, shift: Int, move: Spot) -> Bool {
  is_multiple(move.y, repeat.height)
    and is_multiple(move.x - move.y.floor_div(repeat.height) * shift, repeat.width)
}

fn Repeat.moves_by_rows(self, shift: Int, shape: Rect, target: Rect) -> List<Point> {
  claim every move: Spot {
    times_listed(result, move)
      == Int(is_in_rows(self, shift, move) and lands_on(shape, move, target))
  }

  (first, end) = multiples_between(target.bottom - shape.top, target.top - shape.bottom, @height)
  var moves = List<Point>()
  for row in first..end {
    invariant every move: Spot {
      times_listed(moves, move) == Int(
        is_in_rows(self, shift, move) and lands_on(shape, move, target) and move.y < row * @height
      )
    }

    proof multiples_keep_order(first, row, @height)
    moves.append(@moves_in_row(row, shift, shape, target))
  }

  moves
}

// Returns the move to each repeat of `shape` that overlaps `target`.
pub fn Repeat.moves_onto(self, shape: Rect, target: Rect) -> List<Point> {
  // Each is listed once, and nothing else is.
  claim every move: Spot {
    times_listed(result, move) == Int(is_repeat(self, move) and lands_on(shape, move, target))
  }

  match @shift {
    :right(shift) => @moves_by_rows(shift, shape, target)
    :up(shift) => {
      on_its_side = Repeat { width: @height, height: @width }
      transposed(on_its_side.moves_by_rows(shift, shape.transposed(), target.transposed()))
    }
  }
}

fn transposed(moves: [Point]) -> List<Point> {
  claim every move: Spot {
    times_listed(result, move) == times_listed(moves, Spot { x: move.y, y: move.x })
  }

  moves.map(move => move.transposed())
}

// Returns the place in the panel that a point of the plane is a repeat of.
pub fn Repeat.in_panel(self, point: Point) -> Point {
  claim 0 <= result.x < @width and 0 <= result.y < @height
  claim is_repeat(self, Spot { x: result.x - point.x, y: result.y - point.y })

  [move] = @moves_onto(Rect(point.x, point.y, 1, 1), @panel()) else {
    panic("the panel's copies cover each point once")
  }

  point.moved(move)
}
