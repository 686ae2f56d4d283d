// How copies of the panel cover the plane.
import ./geometry { Point, Rect }

pub type Shift =
  | right(Int)  // Each row of panels lies this far to the right of the row below.
  | up(Int)     // Each column of panels lies this far above the column to its left.

pub data Repeat { width: Int, height: Int, shift: Shift = :right(0) } where width > 0 and height > 0

pub fn Repeat.panel(self) -> Rect { Rect(0, 0, @width, @height) }

// Where the panel's copy in the given column and row has its bottom left corner.
spec fn is_copy(repeat: Repeat, column: Int, row: Int, at: Point) -> Bool {
  match repeat.shift {
    :right(shift) => at.x == column * repeat.width + row * shift and at.y == row * repeat.height
    :up(shift) => at.x == column * repeat.width and at.y == row * repeat.height + column * shift
  }
}

spec fn lands_on(shape: Rect, move: Point, target: Rect) -> Bool {
  shape.left + move.x < target.right
    and target.left < shape.right + move.x
    and shape.bottom + move.y < target.top
    and target.bottom < shape.top + move.y
}

// Returns the range of all n for which low < n * step < high.
fn multiples_between(low: Int, high: Int, step: Int) -> (Int, Int) {
  require step > 0
  claim every n: Int { (result.0 <= n < result.1) == (low < n * step < high) }

  (low.floor_div(step) + 1, high.ceil_div(step))
}

fn Repeat.moves_in_row(self, row: Int, shift: Int, shape: Rect, target: Rect) -> List<Point> {
  claim every move in result {
    move.y == row * @height
      and shape.left + move.x < target.right
      and target.left < shape.right + move.x
  }

  claim every column: Int, move: Point {
    if move.x == column * @width + row * shift
        and move.y == row * @height
        and lands_on(shape, move, target) {
      result.has(move)
    }
  }

  start = row * shift
  (first, end) =
    multiples_between(target.left - shape.right - start, target.right - shape.left - start, @width)
  var moves = List<Point>()
  for column in first..end {
    invariant every done: Int, move: Point {
      if first <= done < column and move.x == done * @width + start and move.y == row * @height {
        moves.has(move)
      }
    }

    moves.push(Point { x: column * @width + start, y: row * @height })
  }

  moves
}

fn Repeat.moves_by_rows(self, shift: Int, shape: Rect, target: Rect) -> List<Point> {
  claim every move in result { lands_on(shape, move, target) }
  claim every column: Int, row: Int, move: Point {
    if move.x == column * @width + row * shift
        and move.y == row * @height
        and lands_on(shape, move, target) {
      result.has(move)
    }
  }

  (first, end) = multiples_between(target.bottom - shape.top, target.top - shape.bottom, @height)
  var moves = List<Point>()
  for row in first..end {
    invariant every column: Int, done: Int, move: Point {
      if done < row
          and move.x == column * @width + done * shift
          and move.y == done * @height
          and lands_on(shape, move, target) {
        moves.has(move)
      }
    }

    moves.append(@moves_in_row(row, shift, shape, target))
  }

  moves
}

// Returns the move to each repeat of `shape` that overlaps `target`.
pub fn Repeat.moves_onto(self, shape: Rect, target: Rect) -> List<Point> {
  claim every move in result { lands_on(shape, move, target) }
  claim every column: Int, row: Int, move: Point {
    if is_copy(self, column, row, move) and lands_on(shape, move, target) { result.has(move) }
  }

  match @shift {
    :right(shift) => @moves_by_rows(shift, shape, target)
    :up(shift) => {
      on_its_side = Repeat { width: @height, height: @width }
      transposed(on_its_side.moves_by_rows(shift, shape.transposed(), target.transposed()))
    }
  }
}

fn transposed(moves: [Point]) -> List<Point> {
  claim every move: Point {
    result.has(move) == moves.has(Point { x: move.y, y: move.x })
  }

  moves.map(move => move.transposed())
}

// Returns the place in the panel that a point of the plane is a repeat of.
pub fn Repeat.in_panel(self, point: Point) -> Point {
  [move] = @moves_onto(Rect(point.x, point.y, 1, 1), @panel()) else {
    panic("the panel's copies cover each point once")
  }

  Point { x: point.x + move.x, y: point.y + move.y }
}
