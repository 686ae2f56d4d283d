// Compares Pattern.join with a slow model on squared paper, on drawings that may be wrong in any
// way. The model floods from square to square, and knows nothing of the panel's edges.
import random
import ./geometry { Point, Rect }
import ./pattern { Flaw, Pattern }
import ./repeat { Repeat }
import ./samples { Sketch, square_in_panel, squares_of }

// Any point of any hole will do as its place, so that's left out here and checked by itself.
type Verdict = stones(List<Rect>) | flawed(Flaw) | has_hole

fn beside(x: Int, y: Int) -> List<(Int, Int)> { [(x - 1, y), (x + 1, y), (x, y - 1), (x, y + 1)] }

// Whether x, y is the top right of a square of mortar that's wider than a joint.
fn Sketch.is_hole(self, x: Int, y: Int) -> Bool {
  squares_of(Rect(x - @mortar, y - @mortar, @mortar + 1, @mortar + 1))
    .all(((across, up)) => @piece_at(across, up) is none)
}

fn Sketch.misplaced_piece(self) -> Flaw? {
  for index, piece in @pieces {
    squares = Set.of(squares_of(piece))
    if squares.any(((x, y)) => square_in_panel(@repeat, x, y) != (x, y)) {
      return :outside_panel(index)
    }

    for earlier in 0..index {
      others = squares_of(@pieces[earlier])
      if others.any(square => squares.has(square)) { return :overlap(earlier, index) }
      if others.any(((x, y)) => beside(x, y).any(square => squares.has(square))) {
        return :no_mortar_between(earlier, index)
      }
    }
  }

  none
}

// All the stone that can be reached from a piece, or none if that includes a repeat of itself.
fn Sketch.flood(self, start: Rect) -> List<(Int, Int)>? {
  var reached = Map<(Int, Int), (Int, Int)>()
  var pending: List<(Int, Int)> = [(start.left, start.bottom)]
  while pending.pop() is some((x, y)) {
    if @piece_at(x, y) is none { continue }
    if reached.get(square_in_panel(@repeat, x, y)) is some(known) {
      if known != (x, y) { return none }
    } else {
      reached[square_in_panel(@repeat, x, y)] = (x, y)
      pending.extend(beside(x, y))
    }
  }

  reached.values()
}

fn Sketch.model_verdict(self) -> Verdict {
  if @mortar >= @repeat.width or @mortar >= @repeat.height { return :flawed(:mortar_too_wide) }
  if @misplaced_piece() is some(flaw) { return :flawed(flaw) }

  var stones = List<Rect>(), used = Set<Int>()
  for first, piece in @pieces {
    if used.has(first) { continue }
    squares = @flood(piece) else return :flawed(:endless(first))
    members = Set.of(squares.filter_map(((x, y)) => @piece_at(x, y))).keys().sorted()
    (xs, ys) = (squares.map(square => square.0).sorted(), squares.map(square => square.1).sorted())
    stone = Rect {
      left: xs[0],
      bottom: ys[0],
      right: xs[xs.size - 1] + 1,
      top: ys[ys.size - 1] + 1,
    }

    if squares_of(stone).size != squares.size { return :flawed(:not_a_rectangle(members)) }
    used.extend(members)
    stones.push(stone)
  }

  panel = Rect(0, 0, @repeat.width, @repeat.height)
  if squares_of(panel).any(((x, y)) => @is_hole(x, y)) { :has_hole } else { :stones(stones) }
}

fn Sketch.verdict(self) -> Verdict {
  joined = Pattern.join(@repeat, @mortar, @pieces) catch flaw {
    :hole(Point { x, y }) = flaw else return :flawed(flaw)
    expect @is_hole(x, y)
    return :has_hole
  }

  :stones(joined.stones)
}

// A good drawing after a slip or two, which may or may not have spoiled it.
fn sketch_with_slips(seed: u32) -> Sketch {
  var rng = random.new(seed)
  good = samples.drawing(edit rng)
  var sketch = good.sketch()
  for _ in 0..rng.between(1, 2) {
    if sketch.pieces.is_empty() { break }
    index = rng.below(sketch.pieces.size)
    Rect { left, bottom, right, top } = sketch.pieces[index]
    (more, less) = (rng.between(1, 2), rng.below(2))
    match rng.below(8) {
      0 => sketch.pieces.remove_range(index, index + 1)
      1 => sketch.mortar = rng.between(1, 7)
      2 => sketch.repeat =
        samples.shifted(edit rng, good.repeat.width, good.repeat.height, rng.between(-20, 20))
      3 => sketch.pieces[index] = Rect { left: left - more, bottom, right, top }
      4 => sketch.pieces[index] = Rect { left, bottom: bottom - more, right, top }
      5 => sketch.pieces[index] = Rect { left, bottom, right: right + more, top }
      6 => sketch.pieces[index] = Rect { left, bottom, right, top: top + more }
      else =>
        sketch.pieces[index] = Rect(left + less, bottom + 1 - less, right - left, top - bottom)
    }
  }

  sketch
}

test "a drawing with a slip gets the model's stones, or the model's reason" (seed: u32) {
  sketch = sketch_with_slips(seed)
  expect sketch.verdict() == sketch.model_verdict()
}

test "the slips lead to every kind of verdict" {
  verdicts = List.filled_by(300, seed => sketch_with_slips(u32(seed)).verdict())
  expect verdicts.any(verdict => verdict is :stones(_)) and verdicts.has(:has_hole)
  expect verdicts.has(:flawed(:mortar_too_wide))
  expect verdicts.any(verdict => verdict is :flawed(:outside_panel(_)))
  expect verdicts.any(verdict => verdict is :flawed(:overlap(_, _)))
  expect verdicts.any(verdict => verdict is :flawed(:no_mortar_between(_, _)))
  expect verdicts.any(verdict => verdict is :flawed(:endless(_)))
  expect verdicts.any(verdict => verdict is :flawed(:not_a_rectangle(_)))
}

test "every drawing of one or two pieces in a tiny panel gets the model's verdict" {
  set_time_limit(120s)
  var rects = List<Rect>()
  for (left, bottom) in squares_of(Rect(0, 0, 3, 3)) {
    for (right, top) in squares_of(Rect(left + 1, bottom + 1, 3 - left, 3 - bottom)) {
      rects.push(Rect { left, bottom, right, top })
    }
  }

  amount = each(0..3)
  repeat = Repeat { width: 3, height: 3, shift: each(:right(amount), :up(amount)) }
  for index, piece in rects {
    for other in rects[..=index] {
      sketch = Sketch { repeat, mortar: 1, pieces: Set.of([piece, other]).keys() }
      expect sketch.verdict() == sketch.model_verdict()
    }
  }
}
