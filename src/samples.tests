// Small generated patterns and walls, which the tests of several modules share.
import random
import ./geometry { Point, Rect }
import ./pattern { Pattern }
import ./repeat { Repeat }
import ./wall { Limits, Wall }

pub data Drawing {
  repeat: Repeat,
  mortar: Int,
  stones: List<Rect>,  // What the designer had in mind.
  pieces: List<Rect>,  // What shows of them in the panel.
}

pub fn Drawing.pattern(self) -> Pattern { Pattern.join(@repeat, @mortar, @pieces) }

// The repeats of the stones on an area near the origin, worked out without Repeat's help.
pub fn Drawing.stones_on(self, area: Rect) -> List<Rect> {
  var found = List<Rect>()
  for column in -14..=14 {
    for row in -14..=14 {
      move = match @repeat.shift {
        :right(shift) => Point { x: column * @repeat.width + row * shift, y: row * @repeat.height }
        :up(shift) => Point { x: column * @repeat.width, y: row * @repeat.height + column * shift }
      }

      for stone in @stones {
        if stone.moved(move).overlaps(area) { found.push(stone.moved(move)) }
      }
    }
  }

  found
}

// What a pattern's file says, which may be wrong in any way.
pub data Sketch { repeat: Repeat, mortar: Int, pieces: List<Rect> }

pub fn Drawing.sketch(self) -> Sketch {
  Sketch { repeat: @repeat, mortar: @mortar, pieces: @pieces }
}

pub fn Sketch.piece_at(self, x: Int, y: Int) -> Int? {
  (across, up) = square_in_panel(@repeat, x, y)
  @pieces.find_where(piece => piece.left <= across < piece.right and piece.bottom <= up < piece.top)
}

pub fn squares_of(rect: Rect) -> List<(Int, Int)> {
  var squares = List<(Int, Int)>()
  for x in rect.left..rect.right {
    for y in rect.bottom..rect.top { squares.push((x, y)) }
  }

  squares
}

// The square of the panel that x, y is a repeat of, found by stepping from panel to panel.
pub fn square_in_panel(repeat: Repeat, x: Int, y: Int) -> (Int, Int) {
  (across, up) = match repeat.shift {
    :right(shift) => (Point { x: repeat.width, y: 0 }, Point { x: shift, y: repeat.height })
    :up(shift) => (Point { x: repeat.width, y: shift }, Point { x: 0, y: repeat.height })
  }

  var square = (x, y)
  while not (0 <= square.0 < repeat.width and 0 <= square.1 < repeat.height) {
    while square.0 < 0 { square = (square.0 + across.x, square.1 + across.y) }
    while square.0 >= repeat.width { square = (square.0 - across.x, square.1 - across.y) }
    while square.1 < 0 { square = (square.0 + up.x, square.1 + up.y) }
    while square.1 >= repeat.height { square = (square.0 - up.x, square.1 - up.y) }
  }

  square
}

// Divides the plane into repeating cells, sets a stone in each, and draws the panel somewhere over
// them.
pub fn drawing(edit rng: random.Rng) -> Drawing {
  mortar = rng.between(1, 2)
  (repeat, cells) = if rng.chance(0.5) {
    split_cells(edit rng, mortar)
  } else {
    packed_cells(edit rng)
  }

  corner = Point { x: rng.below(repeat.width), y: rng.below(repeat.height) }

  // The joints needn't all be as wide as the widest.
  var stones = List<Rect>()
  for cell in cells {
    (side_joint, bed_joint) = (1 + rng.below(mortar), 1 + rng.below(mortar))
    stone = Rect { ..cell, right: cell.right - side_joint, top: cell.top - bed_joint }
    stones.push(stone.moved(corner))
  }

  var sample = Drawing { repeat, mortar, stones, pieces: [] }
  panel = Rect(0, 0, repeat.width, repeat.height)
  sample.pieces = sample.stones_on(panel).filter_map(stone => stone.intersection(panel))
  rng.shuffle(edit sample.pieces)
  sample
}

pub fn shifted(edit rng: random.Rng, width: Int, height: Int, amount: Int) -> Repeat {
  Repeat { width, height, shift: if rng.chance(0.5) { :right(amount) } else { :up(amount) } }
}

// Splits a block of the panel's size by straight cuts, which may come after a pinwheel.
fn split_cells(edit rng: random.Rng, mortar: Int) -> (Repeat, List<Rect>) {
  block = Rect(0, 0, rng.between(6, 14), rng.between(6, 12))
  var cells: List<Rect> = [block]
  if min(block.right, block.top) >= 3 * (mortar + 1) and rng.chance(0.5) {
    cells = pinwheel(edit rng, block, mortar + 1)
  }

  for _ in 0..rng.below(7) {
    index = rng.below(cells.size)
    cell = cells[index]
    x = cell.left + rng.below(cell.width())
    y = cell.bottom + rng.below(cell.height())
    if rng.below(2) == 0 and cell.left + mortar < x < cell.right - mortar {
      cells[index] = Rect { ..cell, right: x }
      cells.push(Rect { ..cell, left: x })
    } else if cell.bottom + mortar < y < cell.top - mortar {
      cells[index] = Rect { ..cell, top: y }
      cells.push(Rect { ..cell, bottom: y })
    }
  }

  amount = if rng.below(3) == 0 { 0 } else { rng.between(-6, 6) }
  (shifted(edit rng, block.right, block.top, amount), cells)
}

// Four cells that chase each other around a fifth, so that no joint runs across the block.
fn pinwheel(edit rng: random.Rng, block: Rect, least: Int) -> List<Rect> {
  left = rng.between(least, block.right - 2 * least)
  right = rng.between(left + least, block.right - least)
  bottom = rng.between(least, block.top - 2 * least)
  top = rng.between(bottom + least, block.top - least)
  [
    Rect { left, bottom, right, top },
    Rect { ..block, right, top: bottom },
    Rect { ..block, left: right, top },
    Rect { ..block, left, bottom: top },
    Rect { ..block, right: left, bottom },
  ]
}

// Drops cells on a grid wherever they and their repeats fit. No block holds them, so they interlock
// across the panel's edges, and with a shift one may be longer than the panel.
fn packed_cells(edit rng: random.Rng) -> (Repeat, List<Rect>) {
  pitch = 3
  (columns, rows, amount) = (rng.between(2, 4), rng.between(2, 4), rng.between(-2, 2))
  repeat = shifted(edit rng, pitch * columns, pitch * rows, pitch * amount)
  var cells = List<Rect>(), taken = Set<(Int, Int)>()
  while taken.size < columns * rows {
    cell = Rect(
      pitch * rng.below(columns),
      pitch * rng.below(rows),
      pitch * (1 + rng.below(1 + rng.below(2 * columns))),
      pitch * (1 + rng.below(1 + rng.below(2 * rows))),
    )
    var squares = List<(Int, Int)>()
    for x in cell.left..cell.right by pitch {
      for y in cell.bottom..cell.top by pitch { squares.push(square_in_panel(repeat, x, y)) }
    }

    if Set.of(squares).size < squares.size or squares.any(square => taken.has(square)) { continue }
    taken.extend(squares)
    cells.push(cell)
  }

  (repeat, cells)
}

// The openings may be narrower than a stone, and may touch each other or the wall's edges.
pub fn wall_with_openings(edit rng: random.Rng) -> Wall {
  (width, height) = (1 + rng.below(22), 1 + rng.below(18))
  var sample =
    Wall(width, height, Limits { sliver: 1 + rng.below(5), longest_joint: 2 + rng.below(14) })
  for _ in 0..rng.below(6) {
    (x, y) = (rng.below(width), rng.below(height))
    opening = Rect(x, y, rng.between(1, min(8, width - x)), rng.between(1, min(8, height - y)))
    if not sample.openings.any(other => other.overlaps(opening)) { sample.add_opening(opening) }
  }

  sample
}

pub data Job { drawing: Drawing, wall: Wall, offset: Point }

pub fn job(seed: u32) -> Job {
  var rng = random.new(seed)
  Job {
    drawing: drawing(edit rng),
    wall: wall_with_openings(edit rng),
    offset: Point { x: rng.below(12) - 3, y: rng.below(12) - 3 },
  }
}

fn times(rect: Rect, scale: Int) -> Rect {
  Rect(rect.left * scale, rect.bottom * scale, rect.width() * scale, rect.height() * scale)
}

// The same job with every length multiplied, as if it had been drawn to fewer decimal places.
pub fn Job.scaled(self, scale: Int) -> Job {
  Repeat { width, height, shift } = @drawing.repeat
  larger = Drawing {
    repeat: Repeat {
      width: width * scale,
      height: height * scale,
      shift: match shift {
        :right(amount) => :right(amount * scale)
        :up(amount) => :up(amount * scale)
      },
    },
    mortar: @drawing.mortar * scale,
    stones: @drawing.stones.map(stone => times(stone, scale)),
    pieces: @drawing.pieces.map(piece => times(piece, scale)),
  }

  Limits { sliver, longest_joint } = @wall.limits
  limits = Limits { sliver: sliver * scale, longest_joint: longest_joint * scale }
  var built = Wall(@wall.face.right * scale, @wall.face.top * scale, limits)
  for opening in @wall.openings { built.add_opening(times(opening, scale)) }
  Job { drawing: larger, wall: built, offset: Point { x: @offset.x * scale, y: @offset.y * scale } }
}

pub fn in_order(rects: [Rect]) -> List<Rect> {
  rects.sorted_by(rect => (rect.left, rect.bottom, rect.right, rect.top))
}

test "the drawings have stones that are longer than the panel" {
  drawings = List.filled_by(200, seed => job(u32(seed)).drawing)
  expect drawings.any(sample => sample.stones.any(stone => stone.width() > sample.repeat.width))
  expect drawings.any(sample => sample.stones.any(stone => stone.height() > sample.repeat.height))
}
