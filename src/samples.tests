// Small generated patterns and walls, which the tests of several modules share.
import random
import ./geometry { Point, Rect }
import ./pattern { Pattern }
import ./repeat { Repeat }
import ./wall { Limits, Wall }

pub data Drawing {
  repeat: Repeat,
  mortar: Int,
  stones: List<Rect>,  // What the designer had in mind.
  pieces: List<Rect>,  // What shows of them in the panel.
}

pub fn Drawing.pattern(self) -> Pattern { Pattern.join(@repeat, @mortar, @pieces) }

// The repeats of the stones on an area near the origin, worked out without Repeat's help.
pub fn Drawing.stones_on(self, area: Rect) -> List<Rect> {
  var found = List<Rect>()
  for column in -14..=14 {
    for row in -14..=14 {
      move = match @repeat.shift {
        :right(shift) => Point { x: column * @repeat.width + row * shift, y: row * @repeat.height }
        :up(shift) => Point { x: column * @repeat.width, y: row * @repeat.height + column * shift }
      }

      for stone in @stones {
        if stone.moved(move).overlaps(area) { found.push(stone.moved(move)) }
      }
    }
  }

  found
}

// Splits a block into stones at random, and draws the panel somewhere over the repeated blocks.
pub fn drawing(edit rng: random.Rng) -> Drawing {
  (width, height, mortar) = (6 + rng.below(9), 6 + rng.below(7), 1 + rng.below(2))
  amount = if rng.below(3) == 0 { 0 } else { rng.below(13) - 6 }
  repeat = Repeat {
    width,
    height,
    shift: if rng.below(2) == 0 { :right(amount) } else { :up(amount) },
  }

  var cells: List<Rect> = [Rect(rng.below(width), rng.below(height), width, height)]
  for _ in 0..rng.below(7) {
    index = rng.below(cells.size)
    cell = cells[index]
    x = cell.left + rng.below(cell.width())
    y = cell.bottom + rng.below(cell.height())
    if rng.below(2) == 0 and cell.left + mortar < x < cell.right - mortar {
      cells[index] = Rect { ..cell, right: x }
      cells.push(Rect { ..cell, left: x })
    } else if cell.bottom + mortar < y < cell.top - mortar {
      cells[index] = Rect { ..cell, top: y }
      cells.push(Rect { ..cell, bottom: y })
    }
  }

  // The joints needn't all be as wide as the widest.
  var stones = List<Rect>()
  for cell in cells {
    (side_joint, bed_joint) = (1 + rng.below(mortar), 1 + rng.below(mortar))
    stones.push(Rect { ..cell, right: cell.right - side_joint, top: cell.top - bed_joint })
  }

  var sample = Drawing { repeat, mortar, stones, pieces: [] }
  panel = Rect(0, 0, width, height)
  sample.pieces = sample.stones_on(panel).filter_map(stone => stone.intersection(panel))
  rng.shuffle(edit sample.pieces)
  sample
}

// The openings may be narrower than a stone, and may touch each other or the wall's edges.
pub fn wall_with_openings(edit rng: random.Rng) -> Wall {
  (width, height) = (1 + rng.below(22), 1 + rng.below(18))
  var sample =
    Wall(width, height, Limits { sliver: 1 + rng.below(5), longest_joint: 2 + rng.below(14) })
  for _ in 0..rng.below(6) {
    opening = Rect(rng.below(width), rng.below(height), 1 + rng.below(8), 1 + rng.below(8))
    if sample.face.contains(opening) and not sample.openings.any(other => other.overlaps(opening)) {
      sample.add_opening(opening)
    }
  }

  sample
}

pub data Job { drawing: Drawing, wall: Wall, offset: Point }

pub fn job(seed: u32) -> Job {
  var rng = random.new(seed)
  Job {
    drawing: drawing(edit rng),
    wall: wall_with_openings(edit rng),
    offset: Point { x: rng.below(12) - 3, y: rng.below(12) - 3 },
  }
}

pub fn in_order(rects: [Rect]) -> List<Rect> {
  rects.sorted_by(rect => (rect.left, rect.bottom, rect.right, rect.top))
}
