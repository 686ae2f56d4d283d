// Turns the pieces that are drawn in a panel into whole stones.
part proofs/pattern

import ./geometry {
  Dimensions, Point, Rect, Spot, bounds, covers, holds, is_moved, is_size_of, layers, minus, plus,
  spot, tall, wide,
}
import ./repeat {
  Repeat, folded, folds_by_a_repeat, folds_to, is_repeat, lands_on, only_small_repeat_is_zero,
  repeats_combine, repeats_fold_alike, times_listed,
}

pub type Pattern {
  pub readonly repeat: Repeat,
  pub readonly mortar: Int,               // The width of the widest joint.
  pub readonly drawn_pieces: List<Rect>,  // The rectangles of the file's `piece` lines.
  pub readonly stones: List<Rect>,        // One repeat of each. They may stick out of the panel.
}
  claim are_apart(@repeat, @drawn_pieces) and 0 < @mortar < min(@repeat.width, @repeat.height)

  // No gap is both wider and taller than a joint.
  claim every at: Spot { is_near_stone(@repeat, @mortar, @drawn_pieces, at) }

  // No stone takes in any mortar, and none stops short at the panel's edge.
  claim every stone in @stones { is_whole_stone(@repeat, @drawn_pieces, stone) }

  // All that's drawn is in some stone, and nothing is in two of them, or twice in one.
  claim every at: Spot {
    if is_drawn(@repeat, @drawn_pieces, at) {
      any stone in @stones { repeats_over(@repeat, stone, at) }
    }
  }
  claim are_counted_once(@repeat, @stones)

// Whether the endless drawing shows stone at a spot, and not mortar.
pub spec fn is_drawn(repeat: Repeat, pieces: [Rect], at: Spot) -> Bool {
  any piece in pieces { holds(piece, folded(repeat, at)) }
}

// Whether the drawing shows stone at a spot, or within a joint's width to the left and below.
spec fn is_near_stone(repeat: Repeat, mortar: Int, pieces: [Rect], at: Spot) -> Bool {
  opaque
  any near: Spot {
    0 <= at.x - near.x <= mortar and 0 <= at.y - near.y <= mortar and is_drawn(repeat, pieces, near)
  }
}

// The drawing shows stone all over the rectangle, and mortar all along the outside of its edges.
pub spec fn is_whole_stone(repeat: Repeat, pieces: [Rect], stone: Rect) -> Bool {
  opaque
  every at: Spot {
    if holds(stone, at) {
      is_drawn(repeat, pieces, at)
    } else if is_beside(stone, at) {
      not is_drawn(repeat, pieces, at)
    }
  }
}

pub spec fn is_beside(rect: Rect, at: Spot) -> Bool {
  (rect.left <= at.x < rect.right and (at.y == rect.bottom - 1 or at.y == rect.top))
    or (rect.bottom <= at.y < rect.top and (at.x == rect.left - 1 or at.x == rect.right))
}

// Whether some repeat of the stone holds the spot.
spec fn repeats_over(repeat: Repeat, stone: Rect, at: Spot) -> Bool {
  any own: Spot {
    holds(stone, own) and folded(repeat, own) == folded(repeat, at)
  }
}

// No spot of a stone is a repeat of any other, in that stone or another.
spec fn are_counted_once(repeat: Repeat, stones: [Rect]) -> Bool {
  opaque
  every i in 0..stones.size {
    every j in 0..stones.size {
      every a: Spot, b: Spot {
        if holds(stones[i], a) and holds(stones[j], b) and folded(repeat, a) == folded(repeat, b) {
          i == j and a == b
        }
      }
    }
  }
}

// Why a drawing isn't a pattern. The numbers are positions in the list of pieces.
pub type Flaw =
  | mortar_too_wide
  | outside_panel(Int)
  | overlap(Int, Int)
  | no_mortar_between(Int, Int)
  | endless(Int)
  | not_a_rectangle(List<Int>)
  | hole(Point)

// Pieces that touch across an edge of the panel, with no mortar between them, are one stone.
pub fn Pattern.join(repeat: Repeat, mortar: Int, pieces: [Rect]) -> Pattern {
  require mortar > 0
  claim if succeeds {
    result.repeat == repeat and result.mortar == mortar and result.drawn_pieces == pieces
  }

  if mortar >= min(repeat.width, repeat.height) { fail Flaw.mortar_too_wide }
  check_apart(repeat, pieces)

  var stones = List<Rect>(), joined = Set<Int>()
  for first in 0..pieces.size {
    invariant every done in 0..first { joined.has(done) }

    if joined.has(first) { continue }
    moves = follow_stone(repeat, pieces, first)
    stone = assemble(pieces, moves)
    spec before = joined
    joined.extend(moves.keys())
    proof adding_a_stone(repeat, pieces, before, stones, moves, stone, joined)
    stones.push(stone)
  }

  if find_hole(repeat, mortar, pieces) is some(at) { fail Flaw.hole(at) }

  Pattern { repeat, mortar, drawn_pieces: pieces, stones }
}

// The pieces are inside the panel, and don't overlap or share an edge there.
spec fn are_apart(repeat: Repeat, pieces: [Rect]) -> Bool {
  (every piece in pieces {
    0 <= piece.left
      and piece.right <= repeat.width
      and 0 <= piece.bottom
      and piece.top <= repeat.height
  })
    and every index, piece in pieces {
      every earlier in 0..index { not meets(piece, pieces[earlier], Spot { x: 0, y: 0 }) }
    }
}

// Whether `other`, once it's moved by `step`, overlaps `piece` or shares a length of edge with it.
spec fn meets(piece: Rect, other: Rect, step: Spot) -> Bool {
  wide = min(piece.right, other.right + step.x) - max(piece.left, other.left + step.x)
  high = min(piece.top, other.top + step.y) - max(piece.bottom, other.bottom + step.y)
  wide >= 0 and high >= 0 and wide + high > 0
}

fn check_apart(repeat: Repeat, pieces: [Rect]) {
  claim succeeds == are_apart(repeat, pieces)

  panel = repeat.panel()
  for index, piece in pieces {
    if not panel.contains(piece) { fail Flaw.outside_panel(index) }
    for earlier, other in pieces[..index] {
      if piece.overlaps(other) { fail Flaw.overlap(earlier, index) }
      if piece.touches(other) { fail Flaw.no_mortar_between(earlier, index) }
    }
  }
}

// The piece at `index`, in the copy of the panel that's `step` away.
data Contact { index: Int, step: Point }

// Returns the pieces that touch this one from the far side of the panel's edges.
fn contacts(repeat: Repeat, pieces: [Rect], index: Int) -> List<Contact> {
  proved require are_apart(repeat, pieces) and 0 <= index < pieces.size
  claim every contact in result {
    is_contact(repeat, pieces, index, contact.index, spot(contact.step))
  }

  claim every next in 0..pieces.size {
    every step: Spot {
      if is_contact(repeat, pieces, index, next, step) {
        any contact in result { contact.index == next and spot(contact.step) == step }
      }
    }
  }

  (panel, piece) = (repeat.panel(), pieces[index])
  steps = repeat.moves_onto(panel, piece.grown(1))
  prove every step in steps { is_repeat(repeat, spot(step)) } by {
    prove times_listed(steps, spot(step)) > 0
  }

  var found = List<Contact>()
  for at, step in steps {
    invariant every done in steps[..at] {
      every next in 0..pieces.size {
        if is_contact(repeat, pieces, index, next, spot(done)) {
          found.has(Contact { index: next, step: done })
        }
      }
    }

    proof only_small_repeat_is_zero(repeat, spot(step))
    if not panel.moved(step).touches(piece) { continue }
    for next, other in pieces {
      invariant every done in steps[..at] {
        every any_next in 0..pieces.size {
          if is_contact(repeat, pieces, index, any_next, spot(done)) {
            found.has(Contact { index: any_next, step: done })
          }
        }
      }

      invariant every done in 0..next {
        if is_contact(repeat, pieces, index, done, spot(step)) {
          found.has(Contact { index: done, step })
        }
      }

      if other.moved(step).touches(piece) { found.push(Contact { index: next, step }) }
    }
  }

  found
}

// Finds each piece of the stone that `first` belongs to, and the move that puts it in its place.
fn follow_stone(repeat: Repeat, pieces: [Rect], first: Int) -> Map<Int, Point> {
  proved require are_apart(repeat, pieces) and 0 <= first < pieces.size
  claim if succeeds { result.has(first) and is_assembled(repeat, pieces, result) }

  // It takes in no piece that isn't connected to the first.
  claim if succeeds {
    every others: Set<Int> {
      if is_closed(repeat, pieces, others) and not others.has(first) {
        every index, _ in result { not others.has(index) }
      }
    }
  }

  proof only_small_repeat_is_zero(repeat, Spot { x: 0, y: 0 })
  var moves = Map.of_pairs([(first, Point { x: 0, y: 0 })]), pending: List<Int> = [first]
  while pending.pop() is some(index) {
    invariant moves.has(first) and are_placed(repeat, pieces, moves)
    invariant every placed, _ in moves {
      pending.has(placed) or is_followed(repeat, pieces, moves, placed)
    }

    invariant every others: Set<Int> {
      if is_closed(repeat, pieces, others) and not others.has(first) {
        every placed, _ in moves { not others.has(placed) }
      }
    }

    from = moves.get(index) else panic("a piece is placed before it's followed")
    touching = contacts(repeat, pieces, index)
    for at, contact in touching {
      invariant moves.has(first) and are_placed(repeat, pieces, moves) and moves.get(index) == from
      invariant every placed, _ in moves {
        placed == index or pending.has(placed) or is_followed(repeat, pieces, moves, placed)
      }

      invariant every others: Set<Int> {
        if is_closed(repeat, pieces, others) and not others.has(first) {
          every placed, _ in moves { not others.has(placed) }
        }
      }

      invariant every done in touching[..at] {
        moves.get(done.index) is some(to) and spot(to) == plus(spot(from), spot(done.step))
      }

      move = from.moved(contact.step)
      if moves.get(contact.index) is some(known) {
        // A stone that holds two repeats of one piece goes on to hold a third, and so on.
        if known != move { fail Flaw.endless(first) }
      } else {
        proof repeats_combine(repeat, spot(from), spot(contact.step))
        proof contact_is_mutual(repeat, pieces, index, contact.index, spot(contact.step))
        moves[contact.index] = move
        pending.push(contact.index)
      }
    }
  }

  moves
}

// Returns the stone that the pieces make when they're moved into place.
fn assemble(pieces: [Rect], moves: Map<Int, Point>) -> Rect {
  claim if succeeds { is_made_of(result, pieces, moves) }

  parts = moves.map((index, move) => pieces[index].moved(move))
  stone = bounds(parts)
  if not stone.without(parts).is_empty() { fail Flaw.not_a_rectangle(moves.keys().sorted()) }
  prove every at: Spot {
    if holds(stone, at) {
      any part in parts { holds(part, at) }
    }
  } by {
    prove layers(parts, Point { x: at.x, y: at.y }) > 0
  }

  stone
}

// Looks for a gap that's both wider and taller than a joint. It would be counted as mortar, but
// it's far more likely to be a stone that was left out of the drawing.
fn find_hole(repeat: Repeat, mortar: Int, pieces: [Rect]) -> Point? {
  proved require mortar > 0 and are_apart(repeat, pieces)
  claim if result is none {
    every at: Spot { is_near_stone(repeat, mortar, pieces, at) }
  }

  var bedded = List<Rect>()
  for piece in pieces {
    invariant every bed in bedded { is_bed(repeat, mortar, pieces, bed) }

    with_joints = Rect { ..piece, right: piece.right + mortar, top: piece.top + mortar }
    moves = repeat.moves_onto(with_joints, repeat.panel())
    for move in moves {
      bed = with_joints.moved(move)
      proof piece_makes_a_bed(repeat, mortar, pieces, piece, spot(move), bed)
      bedded.push(bed)
    }
  }

  holes = repeat.panel().without(bedded)
  prove every at: Spot {
    if holes.size == 0 { is_near_stone(repeat, mortar, pieces, at) }
  } by {
    home = folded(repeat, at)
    prove layers(bedded, Point { x: home.x, y: home.y }) > 0
    nearness_repeats(repeat, mortar, pieces, at)
  }

  holes.first()?.origin()
}

// Each size of stone, once.
pub fn Pattern.sizes(self) -> List<Dimensions> {
  claim every size in result {
    any stone in @stones { is_size_of(size, stone) }
  }

  claim every stone in @stones {
    any size in result { is_size_of(size, stone) }
  }

  Set.of(@stones.map(stone => stone.size())).keys()
}

// Whether one of the pattern's stones is as wide and as tall as the rectangle.
pub spec fn has_size_of(pattern: Pattern, rect: Rect) -> Bool {
  any stone in pattern.stones { wide(stone) == wide(rect) and tall(stone) == tall(rect) }
}

// No more stones than this overlap an area of that size, wherever it is.
pub fn Pattern.most_stones_on(self, area: Rect) -> Int {
  @stones.sum(stone => {
    columns = (area.width() + stone.width()).ceil_div(@repeat.width)
    rows = (area.height() + stone.height()).ceil_div(@repeat.height)
    columns * rows
  })
}

// Returns every stone of the endless pattern that overlaps the area, whole.
pub fn Pattern.stones_on(self, area: Rect) -> List<Rect> {
  claim every stone in result { is_whole_stone(@repeat, @drawn_pieces, stone) }
  claim every stone in result { has_size_of(self, stone) }
  claim every point: Point {
    if covers(area, point) {
      layers(result, point) == Int(is_drawn(@repeat, @drawn_pieces, spot(point)))
    }
  }

  var found = List<Rect>()
  for index, stone in @stones {
    invariant every point: Point {
      if covers(area, point) {
        layers(found, point)
          == @stones[..index].count(done => repeats_over(@repeat, done, spot(point)))
      }
    }

    found.append(@repeats_on(index, area))
  }

  prove every point: Point {
    @stones.count(stone => repeats_over(@repeat, stone, spot(point)))
      == Int(is_drawn(@repeat, @drawn_pieces, spot(point)))
  }

  found
}

fn Pattern.repeats_on(self, index: Int, area: Rect) -> List<Rect> {
  require 0 <= index < @stones.size
  claim every stone in result { has_size_of(self, stone) }
  claim every stone in result { is_whole_stone(@repeat, @drawn_pieces, stone) }
  claim every point: Point {
    if covers(area, point) {
      layers(result, point) == Int(repeats_over(@repeat, @stones[index], spot(point)))
    }
  }

  stone = @stones[index]
  moves = @repeat.moves_onto(stone, area)
  repeats = moves.map(move => stone.moved(move))
  prove every at, move in moves {
    is_repeat(@repeat, spot(move)) and is_whole_stone(@repeat, @drawn_pieces, repeats[at])
  } by {
    repeat_is_whole(@repeat, @drawn_pieces, stone, spot(move), repeats[at])
  }

  prove every point: Point {
    if covers(area, point) {
      layers(repeats, point) == Int(repeats_over(@repeat, stone, spot(point)))
    }
  } by {
    prove layers(repeats, point)
      == moves.count(move => holds(stone, minus(spot(point), spot(move))))
    one_repeat_over_each_spot(self, index, area, moves, spot(point))
  }

  repeats
}
