// Turns the pieces that are drawn in a panel into whole stones.
import ./geometry { Point, Rect, bounds }
import ./repeat { Repeat }

pub type Pattern {
  pub readonly repeat: Repeat,
  pub readonly mortar: Int,         // The width of the widest joint.
  pub readonly pieces: List<Rect>,  // As they were drawn.
  pub readonly stones: List<Rect>,  // One repeat of each. They may stick out of the panel.
}

// Why a drawing isn't a pattern. The numbers are positions in the list of pieces.
pub type Flaw =
  | mortar_too_wide
  | outside_panel(Int)
  | overlap(Int, Int)
  | no_mortar_between(Int, Int)
  | endless(Int)
  | not_a_rectangle(List<Int>)
  | hole(Point)

// Pieces that touch across an edge of the panel, with no mortar between them, are one stone.
pub fn Pattern.join(repeat: Repeat, mortar: Int, pieces: [Rect]) -> Pattern {
  require mortar > 0

  if mortar >= min(repeat.width, repeat.height) { fail Flaw.mortar_too_wide }
  check_apart(repeat.panel(), pieces)

  var stones = List<Rect>(), joined = Set<Int>()
  for first in 0..pieces.size {
    if joined.has(first) { continue }
    moves = follow_stone(repeat, pieces, first)
    parts = moves.map((index, move) => pieces[index].moved(move))
    stone = bounds(parts)
    if not stone.without(parts).is_empty() { fail Flaw.not_a_rectangle(moves.keys().sorted()) }
    joined.extend(moves.keys())
    stones.push(stone)
  }

  if find_hole(repeat, mortar, pieces) is some(at) { fail Flaw.hole(at) }

  Pattern { repeat, mortar, pieces, stones }
}

fn check_apart(panel: Rect, pieces: [Rect]) {
  for index, piece in pieces {
    if not panel.contains(piece) { fail Flaw.outside_panel(index) }
    for earlier, other in pieces[..index] {
      if piece.overlaps(other) { fail Flaw.overlap(earlier, index) }
      if piece.touches(other) { fail Flaw.no_mortar_between(earlier, index) }
    }
  }
}

// Finds each piece of the stone that `first` belongs to, and the move that puts it in its place.
fn follow_stone(repeat: Repeat, pieces: [Rect], first: Int) -> Map<Int, Point> {
  panel = repeat.panel()
  neighbors = repeat.moves_onto(panel, panel.grown(1))
  var moves = Map.of_pairs([(first, Point { x: 0, y: 0 })]), pending: List<Int> = [first]
  while pending.pop() is some(index) {
    from = moves.get(index) else panic("a piece is placed before it's followed")
    for step in neighbors.filter(step => panel.moved(step).touches(pieces[index])) {
      move = Point { x: from.x + step.x, y: from.y + step.y }
      for next, other in pieces {
        if not other.moved(step).touches(pieces[index]) { continue }
        if moves.get(next) is some(known) {
          // A stone that holds two repeats of one piece goes on to hold a third, and so on.
          if known != move { fail Flaw.endless(first) }
        } else {
          moves[next] = move
          pending.push(next)
        }
      }
    }
  }

  moves
}

// Looks for a gap that's both wider and taller than a joint. It would be counted as mortar, but
// it's far more likely to be a stone that was left out of the drawing.
fn find_hole(repeat: Repeat, mortar: Int, pieces: [Rect]) -> Point? {
  var bedded = List<Rect>()
  for piece in pieces {
    with_joints = Rect { ..piece, right: piece.right + mortar, top: piece.top + mortar }
    for move in repeat.moves_onto(with_joints, repeat.panel()) {
      bedded.push(with_joints.moved(move))
    }
  }

  repeat.panel().without(bedded).first()?.origin()
}

// Returns every stone of the endless pattern that overlaps the area, whole.
pub fn Pattern.stones_on(self, area: Rect) -> List<Rect> {
  @stones.flat_map(stone => @repeat.moves_onto(stone, area).map(move => stone.moved(move)))
}
