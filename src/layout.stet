// A pattern laid over a wall.
part proofs/layout

import ./gaps { are_unbroken, upright_strips }
import ./geometry { Point, Rect, covers, holds, is_moved, layers, plus, spot }
import ./pattern { Pattern, has_size_of, is_beside, is_drawn, is_whole_stone }
import ./piece { Piece, are_separate, is_clear_of, share_an_edge }
import ./thin_joints { has_thin_joint }
import ./wall { Wall, is_masonry }

// Every stone is held in memory. This is far more than any real wall has, but a slip in the units
// can ask for a million times too many.
pub const stone_limit = 10_000_000

pub data Layout {
  offset: Point,  // The point of the pattern that's at the wall's bottom left corner.
  laid_pieces: List<Piece>,
  mortar: List<Rect>,  // As upright strips.
}

// The two moves between a place in the endless pattern and the same place on the wall.
pub fn wall_to_pattern(offset: Point) -> Point { offset }
pub fn pattern_to_wall(offset: Point) -> Point { offset.reversed() }

// Whether the drawing shows stone at a point of the wall.
spec fn shows_stone(pattern: Pattern, offset: Point, point: Point) -> Bool {
  is_drawn(pattern.repeat, pattern.drawn_pieces, plus(spot(point), spot(offset)))
}

// Whether a stone on the wall is one of the drawing's, with all of its pieces joined.
spec fn is_from_drawing(pattern: Pattern, offset: Point, stone: Rect) -> Bool {
  any drawn: Rect {
    is_moved(stone, spot(offset), drawn)
      and is_whole_stone(pattern.repeat, pattern.drawn_pieces, drawn)
  }
}

pub spec fn is_within_its_stone(piece: Piece) -> Bool {
  every part in piece.parts { piece.stone.contains(part) }
}

pub fn Layout.new(pattern: Pattern, wall: Wall, offset: Point) -> Layout {
  proved require pattern.most_stones_on(wall.face) <= stone_limit
  proved require not has_thin_joint(pattern)
  claim result.offset == offset

  // Stone is laid exactly once wherever the drawing shows it on the masonry, and nowhere else.
  claim every point: Point {
    result.laid_pieces.sum(piece => layers(piece.parts, point))
      == Int(is_masonry(wall, point) and shows_stone(pattern, offset, point))
  }

  // The mortar is the drawing's gaps, so each point of the wall is just one of the three.
  claim every point: Point {
    layers(result.mortar, point)
      == Int(is_masonry(wall, point) and not shows_stone(pattern, offset, point))
  }

  claim every point: Point {
    result.laid_pieces.sum(piece => layers(piece.parts, point))
        + layers(result.mortar, point)
        + layers(wall.openings, point)
      == Int(covers(wall.face, point))
  }

  claim are_unbroken(result.mortar)

  // Each piece is cut from one of the drawing's stones, and there's mortar between any two. So no
  // stone is counted as two pieces, unless an opening parts it.
  claim every piece in result.laid_pieces {
    is_from_drawing(pattern, offset, piece.stone) and is_within_its_stone(piece)
  }

  claim are_separate(result.laid_pieces)
  claim every piece in result.laid_pieces { has_size_of(pattern, piece.stone) }

  to_wall = pattern_to_wall(offset)
  area = wall.face.moved(wall_to_pattern(offset))
  stones = pattern.stones_on(area)
  var pieces = List<Piece>()
  for at, stone in stones {
    invariant every point: Point {
      pieces.sum(piece => layers(piece.parts, point))
        == if is_masonry(wall, point) {
          stones[..at].count(done => holds(done, plus(spot(point), spot(offset))))
        } else {
          0
        }
    }

    laid = stone.moved(to_wall)
    added = wall.cut(laid)
    proof cut_pieces_are_within(added, laid)
    prove every point: Point {
      if pieces.sum(piece => layers(piece.parts, point)) > 0 {
        not covers(laid, point) and not is_beside(laid, spot(point))
      }
    } by {
      in_pattern = point.moved(wall_to_pattern(offset))
      prove stones[..at].count(done => covers(done, in_pattern)) > 0
      prove is_drawn(pattern.repeat, pattern.drawn_pieces, spot(in_pattern))
        and not covers(stone, in_pattern)
    }

    proof stay_separate(pieces, added, laid)
    pieces.append(added)
  }

  prove every point: Point {
    if covers(wall.face, point) {
      stones.count(stone => holds(stone, plus(spot(point), spot(offset))))
        == Int(shows_stone(pattern, offset, point))
    }
  } by {
    in_pattern = point.moved(wall_to_pattern(offset))
    prove layers(stones, in_pattern) == Int(shows_stone(pattern, offset, point))
  }

  mortar = upright_strips(wall.face, parts_of(pieces) + wall.openings)
  Layout { offset, laid_pieces: pieces, mortar }
}

fn parts_of(pieces: [Piece]) -> List<Rect> {
  claim every point: Point {
    layers(result, point) == pieces.sum(piece => layers(piece.parts, point))
  }

  var parts = List<Rect>()
  for piece in pieces { parts.extend(piece.parts) }
  parts
}
