// A piece of stone as it's set in the wall.
import ./gaps { upright_strips }
import ./geometry { Point, Rect, bounds, covers, is_outline, layers }

pub data Piece {
  stone: Rect,        // The whole stone that it's cut from, in its place on the wall.
  parts: List<Rect>,  // These touch each other. One is enough, unless an opening notches the piece.
}

// No two of the pieces share a length of edge, which would make them one.
pub spec fn are_separate(pieces: [Piece]) -> Bool {
  every later in 0..pieces.size {
    every earlier in 0..later { is_clear_of(pieces[earlier], pieces[later]) }
  }
}

pub spec fn is_clear_of(piece: Piece, other: Piece) -> Bool {
  every part in piece.parts {
    every near in other.parts { not share_an_edge(part, near) }
  }
}

pub spec fn share_an_edge(a: Rect, b: Rect) -> Bool {
  ((a.right == b.left or b.right == a.left) and a.bottom < b.top and b.bottom < a.top)
    or ((a.top == b.bottom or b.top == a.bottom) and a.left < b.right and b.left < a.right)
}

// Groups what's left of a stone into the pieces that hold together.
pub fn separate(stone: Rect, parts: [Rect]) -> List<Piece> {
  claim every point: Point {
    result.sum(piece => layers(piece.parts, point)) == layers(parts, point)
  }

  claim every piece in result { piece.stone == stone and piece.parts.size > 0 }
  claim are_separate(result)
  claim if parts.size == 1 { result.size == 1 and result[0].parts == parts }

  var pieces = List<Piece>()
  for part in parts { pieces = attach(pieces, Piece { stone, parts: [part] }) }

  pieces
}

// Adds a piece, which takes in any others that it touches.
fn attach(pieces: [Piece], added: Piece) -> List<Piece> {
  claim every point: Point {
    result.sum(piece => layers(piece.parts, point))
      == pieces.sum(piece => layers(piece.parts, point)) + layers(added.parts, point)
  }

  claim every piece in result {
    pieces.has(piece) or (piece.stone == added.stone and piece.parts.size >= added.parts.size)
  }

  claim if are_separate(pieces) { are_separate(result) }
  claim if pieces.size == 0 { result == [added] }

  var joined = added, apart = List<Piece>()
  for at, other in pieces {
    invariant every point: Point {
      apart.sum(piece => layers(piece.parts, point)) + layers(joined.parts, point)
        == pieces[..at].sum(piece => layers(piece.parts, point)) + layers(added.parts, point)
    }

    invariant if are_separate(pieces) {
      are_separate(apart)
        and (every piece in apart { is_clear_of(piece, joined) })
        and (every later in at..pieces.size {
          every piece in apart { is_clear_of(piece, pieces[later]) }
        })
        and every later in at..pieces.size {
          if is_clear_of(pieces[later], added) { is_clear_of(pieces[later], joined) }
        }
    }

    if other.touches(added) { joined.parts.extend(other.parts) } else { apart.push(other) }
  }

  apart.push(joined)
  apart
}

fn Piece.touches(self, other: Piece) -> Bool {
  claim result == not is_clear_of(self, other)

  @parts.any(part => other.parts.any(near => near.touches(part)))
}

pub fn Piece.is_whole(self) -> Bool { @parts == [@stone] }

pub fn Piece.outline(self) -> Rect { bounds(@parts) }

// What has to be cut out of the outline.
pub fn Piece.notches(self) -> List<Rect> {
  claim every outline: Rect, point: Point {
    if is_outline(outline, @parts) {
      layers(result, point) + layers(@parts, point) == Int(covers(outline, point))
    }
  }

  if @parts.size == 1 { [] } else { upright_strips(@outline(), @parts) }
}

pub spec fn is_thin_cut(part: Rect, stone: Rect, least: Int) -> Bool {
  (width, height) = (part.right - part.left, part.top - part.bottom)
  (width < least and width < stone.right - stone.left)
    or (height < least and height < stone.top - stone.bottom)
}

// Whether a cut leaves any of the piece less than `least` wide or high. A stone that's drawn
// thinner than that is no sliver, unless it's cut thinner still.
pub fn Piece.is_sliver(self, least: Int) -> Bool {
  claim if @parts is [part] { result == is_thin_cut(part, @stone, least) }

  (outline, notches) = (@outline(), @notches())
  thinnest(outline, notches) < min(least, @stone.height())
    or thinnest(outline.transposed(), notches.map(notch => notch.transposed()))
      < min(least, @stone.width())
}

// The least height of stone that a plumb line through the piece can find.
fn thinnest(outline: Rect, notches: [Rect]) -> Int {
  if notches.is_empty() { return outline.height() }
  upright_strips(outline, notches).map(strip => strip.height()).min()
    else panic("the notches leave some stone")
}
