// A piece of stone as it's set in the wall.
import ./gaps { upright_strips }
import ./geometry { Point, Rect, bounds, layers }

pub data Piece {
  stone: Rect,        // The whole stone that it's cut from, in its place on the wall.
  parts: List<Rect>,  // These touch each other. One is enough, unless an opening notches the piece.
}

// Groups what's left of a stone into the pieces that hold together.
pub fn separate(stone: Rect, parts: [Rect]) -> List<Piece> {
  claim every point: Point {
    result.sum(piece => layers(piece.parts, point)) == layers(parts, point)
  }

  var pieces = List<Piece>()
  for part in parts { pieces = attach(pieces, Piece { stone, parts: [part] }) }

  pieces
}

// Adds a piece, which takes in any others that it touches.
fn attach(pieces: [Piece], added: Piece) -> List<Piece> {
  claim every point: Point {
    result.sum(piece => layers(piece.parts, point))
      == pieces.sum(piece => layers(piece.parts, point)) + layers(added.parts, point)
  }

  var joined = added, apart = List<Piece>()
  for at, other in pieces {
    invariant every point: Point {
      apart.sum(piece => layers(piece.parts, point)) + layers(joined.parts, point)
        == pieces[..at].sum(piece => layers(piece.parts, point)) + layers(added.parts, point)
    }

    if other.touches(added) { joined.parts.extend(other.parts) } else { apart.push(other) }
  }

  apart.push(joined)
  apart
}

fn Piece.touches(self, other: Piece) -> Bool {
  @parts.any(part => other.parts.any(near => near.touches(part)))
}

pub fn Piece.is_whole(self) -> Bool { @parts == [@stone] }

pub fn Piece.outline(self) -> Rect { bounds(@parts) }

// What has to be cut out of the outline.
pub fn Piece.notches(self) -> List<Rect> {
  if @parts.size == 1 { [] } else { upright_strips(@outline(), @parts) }
}

// Whether a cut leaves any of the piece less than `least` wide or high. A stone that's drawn
// thinner than that is no sliver, unless it's cut thinner still.
pub fn Piece.is_sliver(self, least: Int) -> Bool {
  (outline, notches) = (@outline(), @notches())
  thinnest(outline, notches) < min(least, @stone.height())
    or thinnest(outline.transposed(), notches.map(notch => notch.transposed()))
      < min(least, @stone.width())
}

// The least height of stone that a plumb line through the piece can find.
fn thinnest(outline: Rect, notches: [Rect]) -> Int {
  if notches.is_empty() { return outline.height() }
  upright_strips(outline, notches).map(strip => strip.height()).min()
    else panic("the notches leave some stone")
}
