// A wall with its openings, and the cuts that fit a stone to it.
import ./geometry { Point, Rect, covers, layers }
import ./piece { Piece, are_separate }

// What the masons won't accept.
pub data Limits {
  sliver: Int,         // A cut that leaves less stone than this makes a sliver.
  longest_joint: Int,  // A vertical joint may be this long, and no longer.
}

pub type Wall {
  pub readonly face: Rect,
  pub readonly openings: List<Rect> = [],
  pub readonly limits: Limits,
}
  claim every opening in @openings { @face.contains(opening) }
  claim every later in 0..@openings.size {
    every earlier in 0..later { not @openings[earlier].overlaps(@openings[later]) }
  }

pub type BadOpening = outside_wall | overlaps(earlier: Int)

pub fn Wall.new(width: Int, height: Int, limits: Limits) -> Wall {
  Wall { face: Rect(0, 0, width, height), limits }
}

pub fn Wall.add_opening(edit self, opening: Rect) {
  if not @face.contains(opening) { fail BadOpening.outside_wall }
  if @openings.find_where(other => other.overlaps(opening)) is some(earlier) {
    fail BadOpening.overlaps(earlier)
  }

  @openings.push(opening)
}

// The same wall with only the openings that overlap the area.
pub fn Wall.near(self, area: Rect) -> Wall {
  Wall {
    face: @face,
    openings: @openings.filter(opening => opening.overlaps(area)),
    limits: @limits,
  }
}

// Whether all of the area is in the wall and clear of its openings.
pub fn Wall.keeps(self, area: Rect) -> Bool {
  @face.contains(area) and not @openings.any(opening => opening.overlaps(area))
}

pub spec fn is_masonry(wall: Wall, point: Point) -> Bool {
  covers(wall.face, point) and layers(wall.openings, point) == 0
}

// Returns what's left of a stone in this wall. An opening that's narrower than the stone can leave
// more than one piece.
pub fn Wall.cut(self, stone: Rect) -> List<Piece> {
  // The pieces hold each point of the stone that's in the wall and in no opening exactly once, and
  // hold nothing else.
  claim every point: Point {
    result.sum(piece => layers(piece.parts, point))
      == if covers(stone, point) and is_masonry(self, point) { 1 } else { 0 }
  }

  // It stays in one piece wherever it holds together, and is whole if nothing cuts it.
  claim are_separate(result) and every piece in result { piece.stone == stone }
  claim if @face.contains(stone) and every opening in @openings { not opening.overlaps(stone) } {
    result.size == 1 and result[0].parts == [stone]
  }

  inside = stone.intersection(@face) else return []
  piece.separate(stone, inside.without(@openings))
}
