// A pattern laid over a wall.
import ./gaps { upright_strips }
import ./geometry { Point, Rect }
import ./pattern { Pattern }
import ./piece { Piece }
import ./wall { Wall }

pub data Layout {
  offset: Point,  // The point of the pattern that's at the wall's bottom left corner.
  pieces: List<Piece>,
  mortar: List<Rect>,  // As upright strips.
}

pub fn Layout.new(pattern: Pattern, wall: Wall, offset: Point) -> Layout {
  to_wall = Point { x: -offset.x, y: -offset.y }
  stones = pattern.stones_on(wall.face.moved(offset))
  pieces = stones.flat_map(stone => wall.cut(stone.moved(to_wall)))
  mortar = upright_strips(wall.face, pieces.flat_map(piece => piece.parts) + wall.openings)
  Layout { offset, pieces, mortar }
}
