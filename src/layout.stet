// A pattern laid over a wall.
import ./geometry { Point }
import ./pattern { Pattern }
import ./piece { Piece }
import ./wall { Wall }

pub data Layout {
  offset: Point,  // The point of the pattern that's at the wall's bottom left corner.
  pieces: List<Piece>,
}

pub fn Layout.new(pattern: Pattern, wall: Wall, offset: Point) -> Layout {
  to_wall = Point { x: -offset.x, y: -offset.y }
  stones = pattern.stones_on(wall.face.moved(offset))
  Layout { offset, pieces: stones.flat_map(stone => wall.cut(stone.moved(to_wall))) }
}
