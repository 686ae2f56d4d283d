// Accounts for the wall's area.
import ./cutting_list { Item }
import ./geometry { Rect }
import ./layout { Layout, wall_to_pattern }
import ./pattern { Pattern }
import ./wall { Wall }

pub data Areas { stone: Int, mortar: Int, openings: Int }

// The stone is measured in the cutting list, and the mortar in the drawing, with no look at what
// was joined or laid. So their sum is a real check, which stops the program before it prints a list
// that has lost or gained a stone.
pub fn Areas.measure(pattern: Pattern, wall: Wall, layout: Layout, items: [Item]) -> Areas {
  claim result.stone + result.mortar + result.openings == wall.face.area()
  claim result.mortar == layout.mortar.sum(strip => strip.area())

  to_pattern = wall_to_pattern(layout.offset)
  areas = Areas {
    stone: items.sum(item => item.count * item.shape.area()),
    mortar: drawn_mortar(pattern, wall.face.moved(to_pattern))
      - wall.openings.sum(opening => drawn_mortar(pattern, opening.moved(to_pattern))),
    openings: wall.openings.sum(opening => opening.area()),
  }

  if areas.stone + areas.mortar + areas.openings != wall.face.area() {
    panic("stones, mortar and openings don't add up to the wall")
  }

  if layout.mortar.sum(strip => strip.area()) != areas.mortar {
    panic("the joints on the wall don't add up to the gaps in the drawing")
  }

  areas
}

// How much of an area of the endless pattern is gaps between the drawn pieces.
fn drawn_mortar(pattern: Pattern, area: Rect) -> Int {
  panel = pattern.repeat.panel()
  pattern.repeat.moves_onto(panel, area).sum(panel_corner => {
    view = area.measured_from(panel_corner)
    shared_area(panel, view) - pattern.drawn_pieces.sum(piece => shared_area(piece, view))
  })
}

fn shared_area(rect: Rect, other: Rect) -> Int { rect.intersection(other)?.area() else 0 }
