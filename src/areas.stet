// Accounts for the wall's area.
import ./cutting_list { Item }
import ./geometry { Rect }
import ./wall { Wall }

pub data Areas { stone: Int, mortar: Int, openings: Int }

// Each area is measured by itself, and none is what's left over from the others. So their sum is a
// real check on the cutting list, which stops the program before it prints a wrong one.
pub fn Areas.measure(wall: Wall, items: [Item], mortar: [Rect]) -> Areas {
  claim result.stone + result.mortar + result.openings == wall.face.area()

  areas = Areas {
    stone: items.sum(item => item.count * item.shape.area()),
    mortar: mortar.sum(strip => strip.area()),
    openings: wall.openings.sum(opening => opening.area()),
  }

  if areas.stone + areas.mortar + areas.openings != wall.face.area() {
    panic("stones, mortar and openings don't add up to the wall")
  }

  areas
}
