// Lays the wall, and works out its cutting list, areas, bad joints and order.
import ./areas { Areas }
import ./corners { four_corners }
import ./cut { Cut, are_cuts_of, cuts_of }
import ./cutting_list { Item, cutting_list }
import ./geometry { Point, Rect }
import ./layout { Layout, is_within_its_stone }
import ./long_joints { long_joints }
import ./offset { best_offset }
import ./order { Order, Terms, orders_all }
import ./pattern { Pattern, has_size_of }
import ./request { Request }
import ./sawing { saws_all }
import ./trim { is_trim_for }
import ./wall { Wall }

pub data Results {
  layout: Layout,
  items: List<Item>,
  areas: Areas,
  long_joints: List<Rect>,
  four_corners: List<Point>,
  order: Order?,
}

pub fn Results.new(request: Request) -> Results {
  (pattern, wall) = (request.pattern, request.wall)
  offset = request.offset else best_offset(pattern, wall)
  Results.of_layout(pattern, wall, Layout(pattern, wall, offset), request.terms)
}

fn Results.of_layout(pattern: Pattern, wall: Wall, take layout: Layout, terms: Terms?) -> Results {
  proved require every piece in layout.laid_pieces {
    has_size_of(pattern, piece.stone) and is_within_its_stone(piece)
  }

  claim result.order?.terms == terms
  claim if result.order is some(made) {
    any cuts: List<Cut> {
      are_cuts_of(cuts, result.layout.laid_pieces, wall.limits.sliver)
        and saws_all(made.plan, cuts, pattern.sizes(), made.terms.kerf)
        and (every cut in cuts {
          is_trim_for(cut.trim, cut.shape.size, cut.stone, pattern.sizes(), made.terms.trim else 0)
        })
        // No piece comes off the saw too narrow for its place.
        and every cut in cuts { cut.trim.saw_width >= cut.shape.size.width }
    }
  }

  claim if result.order is some(made) {
    orders_all(made.lines, result.items, made.plan) and made.areas.laid == result.areas.stone
  }

  items = cutting_list(layout.laid_pieces, wall.limits.sliver)
  areas = Areas.measure(pattern, wall, layout, items)
  long = long_joints(layout.mortar, wall.limits.longest_joint)
  meetings = four_corners(pattern, wall, layout.offset)
  var ordered: Order? = none
  if terms is some(given) {
    sizes = pattern.sizes()
    cuts = cuts_of(layout.laid_pieces, wall.limits.sliver, sizes, given.trim else 0)
    ordered = Order(cuts, items, areas.stone, sizes, given)
  }

  Results { layout, items, areas, long_joints: long, four_corners: meetings, order: ordered }
}

pub fn Results.has_bad_joints(self) -> Bool {
  not (@long_joints.is_empty() and @four_corners.is_empty())
}
