// Plans which stones the cut pieces are sawn from, so that offcuts are used.
import ./cutting_list { Shape, shape_of }
import ./geometry { Point, Rect }
import ./piece { Piece }
import ./rooms { Rooms }

// A cut piece, and where its outline's bottom left corner goes on the wall.
pub data Cut { shape: Shape, place: Point }

// A stone to saw. Its pieces lie side by side in one row, and none is turned.
pub data SawnStone { size: Rect, cuts: List<Cut> }

pub fn cuts_of(pieces: [Piece], sliver: Int) -> List<Cut> {
  var cuts = List<Cut>()
  for piece in pieces {
    if piece.is_whole() { continue }
    cuts.push(Cut { shape: shape_of(piece, sliver), place: piece.outline().origin() })
  }

  cuts
}

// Puts each piece on a stone of one of the sizes. The stones are in the order they were started.
pub fn sawing_plan(take cuts: List<Cut>, sizes: [Rect], kerf: Int) -> List<SawnStone> {
  cuts.sort_by(cut => (-cut.shape.outline.top, -cut.shape.outline.right, cut.place.y, cut.place.x))
  var stones = first_fit(cuts, kerf)

  smallest_first = sizes.sorted_by(size => (size.area(), size.width()))
  for edit stone in stones { stone.size = first_to_hold(smallest_first, stone.cuts, kerf) }
  stones
}

// The pieces come tallest first, so any stone that's been started is tall enough for the next.
fn first_fit(cuts: [Cut], kerf: Int) -> List<SawnStone> {
  // A stone's room is the width of the widest piece that it could still take.
  var stones = List<SawnStone>(), rooms = Rooms(cuts.size)
  for cut in cuts {
    width = cut.shape.outline.width()
    if rooms.first_with(width) is some(index) {
      stones[index].cuts.push(cut)
      rooms.set(index, rooms.get(index) - width - kerf)
    } else {
      size = cut.shape.cut_from else panic("a cut piece is cut from a stone")
      rooms.set(stones.size, size.width() - width - kerf)
      stones.push(SawnStone { size, cuts: [cut] })
    }
  }

  stones
}

fn first_to_hold(sizes: [Rect], cuts: [Cut], kerf: Int) -> Rect {
  width = cuts.sum(cut => cut.shape.outline.width() + kerf) - kerf
  height = cuts[0].shape.outline.height()
  sizes.first_where(size => size.width() >= width and size.height() >= height)
    else panic("the size that the stone was started as holds its pieces")
}
