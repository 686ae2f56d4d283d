// Plans which stones the cut pieces are sawn from, so that offcuts are used.
import ./cutting_list { Shape, describes, shape_of }
import ./geometry { Dimensions, Point, Rect, is_outline }
import ./piece { Piece }
import ./rooms { Rooms }

pub type End = left | right

pub data Cut {
  shape: Shape,    // The finished piece.
  place: Point,    // Where its outline's bottom left corner goes on the wall.
  saw_width: Int,  // Its outline's width, and any extra that's trimmed off on site.
  trim_end: End,   // Where any extra is.
  is_short_of_trim: Bool,
}

// A stone to saw. Its pieces lie side by side in one row, and none is turned.
pub data SawnStone { size: Dimensions, cuts: List<Cut> }

// Whether a mason who cuts this shape, and sets it in this place, gets this piece of the wall.
spec fn makes(cut: Cut, piece: Piece, sliver: Int) -> Bool {
  describes(cut.shape, piece, sliver) and any outline: Rect {
    is_outline(outline, piece.parts)
      and cut.place == outline.origin()
      and (cut.trim_end is :left) == (outline.right == piece.stone.right)
  }
}

spec fn cut_pieces(pieces: [Piece]) -> [Piece] {
  pieces.filter(piece => piece.parts != [piece.stone])
}

// There's one cut for each piece that isn't a whole stone, and no other.
pub spec fn are_cuts_of(cuts: [Cut], pieces: [Piece], sliver: Int) -> Bool {
  cuts.size == cut_pieces(pieces).size
    and every index, cut in cuts { makes(cut, cut_pieces(pieces)[index], sliver) }
}

// One of the sizes is this wide or wider, and is tall enough for the piece.
spec fn has_stone_for(shape: Shape, width: Int, sizes: [Dimensions]) -> Bool {
  any size in sizes { width <= size.width and shape.size.height <= size.height }
}

// A piece that's narrower than its stone is sawn wider by the trim, and any other isn't. It only
// gets less if no size could give it more.
pub spec fn has_its_trim(shape: Shape, saw_width: Int, sizes: [Dimensions], trim: Int) -> Bool {
  extra = saw_width - shape.size.width
  if shape.cut_from is some(stone) and shape.size.width < stone.width {
    extra == trim or (extra < trim and not has_stone_for(shape, saw_width + 1, sizes))
  } else {
    extra == 0
  }
}

// Whether the piece is due the trim, and is sawn with less than all of it.
pub spec fn lacks_trim(cut: Cut, trim: Int) -> Bool {
  cut.shape.cut_from is some(stone)
    and cut.shape.size.width < stone.width
    and cut.saw_width - cut.shape.size.width < trim
}

pub fn cuts_of(pieces: [Piece], sliver: Int, sizes: [Dimensions], trim: Int) -> List<Cut> {
  require trim >= 0
  claim are_cuts_of(result, pieces, sliver)
  claim every cut in result {
    if comes_from(cut.shape, sizes) {
      is_sawable(cut, sizes)
        and has_its_trim(cut.shape, cut.saw_width, sizes, trim)
        and cut.is_short_of_trim == lacks_trim(cut, trim)
    }
  }

  var cuts = List<Cut>()
  for piece in pieces {
    if piece.is_whole() { continue }
    (shape, outline) = (shape_of(piece, sliver), piece.outline())
    saw_width = width_to_saw(shape, sizes, trim)
    trim_end: End = if outline.right == piece.stone.right { :left } else { :right }
    is_short_of_trim = saw_width < wanted_width(shape, trim)
    cuts.push(Cut { shape, place: outline.origin(), saw_width, trim_end, is_short_of_trim })
  }

  cuts
}

// Only a piece that's narrower than its stone is due the trim.
fn wanted_width(shape: Shape, trim: Int) -> Int {
  stone = shape.cut_from else panic("a cut piece is cut from a stone")
  shape.size.width + if shape.size.width < stone.width { trim } else { 0 }
}

// A piece gets the trim that it's due, or as much of it as any size has room for.
fn width_to_saw(shape: Shape, sizes: [Dimensions], trim: Int) -> Int {
  require trim >= 0
  claim if comes_from(shape, sizes) { has_its_trim(shape, result, sizes, trim) }
  claim if comes_from(shape, sizes) {
    shape.size.width <= result and has_stone_for(shape, result, sizes)
  }

  stone = shape.cut_from else panic("a cut piece is cut from a stone")
  wanted = wanted_width(shape, trim)
  var widest = stone.width
  for size in sizes {
    if widest >= wanted { break }
    if size.height >= shape.size.height { widest = max(widest, size.width) }
  }

  min(wanted, widest)
}

spec fn area_of(size: Dimensions) -> Int { size.width * size.height }

// The widths that the pieces are sawn to, with one kerf between each two neighbours.
spec fn row_width(cuts: [Cut], kerf: Int) -> Int {
  cuts.sum(cut => cut.saw_width) + kerf * (cuts.size - 1)
}

spec fn holds_row(size: Dimensions, cuts: [Cut], kerf: Int) -> Bool {
  (every cut in cuts { cut.shape.size.height <= size.height })
    and row_width(cuts, kerf) <= size.width
}

spec fn fits_its_stone(shape: Shape) -> Bool {
  shape.cut_from is some(size)
    and shape.size.width <= size.width
    and shape.size.height <= size.height
}

// The stone that the cutting list names is large enough for the piece, and is one of the sizes.
spec fn comes_from(shape: Shape, sizes: [Dimensions]) -> Bool {
  fits_its_stone(shape) and shape.cut_from is some(size) and sizes.has(size)
}

// The piece is sawn wide enough for its place, but not too wide for every size.
pub spec fn is_sawable(cut: Cut, sizes: [Dimensions]) -> Bool {
  comes_from(cut.shape, sizes)
    and cut.shape.size.width <= cut.saw_width
    and has_stone_for(cut.shape, cut.saw_width, sizes)
}

spec fn times_planned(plan: [SawnStone], cut: Cut) -> Int {
  plan.sum(stone => stone.cuts.count_of(cut))
}

// Each piece is in the plan exactly once, on a stone of one of the sizes that holds its pieces.
pub spec fn saws_all(plan: [SawnStone], cuts: [Cut], sizes: [Dimensions], kerf: Int) -> Bool {
  (every cut: Cut { times_planned(plan, cut) == cuts.count_of(cut) }) and every stone in plan {
    stone.cuts.size > 0 and sizes.has(stone.size) and holds_row(stone.size, stone.cuts, kerf)
  }
}

// No other size that holds the pieces has less area, or as much and is narrower.
spec fn is_smallest(chosen: Dimensions, sizes: [Dimensions], cuts: [Cut], kerf: Int) -> Bool {
  every size in sizes {
    if holds_row(size, cuts, kerf) {
      area_of(chosen) < area_of(size)
        or (area_of(chosen) == area_of(size) and chosen.width <= size.width)
    }
  }
}

spec fn is_tallest_first(cuts: [Cut]) -> Bool {
  every later in 0..cuts.size {
    every earlier in 0..later {
      cuts[earlier].shape.size.height >= cuts[later].shape.size.height
    }
  }
}

// Puts each piece on a stone of one of the sizes. The stones are in the order they were started.
pub fn sawing_plan(take cuts: List<Cut>, sizes: [Dimensions], kerf: Int) -> List<SawnStone> {
  proved require every cut in cuts { is_sawable(cut, sizes) }
  claim saws_all(result, old cuts, sizes, kerf)
  claim every stone in result { is_smallest(stone.size, sizes, stone.cuts, kerf) }

  // Sharing never costs stone. Each stone is no larger than its first piece would take by itself.
  claim every stone in result {
    is_outgrown(stone)
      or (stone.cuts[0].shape.cut_from is some(alone) and area_of(stone.size) <= area_of(alone))
  }

  cuts.sort_by(cut => (-cut.shape.size.height, -cut.saw_width, cut.place.y, cut.place.x))

  var stones = first_fit(cuts, kerf)
  spec started = stones

  smallest_first = sizes.sorted_by(size => (size.area(), size.width))
  for at in 0..stones.size {
    invariant every index in 0..at {
      stones[index].cuts == started[index].cuts
        and sizes.has(stones[index].size)
        and holds_row(stones[index].size, stones[index].cuts, kerf)
        and is_smallest(stones[index].size, sizes, stones[index].cuts, kerf)
    }

    stones[at].size = first_to_hold(smallest_first, stones[at].cuts, kerf)
  }

  stones
}

// The stone has just one piece, whose trim makes it wider than the size that it's cut from.
spec fn is_outgrown(stone: SawnStone) -> Bool {
  stone.cuts is [cut] and cut.shape.cut_from is some(named) and cut.saw_width > named.width
}

// A stone as it's started, in the size that its first piece is cut from.
spec fn is_started(stone: SawnStone, cuts: [Cut], kerf: Int) -> Bool {
  stone.cuts.size > 0
    and stone.cuts[0].shape.cut_from == stone.size
    and cuts.has(stone.cuts[0])
    and (holds_row(stone.size, stone.cuts, kerf) or is_outgrown(stone))
}

// The pieces come tallest first, so any stone that's been started is tall enough for the next.
fn first_fit(cuts: [Cut], kerf: Int) -> List<SawnStone> {
  proved require is_tallest_first(cuts) and every cut in cuts { fits_its_stone(cut.shape) }
  claim every cut: Cut { times_planned(result, cut) == cuts.count_of(cut) }
  claim every stone in result { is_started(stone, cuts, kerf) }

  // A stone's room is the width of the widest piece that it could still take.
  var stones = List<SawnStone>(), rooms = Rooms(cuts.size)
  for at, cut in cuts {
    invariant every stone in stones {
      every later in at..cuts.size { cuts[later].shape.size.height <= stone.size.height }
    }

    invariant every index, stone in stones {
      rooms.all()[index] == stone.size.width - row_width(stone.cuts, kerf) - kerf
    }

    width = cut.saw_width
    if rooms.first_with(width) is some(index) {
      stones[index].cuts.push(cut)
      rooms.set(index, rooms.get(index) - width - kerf)
    } else {
      size = cut.shape.cut_from else panic("a cut piece is cut from a stone")
      rooms.set(stones.size, size.width - width - kerf)
      stones.push(SawnStone { size, cuts: [cut] })
    }
  }

  stones
}

fn first_to_hold(sizes: [Dimensions], cuts: [Cut], kerf: Int) -> Dimensions {
  proved require any size in sizes { holds_row(size, cuts, kerf) }
  claim any index, size in sizes {
    size == result
      and holds_row(size, cuts, kerf)
      and every earlier in 0..index { not holds_row(sizes[earlier], cuts, kerf) }
  }

  width = cuts.sum(cut => cut.saw_width) + kerf * (cuts.size - 1)
  height = cuts.map(cut => cut.shape.size.height).max() else panic("a stone has a piece")
  first = sizes.find_where(size => size.width >= width and size.height >= height)
  prove first is not none  // So the panic below can't happen, however large the trim.
  sizes[first else panic("one of the sizes holds the stone's pieces")]
}
