// Plans which stones the cut pieces are sawn from, so that offcuts are used.
import ./cut { Cut, is_sawable }
import ./geometry { Dimensions }
import ./rooms { Rooms }

// A stone to saw. Its pieces lie side by side in one row, and none is turned.
pub data SawnStone { size: Dimensions, cuts: List<Cut> }

spec fn area_of(size: Dimensions) -> Int { size.width * size.height }

// The widths that the pieces are sawn to, with one kerf between each two neighbours.
spec fn row_width(cuts: [Cut], kerf: Int) -> Int {
  cuts.sum(cut => cut.trim.saw_width) + kerf * (cuts.size - 1)
}

spec fn holds_row(size: Dimensions, cuts: [Cut], kerf: Int) -> Bool {
  (every cut in cuts { cut.shape.size.height <= size.height })
    and row_width(cuts, kerf) <= size.width
}

spec fn times_planned(plan: [SawnStone], cut: Cut) -> Int {
  plan.sum(stone => stone.cuts.count_of(cut))
}

// Each piece is in the plan exactly once, on a stone of one of the sizes that holds its pieces.
pub spec fn saws_all(plan: [SawnStone], cuts: [Cut], sizes: [Dimensions], kerf: Int) -> Bool {
  (every cut: Cut { times_planned(plan, cut) == cuts.count_of(cut) }) and every stone in plan {
    stone.cuts.size > 0 and sizes.has(stone.size) and holds_row(stone.size, stone.cuts, kerf)
  }
}

// No other size that holds the pieces has less area, or as much and is narrower.
spec fn is_smallest(chosen: Dimensions, sizes: [Dimensions], cuts: [Cut], kerf: Int) -> Bool {
  every size in sizes {
    if holds_row(size, cuts, kerf) {
      area_of(chosen) < area_of(size)
        or (area_of(chosen) == area_of(size) and chosen.width <= size.width)
    }
  }
}

spec fn is_tallest_first(cuts: [Cut]) -> Bool {
  every later in 0..cuts.size {
    every earlier in 0..later {
      cuts[earlier].shape.size.height >= cuts[later].shape.size.height
    }
  }
}

// Puts each piece on a stone of one of the sizes. The stones are in the order they were started.
pub fn sawing_plan(take cuts: List<Cut>, sizes: [Dimensions], kerf: Int) -> List<SawnStone> {
  proved require every cut in cuts { is_sawable(cut, sizes) }
  claim saws_all(result, old cuts, sizes, kerf)
  claim every stone in result { is_smallest(stone.size, sizes, stone.cuts, kerf) }

  // Sharing never costs stone. Each stone is no larger than its first piece would take by itself.
  claim every stone in result {
    is_outgrown(stone) or area_of(stone.size) <= area_of(stone.cuts[0].stone)
  }

  cuts.sort_by(cut => (-cut.shape.size.height, -cut.trim.saw_width, cut.place.y, cut.place.x))

  var stones = first_fit(cuts, kerf)
  spec started = stones

  smallest_first = sizes.sorted_by(size => (size.area(), size.width))
  for at in 0..stones.size {
    invariant every index in 0..at {
      stones[index].cuts == started[index].cuts
        and sizes.has(stones[index].size)
        and holds_row(stones[index].size, stones[index].cuts, kerf)
        and is_smallest(stones[index].size, sizes, stones[index].cuts, kerf)
    }

    stones[at].size = first_to_hold(smallest_first, stones[at].cuts, kerf)
  }

  stones
}

// The stone has just one piece, whose trim makes it wider than the size that it's cut from.
spec fn is_outgrown(stone: SawnStone) -> Bool {
  stone.cuts is [cut] and cut.trim.saw_width > cut.stone.width
}

// A stone as it's started, in the size that its first piece is cut from.
spec fn is_started(stone: SawnStone, cuts: [Cut], kerf: Int) -> Bool {
  stone.cuts.size > 0
    and stone.cuts[0].stone == stone.size
    and cuts.has(stone.cuts[0])
    and (holds_row(stone.size, stone.cuts, kerf) or is_outgrown(stone))
}

// The pieces come tallest first, so any stone that's been started is tall enough for the next.
fn first_fit(cuts: [Cut], kerf: Int) -> List<SawnStone> {
  proved require is_tallest_first(cuts)
  proved require every cut in cuts { cut.shape.size.height <= cut.stone.height }
  claim every cut: Cut { times_planned(result, cut) == cuts.count_of(cut) }
  claim every stone in result { is_started(stone, cuts, kerf) }

  // A stone's room is the width of the widest piece that it could still take.
  var stones = List<SawnStone>(), rooms = Rooms(cuts.size)
  for at, cut in cuts {
    invariant every stone in stones {
      every later in at..cuts.size { cuts[later].shape.size.height <= stone.size.height }
    }

    invariant every index, stone in stones {
      rooms.all()[index] == stone.size.width - row_width(stone.cuts, kerf) - kerf
    }

    width = cut.trim.saw_width
    if rooms.first_with(width) is some(index) {
      stones[index].cuts.push(cut)
      rooms.set(index, rooms.get(index) - width - kerf)
    } else {
      rooms.set(stones.size, cut.stone.width - width - kerf)
      stones.push(SawnStone { size: cut.stone, cuts: [cut] })
    }
  }

  stones
}

fn first_to_hold(sizes: [Dimensions], cuts: [Cut], kerf: Int) -> Dimensions {
  proved require any size in sizes { holds_row(size, cuts, kerf) }
  claim any index, size in sizes {
    size == result
      and holds_row(size, cuts, kerf)
      and every earlier in 0..index { not holds_row(sizes[earlier], cuts, kerf) }
  }

  width = cuts.sum(cut => cut.trim.saw_width) + kerf * (cuts.size - 1)
  height = cuts.map(cut => cut.shape.size.height).max() else panic("a stone has a piece")
  first = sizes.find_where(size => size.width >= width and size.height >= height)
  prove first is not none  // So the panic below can't happen, however large the trim.
  sizes[first else panic("one of the sizes holds the stone's pieces")]
}
