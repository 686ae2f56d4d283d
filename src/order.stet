// Works out how many stones of each size the yard has to send.
import ./cut { Cut, is_sawable }
import ./cutting_list { Item }
import ./geometry { Dimensions }
import ./sawing { SawnStone, sawing_plan, saws_all }

pub type Percent = Int where 0 <= it <= 100

pub data Terms {
  kerf: Int,   // The width that the saw takes.
  trim: Int?,  // How much wider short pieces are sawn, if that was asked for.
  spare: Percent,
} where kerf >= 0 and (trim else 0) >= 0

pub data Order { terms: Terms, lines: List<Line>, areas: OrderAreas, plan: List<SawnStone> }

// `items` is the cutting list, and `laid` is the area of its stone.
pub fn Order.new(
  take cuts: List<Cut>,
  items: [Item],
  laid: Int,
  sizes: [Dimensions],
  terms: Terms,
) -> Order {
  proved require every cut in cuts { is_sawable(cut, sizes) }
  claim result.terms == terms and saws_all(result.plan, old cuts, sizes, terms.kerf)
  claim orders_all(result.lines, items, result.plan) and result.areas.laid == laid
  claim every line in result.lines { has_spares(line, terms.spare) }

  plan = sawing_plan(cuts, sizes, terms.kerf)
  lines = order_lines(items, plan, terms.spare)
  areas = OrderAreas.measure(laid, plan, lines)
  Order { terms, lines, areas, plan }
}

pub data Line { size: Dimensions, whole: Int = 0, to_cut: Int = 0, spare: Int = 0 }

pub fn Line.total(self) -> Int { @whole + @to_cut + @spare }

spec fn whole_stones(items: [Item], size: Dimensions) -> Int {
  items.sum(item => {
    if item.shape.cut_from is none and item.shape.size == size { item.count } else { 0 }
  })
}

spec fn stones_to_cut(plan: [SawnStone], size: Dimensions) -> Int {
  plan.count(stone => stone.size == size)
}

// Each size of whole or planned stone has one line, which counts just those stones.
pub spec fn orders_all(lines: [Line], items: [Item], plan: [SawnStone]) -> Bool {
  lines.all_distinct(line => line.size)
    and (every item in items {
      if item.shape.cut_from is none {
        any line in lines { line.size == item.shape.size }
      }
    })
    and (every stone in plan {
      any line in lines { line.size == stone.size }
    })
    and every line in lines {
      line.whole == whole_stones(items, line.size) and line.to_cut == stones_to_cut(plan, line.size)
    }
}

// The spares come to the percentage or more, and one fewer wouldn't.
spec fn has_spares(line: Line, percent: Int) -> Bool {
  (line.spare - 1) * 100 < (line.whole + line.to_cut) * percent <= line.spare * 100
}

// The lines run from the tallest and widest down.
fn order_lines(items: [Item], plan: [SawnStone], spare: Percent) -> List<Line> {
  claim orders_all(result, items, plan)
  claim every line in result { has_spares(line, spare) }

  var by_size = Map<Dimensions, Line>()
  for at, item in items {
    invariant every done in items[..at] {
      if done.shape.cut_from is none { by_size.has(done.shape.size) }
    }

    invariant every size: Dimensions {
      (by_size.get(size)?.whole else 0) == whole_stones(items[..at], size)
    }

    invariant every size, line in by_size { line.size == size and line.to_cut == 0 }

    size = item.shape.size
    if item.shape.cut_from is none {
      by_size.get_or_insert(size, Line { size }).whole += item.count
    }
  }

  for at, stone in plan {
    invariant every item in items {
      if item.shape.cut_from is none { by_size.has(item.shape.size) }
    }

    invariant every done in plan[..at] { by_size.has(done.size) }
    invariant every size: Dimensions {
      (by_size.get(size)?.whole else 0) == whole_stones(items, size)
        and (by_size.get(size)?.to_cut else 0) == stones_to_cut(plan[..at], size)
    }

    invariant every size, line in by_size { line.size == size }

    by_size.get_or_insert(stone.size, Line { size: stone.size }).to_cut += 1
  }

  by_size
    .map((_, line) => Line { ..line, spare: ((line.whole + line.to_cut) * spare).ceil_div(100) })
    .sorted_by(line => (-line.size.height, -line.size.width))
}

// Each piece may take a whole stone, so these can be far more than a wall's area, or an Int.
pub data OrderAreas { laid: i128, waste: i128, spare: i128, ordered: i128 }

// What's laid is measured in the cutting list, the waste in the plan and the rest in the order. So
// their sum is a real check, which stops the program before it prints an order that's short.
fn OrderAreas.measure(laid: Int, plan: [SawnStone], lines: [Line]) -> OrderAreas {
  claim result.laid == laid and result.laid + result.waste + result.spare == result.ordered

  areas = OrderAreas {
    laid,
    waste: plan.sum(stone => i128(stone.size.area() - stone.cuts.sum(cut => cut.shape.area()))),
    spare: lines.sum(line => i128(line.spare) * line.size.area()),
    ordered: lines.sum(line => i128(line.total()) * line.size.area()),
  }

  if areas.laid + areas.waste + areas.spare != areas.ordered {
    panic("laid, waste and spare don't add up to the order")
  }

  areas
}
