// Works out how many stones of each size the yard has to send.
import ./cutting_list { Item }
import ./geometry { Rect }
import ./sawing { Cut, SawnStone, is_sawable, sawing_plan, saws_all }

pub type Percent = Int where 0 <= it <= 100

pub data Terms {
  kerf: Int,  // The width that the saw takes.
  spare: Percent,
} where kerf >= 0

pub data Order { terms: Terms, lines: List<Line>, areas: OrderAreas, plan: List<SawnStone> }

// `items` is the cutting list, and `laid` is the area of its stone.
pub fn Order.new(
  take cuts: List<Cut>,
  items: [Item],
  laid: Int,
  sizes: [Rect],
  terms: Terms,
) -> Order {
  proved require every cut in cuts { is_sawable(cut, sizes) }
  claim result.terms == terms and saws_all(result.plan, old cuts, sizes, terms.kerf)

  plan = sawing_plan(cuts, sizes, terms.kerf)
  lines = order_lines(items, plan, terms.spare)
  areas = OrderAreas.measure(laid, plan, lines)
  Order { terms, lines, areas, plan }
}

pub data Line { size: Rect, whole: Int = 0, to_cut: Int = 0, spare: Int = 0 }

pub fn Line.total(self) -> Int { @whole + @to_cut + @spare }

// The lines run from the tallest and widest down.
fn order_lines(items: [Item], plan: [SawnStone], spare: Percent) -> List<Line> {
  var by_size = Map<Rect, Line>()
  for item in items {
    size = item.shape.outline
    if item.shape.cut_from is none {
      by_size.get_or_insert(size, Line { size }).whole += item.count
    }
  }

  for stone in plan {
    by_size.get_or_insert(stone.size, Line { size: stone.size }).to_cut += 1
  }

  by_size
    .map((_, line) => Line { ..line, spare: ((line.whole + line.to_cut) * spare).ceil_div(100) })
    .sorted_by(line => (-line.size.top, -line.size.right))
}

// Each piece may take a whole stone, so these can be far more than a wall's area, or an Int.
pub data OrderAreas { laid: i128, waste: i128, spare: i128, ordered: i128 }

// What's laid is measured in the cutting list, the waste in the plan and the rest in the order. So
// their sum is a real check, which stops the program before it prints an order that's short.
fn OrderAreas.measure(laid: Int, plan: [SawnStone], lines: [Line]) -> OrderAreas {
  areas = OrderAreas {
    laid,
    waste: plan.sum(stone => i128(stone.size.area() - stone.cuts.sum(cut => cut.shape.area()))),
    spare: lines.sum(line => i128(line.spare) * line.size.area()),
    ordered: lines.sum(line => i128(line.total()) * line.size.area()),
  }

  if areas.laid + areas.waste + areas.spare != areas.ordered {
    panic("laid, waste and spare don't add up to the order")
  }

  areas
}
