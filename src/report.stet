// Writes what the command prints.
import unicode
import ./areas { Areas }
import ./corners { four_corners }
import ./cut { Cut, are_cuts_of, cuts_of }
import ./cutting_list { Item, Shape, cutting_list }
import ./geometry { Point, Rect }
import ./joints { long_joints }
import ./layout { Layout, is_within_its_stone, wall_to_pattern }
import ./length { area_text, point_text, size_text }
import ./order { Order, OrderAreas, Terms, orders_all }
import ./pattern { Pattern, has_size_of }
import ./sawing { SawnStone, saws_all }
import ./trim { Trim, is_trim_for }
import ./wall { Wall }

pub table OffsetSource | note: Str {
  best                 | "leaves the fewest slivers"
  given                | "as given"
}

pub data Report {
  units: Text,
  pattern: Pattern,
  wall: Wall,
  layout: Layout,
  source: OffsetSource,
  items: List<Item>,
  areas: Areas,
  long_joints: List<Rect>,
  four_corners: List<Point>,
  order: Order?,
}

pub fn Report.new(
  units: Str,
  pattern: Pattern,
  wall: Wall,
  take layout: Layout,
  source: OffsetSource,
  terms: Terms?,
) -> Report {
  proved require every piece in layout.pieces {
    has_size_of(pattern, piece.stone) and is_within_its_stone(piece)
  }

  claim result.order?.terms == terms
  claim if result.order is some(made) {
    any cuts: List<Cut> {
      are_cuts_of(cuts, result.layout.pieces, wall.limits.sliver)
        and saws_all(made.plan, cuts, pattern.sizes(), made.terms.kerf)
        and (every cut in cuts {
          is_trim_for(cut.trim, cut.shape.size, cut.stone, pattern.sizes(), made.terms.trim else 0)
        })
        // No piece comes off the saw too narrow for its place.
        and every cut in cuts { cut.trim.saw_width >= cut.shape.size.width }
    }
  }

  claim if result.order is some(made) {
    orders_all(made.lines, result.items, made.plan) and made.areas.laid == result.areas.stone
  }

  items = cutting_list(layout.pieces, wall.limits.sliver)
  areas = Areas.measure(pattern, wall, layout, items)
  long = long_joints(layout.mortar, wall.limits.longest_joint)
  meetings = four_corners(pattern, wall, layout.offset)
  var ordered: Order? = none
  if terms is some(given) {
    sizes = pattern.sizes()
    cuts = cuts_of(layout.pieces, wall.limits.sliver, sizes, given.trim else 0)
    ordered = Order(cuts, items, areas.stone, sizes, given)
  }

  Report {
    units,
    pattern,
    wall,
    layout,
    source,
    items,
    areas,
    long_joints: long,
    four_corners: meetings,
    order: ordered,
  }
}

pub fn Report.has_bad_joints(self) -> Bool {
  not (@long_joints.is_empty() and @four_corners.is_empty())
}

pub fn Report.text(self) -> Text {
  var sections: List<Text> = [
    @summary(),
    @cutting_table(),
    @area_table(),
    @long_joint_table(),
    @corner_table(),
  ]
  if @order is some(ordered) {
    sections.push(@order_table(ordered))
    sections.push(@order_area_table(ordered.areas))
    sections.push(@sawing_table(ordered.plan, has_trim: ordered.terms.trim is not none))
  }

  sections.join("\n")
}

fn Report.summary(self) -> Text {
  stones = counted(@pattern.stones.size, "stone")
  drawn = counted(@pattern.pieces.size, "piece")
  whole = @count(shape => shape.cut_from is none)
  cut = @count(shape => shape.cut_from is not none)
  slivers = counted(@count(shape => shape.is_sliver), "sliver")
  """
    Pattern  {size_text(@pattern.repeat.panel().size())} {@units}, {stones} drawn as {drawn}
    Wall     {size_text(@wall.face.size())} {@units}, {counted(@wall.openings.size, "opening")}
    Offset   {point_text(@layout.offset)} ({@source.note})
    Stones   {whole + cut}: {whole} whole and {cut} cut, with {slivers}

    """
}

fn Report.count(self, is_counted: fn(Shape) -> Bool) -> Int {
  @items.sum(item => if is_counted(item.shape) { item.count } else { 0 })
}

fn Report.cutting_table(self) -> Text {
  var rows: List<List<Text>> = [["Count", "Width", "Height", "Cut from", "Notes"]]
  for item in @items {
    shape = item.shape
    rows.push([
      "{item.count}",
      length.text(shape.size.width),
      length.text(shape.size.height),
      shape.cut_from.map(stone => size_text(stone)) else "whole",
      notes_on(shape),
    ])
  }

  "Cutting list ({@units})\n" + unicode.format_table(rows, [:right, :right, :right])
}

// The Notes column. The cutting list describes finished pieces, so it gives no trim.
fn notes_on(shape: Shape, trim: Trim? = none) -> Text {
  var notes = List<Text>()
  if shape.is_sliver { notes.push("SLIVER") }
  if trim?.is_short == true { notes.push("SHORT TRIM") }
  for notch in shape.notches {
    notes.push("notch {size_text(notch.size())} at {point_text(notch.origin())}")
  }

  // Notches are measured on the finished piece, so the sawyer has to know where that starts.
  if trim is some(sawn) and not shape.notches.is_empty() {
    extra = sawn.saw_width - shape.size.width
    if extra > 0 { notes.push("trim {length.text(extra)} at {sawn.end.name}") }
  }

  notes.join("; ")
}

fn Report.area_table(self) -> Text {
  rows: List<List<Text>> = [
    ["Stone", area_text(@areas.stone)],
    ["Mortar", area_text(@areas.mortar)],
    ["Openings", area_text(@areas.openings)],
    ["Wall", area_text(@wall.face.area())],
  ]

  "Area (square {@units})\n" + unicode.format_table(rows, [:left, :right])
}

fn Report.long_joint_table(self) -> Text {
  findings(
    "Vertical joints longer than {length.text(@wall.limits.longest_joint)} {@units}",
    ["Length", "Foot on the wall", "In the panel"],
    @long_joints.map(joint => [
      length.text(joint.height()),
      point_text(joint.origin()),
      @in_panel(joint.origin()),
    ]),
  )
}

fn Report.corner_table(self) -> Text {
  findings(
    "Places where four corners meet",
    ["On the wall", "In the panel"],
    @four_corners.map(place => [point_text(place), @in_panel(place)]),
  )
}

fn Report.order_table(self, ordered: Order) -> Text {
  var rows: List<List<Text>> = [["Width", "Height", "Whole", "To cut", "Spare", "Total"]]
  for line in ordered.lines {
    rows.push([
      length.text(line.size.width),
      length.text(line.size.height),
      "{line.whole}",
      "{line.to_cut}",
      "{line.spare}",
      "{line.total()}",
    ])
  }

  trim = ordered.terms.trim.map(extra => ", trim {length.text(extra)}") else ""
  "Order ({@units}, kerf {length.text(ordered.terms.kerf)}{trim}, spare {ordered.terms.spare}%)\n"
    + unicode.format_table(rows, [:right, :right, :right, :right, :right, :right])
}

fn Report.order_area_table(self, totals: OrderAreas) -> Text {
  rows: List<List<Text>> = [
    ["Laid", area_text(totals.laid)],
    ["Waste", area_text(totals.waste)],
    ["Spare", area_text(totals.spare)],
    ["Ordered", area_text(totals.ordered)],
  ]

  "Stone ordered (square {@units})\n" + unicode.format_table(rows, [:left, :right])
}

fn Report.sawing_table(self, plan: [SawnStone], has_trim: Bool) -> Text {
  if plan.is_empty() { return "Sawing plan: none\n" }

  heading: List<Text> = if has_trim {
    ["Stone", "Size", "Piece", "Saw to", "On the wall", "Notes"]
  } else {
    ["Stone", "Size", "Piece", "On the wall", "Notes"]
  }

  var rows: List<List<Text>> = [heading]
  for index, stone in plan {
    for cut in stone.cuts {
      number = "{index + 1}"
      size = size_text(stone.size)
      piece = size_text(cut.shape.size)
      place = point_text(cut.place)
      notes = notes_on(cut.shape, cut.trim)
      if has_trim {
        rows.push([number, size, piece, size_text(cut.saw_size()), place, notes])
      } else {
        rows.push([number, size, piece, place, notes])
      }
    }
  }

  "Sawing plan ({@units})\n" + unicode.format_table(rows, [:right])
}

// The place in the drawing that a point of the wall comes from, which is where to mend a fault.
fn Report.in_panel(self, point: Point) -> Text {
  in_pattern = point.moved(wall_to_pattern(@layout.offset))
  point_text(@pattern.repeat.in_panel(in_pattern))
}

fn findings(title: Str, take header: List<Text>, take rows: List<List<Text>>) -> Text {
  if rows.is_empty() { return "{title}: none\n" }
  count = rows.size
  rows.insert(0, header)
  "{title}: {count}\n" + unicode.format_table(rows, [])
}

fn counted(count: Int, noun: Str) -> Text {
  if count == 1 { "1 {noun}" } else { "{count} {noun}s" }
}
