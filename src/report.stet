// Writes what the command prints.
import unicode
import ./cutting_list { Shape }
import ./geometry { Point }
import ./layout { wall_to_pattern }
import ./length { area_text, point_text, size_text }
import ./order { Order, OrderAreas }
import ./request { Request }
import ./results { Results }
import ./sawing { SawnStone }
import ./trim { Trim }

pub data Report { request: read Request, results: read Results }

pub fn Report.text(self) -> Text {
  var sections: List<Text> = [
    @summary(),
    @cutting_table(),
    @area_table(),
    @long_joint_table(),
    @corner_table(),
  ]
  if @results.order is some(ordered) {
    sections.push(@order_table(ordered))
    sections.push(@order_area_table(ordered.areas))
    sections.push(@sawing_table(ordered.plan, has_trim: ordered.terms.trim is not none))
  }

  sections.join("\n")
}

fn Report.summary(self) -> Text {
  Request { units, pattern, wall, .. } = @request
  source = if @request.offset is none { "leaves the fewest slivers" } else { "as given" }
  stones = counted(pattern.stones.size, "stone")
  drawn = counted(pattern.drawn_pieces.size, "piece")
  whole = @count(shape => shape.cut_from is none)
  cut = @count(shape => shape.cut_from is not none)
  slivers = counted(@count(shape => shape.is_sliver), "sliver")
  """
    Pattern  {size_text(pattern.repeat.panel().size())} {units}, {stones} drawn as {drawn}
    Wall     {size_text(wall.face.size())} {units}, {counted(wall.openings.size, "opening")}
    Offset   {point_text(@results.layout.offset)} ({source})
    Stones   {whole + cut}: {whole} whole and {cut} cut, with {slivers}

    """
}

fn Report.count(self, is_counted: fn(Shape) -> Bool) -> Int {
  @results.items.sum(item => if is_counted(item.shape) { item.count } else { 0 })
}

fn Report.cutting_table(self) -> Text {
  var rows: List<List<Text>> = [["Count", "Width", "Height", "Cut from", "Notes"]]
  for item in @results.items {
    shape = item.shape
    rows.push([
      "{item.count}",
      length.text(shape.size.width),
      length.text(shape.size.height),
      shape.cut_from.map(stone => size_text(stone)) else "whole",
      notes_on(shape),
    ])
  }

  "Cutting list ({@request.units})\n" + unicode.format_table(rows, [:right, :right, :right])
}

// The Notes column. The cutting list describes finished pieces, so it gives no trim.
fn notes_on(shape: Shape, trim: Trim? = none) -> Text {
  var notes = List<Text>()
  if shape.is_sliver { notes.push("SLIVER") }
  if trim?.is_short == true { notes.push("SHORT TRIM") }
  for notch in shape.notches {
    notes.push("notch {size_text(notch.size())} at {point_text(notch.origin())}")
  }

  // Notches are measured on the finished piece, so the sawyer has to know where that starts.
  if trim is some(sawn) and not shape.notches.is_empty() {
    extra = sawn.saw_width - shape.size.width
    if extra > 0 { notes.push("trim {length.text(extra)} at {sawn.end.name}") }
  }

  notes.join("; ")
}

fn Report.area_table(self) -> Text {
  rows: List<List<Text>> = [
    ["Stone", area_text(@results.areas.stone)],
    ["Mortar", area_text(@results.areas.mortar)],
    ["Openings", area_text(@results.areas.openings)],
    ["Wall", area_text(@request.wall.face.area())],
  ]

  "Area (square {@request.units})\n" + unicode.format_table(rows, [:left, :right])
}

fn Report.long_joint_table(self) -> Text {
  longest = length.text(@request.wall.limits.longest_joint)
  findings(
    "Vertical joints longer than {longest} {@request.units}",
    ["Length", "Foot on the wall", "In the panel"],
    @results.long_joints.map(joint => [
      length.text(joint.height()),
      point_text(joint.origin()),
      @in_panel(joint.origin()),
    ]),
  )
}

fn Report.corner_table(self) -> Text {
  findings(
    "Places where four corners meet",
    ["On the wall", "In the panel"],
    @results.four_corners.map(place => [point_text(place), @in_panel(place)]),
  )
}

fn Report.order_table(self, ordered: Order) -> Text {
  var rows: List<List<Text>> = [["Width", "Height", "Whole", "To cut", "Spare", "Total"]]
  for line in ordered.lines {
    rows.push([
      length.text(line.size.width),
      length.text(line.size.height),
      "{line.whole}",
      "{line.to_cut}",
      "{line.spare}",
      "{line.total()}",
    ])
  }

  kerf = length.text(ordered.terms.kerf)
  trim = ordered.terms.trim.map(extra => ", trim {length.text(extra)}") else ""
  "Order ({@request.units}, kerf {kerf}{trim}, spare {ordered.terms.spare}%)\n"
    + unicode.format_table(rows, [:right, :right, :right, :right, :right, :right])
}

fn Report.order_area_table(self, totals: OrderAreas) -> Text {
  rows: List<List<Text>> = [
    ["Laid", area_text(totals.laid)],
    ["Waste", area_text(totals.waste)],
    ["Spare", area_text(totals.spare)],
    ["Ordered", area_text(totals.ordered)],
  ]

  "Stone ordered (square {@request.units})\n" + unicode.format_table(rows, [:left, :right])
}

fn Report.sawing_table(self, plan: [SawnStone], has_trim: Bool) -> Text {
  if plan.is_empty() { return "Sawing plan: none\n" }

  heading: List<Text> = if has_trim {
    ["Stone", "Size", "Piece", "Saw to", "On the wall", "Notes"]
  } else {
    ["Stone", "Size", "Piece", "On the wall", "Notes"]
  }

  var rows: List<List<Text>> = [heading]
  for index, stone in plan {
    for cut in stone.cuts {
      number = "{index + 1}"
      size = size_text(stone.size)
      piece = size_text(cut.shape.size)
      place = point_text(cut.place)
      notes = notes_on(cut.shape, cut.trim)
      if has_trim {
        rows.push([number, size, piece, size_text(cut.saw_size()), place, notes])
      } else {
        rows.push([number, size, piece, place, notes])
      }
    }
  }

  "Sawing plan ({@request.units})\n" + unicode.format_table(rows, [:right])
}

// The place in the drawing that a point of the wall comes from, which is where to mend a fault.
fn Report.in_panel(self, point: Point) -> Text {
  in_pattern = point.moved(wall_to_pattern(@results.layout.offset))
  point_text(@request.pattern.repeat.in_panel(in_pattern))
}

fn findings(title: Str, take header: List<Text>, take rows: List<List<Text>>) -> Text {
  if rows.is_empty() { return "{title}: none\n" }
  count = rows.size
  rows.insert(0, header)
  "{title}: {count}\n" + unicode.format_table(rows, [])
}

fn counted(count: Int, noun: Str) -> Text {
  if count == 1 { "1 {noun}" } else { "{count} {noun}s" }
}
