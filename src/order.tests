import sim
import tasks
import ./cut { cuts_of }
import ./cutting_list { Shape, cutting_list }
import ./geometry { Point }
import ./layout { Layout }
import ./samples
import ./trim { Trim }
import ./yard { AskedTrim, Kerf }

test "the order and its areas are the model's" (
  seed: u32,
  kerf: Kerf,
  most: AskedTrim,
  percent: Percent,
) {
  (job, trim) = (samples.job(seed), each(0, most))
  (pattern, sliver) = (job.drawing.pattern(), job.wall.limits.sliver)
  pieces = Layout(pattern, job.wall, job.offset).laid_pieces
  plan = sawing_plan(cuts_of(pieces, sliver, pattern.sizes(), trim), pattern.sizes(), kerf)
  lines = order_lines(cutting_list(pieces, sliver), plan, percent)
  rows: List<List<Int>> = lines.map(line => [
    line.size.width,
    line.size.height,
    line.whole,
    line.to_cut,
    line.spare,
    line.total(),
  ])

  expect rows == yard.order_rows(job, kerf, trim, percent)

  [laid, waste, spare, ordered] =
    yard.order_areas(job, kerf, trim, percent) else panic("there are four")
  expect OrderAreas.measure(laid, plan, lines) == OrderAreas { laid, waste, spare, ordered }
}

// Measures an order for a whole stone of 9 by 9 and a piece of 4 by 9, after a slip in making it.
fn measure_after(slip: fn(edit List<SawnStone>, edit List<Line>)) -> OrderAreas {
  size = Dimensions(9, 9)
  shape = Shape { size: Dimensions(4, 9), notches: [], cut_from: size, is_sliver: false }
  cut = Cut {
    shape,
    stone: size,
    place: Point { x: 10, y: 0 },
    trim: Trim { saw_width: 4, end: :right, is_short: false },
  }

  var plan: List<SawnStone> = [SawnStone { size, cuts: [cut] }]
  var lines: List<Line> = [Line { size, whole: 1, to_cut: 1, spare: 1 }]
  slip(edit plan, edit lines)
  tasks.isolated(() => OrderAreas.measure(81 + 36, plan, lines))
}

test "a piece that isn't planned, or a stone that isn't ordered, stops the program" {
  expect measure_after((edit _, edit _) => {})
    == OrderAreas { laid: 117, waste: 45, spare: 81, ordered: 243 }

  sim.allow_panics(3)
  expect measure_after((edit plan, edit _) => plan[0].cuts.clear()) fails tasks.StopReport { .. }
  expect measure_after((edit _, edit lines) => { lines[0].whole = 0 }) fails tasks.StopReport { .. }
  expect measure_after((edit _, edit lines) => { lines[0].to_cut = 0 }) fails tasks.StopReport {
    ..,
  }
}
