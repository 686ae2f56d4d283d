// The proofs start after the files are read, and stop before the report is written. These tests go
// from end to end: they write a generated job's files, run the command, and read what it prints.
import server/scenarios { CommandResult }
import ./command { run_on }
import ./corners { four_corners }
import ./geometry { Rect }
import ./grid { Described, Grid, uncut_squares }
import ./inputs { pattern_text, wall_text }
import ./layout { Layout }
import ./long_joints { long_joints }
import ./order { Percent }
import ./samples { Job }
import ./yard { AskedTrim, Kerf }

// Each of the job's squares is one unit, so the report has only whole numbers.
fn run_job(job: Job, options: Str = "") -> CommandResult {
  in_units = job.scaled(length.unit)
  run_on(
    pattern_text(in_units.drawing.sketch()),
    wall_text(in_units.wall),
    "--offset {job.offset.x} {job.offset.y} {options}",
  )
}

// The whole numbers in a line of the report.
fn numbers_in(line: Str) -> List<Int> {
  line.replace(",", "").replace(";", "").replace(":", "").words().filter_map(word => word.to_int())
}

fn notches_in(row: Str) -> List<Rect> {
  parts = row.split_text("notch").map(part => numbers_in(part))
  parts[1..].map(notch => Rect(notch[2], notch[3], notch[0], notch[1]))
}

// What the yard would cut, if it followed the rows of the printed list.
fn printed_pieces(rows: [Str]) -> Map<Described, Int> {
  var pieces = Map<Described, Int>()
  for row in rows {
    (numbers, is_whole) = (numbers_in(row.cut_text("notch").0), row.contains("whole"))
    expect numbers.size == if is_whole { 3 } else { 5 }
    piece = Described {
      squares: uncut_squares(numbers[1], numbers[2], notches_in(row)),
      cut_from: if is_whole { none } else { (numbers[3], numbers[4]) },
      is_sliver: row.contains("SLIVER"),
    }

    expect not pieces.has(piece)
    pieces[piece] = numbers[0]
  }

  pieces
}

test "the printed report is the model's wall" (seed: u32) with scenarios {
  job = samples.job(seed)
  (model, limits, offset) = (Grid(job), job.wall.limits, job.offset)
  run = run_job(job)
  sections = run.stdout.split_text("\n\n").map(section => section.lines())
  [summary, list, totals, long, meetings] = sections else panic("the report has five sections")

  patches = model.patches()
  cut = patches.count(patch => patch.is_cut())
  slivers = patches.count(patch => model.is_sliver(patch, limits.sliver))
  expect numbers_in(summary[0])[2] == job.drawing.stones.size
  expect numbers_in(summary[3]) == [patches.size, patches.size - cut, cut, slivers]
  expect printed_pieces(list[2..]) == model.piece_counts(limits.sliver)
  expect totals[1..].flat_map(row => numbers_in(row)) == [
    model.squares.count(square => square is :stone(_)),
    model.squares.count(square => square is :mortar),
    model.squares.count(square => square is :opening),
    model.squares.size,
  ]

  // long_joints.tests and corners.tests compare these two lists with the model.
  drawn = job.drawing.pattern()
  expected_joints = long_joints(Layout(drawn, job.wall, offset).mortar, limits.longest_joint)
  expected_meetings = four_corners(drawn, job.wall, offset)
  expect rows_of(long)
    == expected_joints.map(joint => both_places(job, joint.origin(), [joint.height()]))
  expect rows_of(meetings) == expected_meetings.map(at => both_places(job, at, []))
  expect run.exit_code
    == if expected_joints.is_empty() and expected_meetings.is_empty() { 0 } else { 1 }
}

test "the printed order is the model's" (seed: u32, kerf: Kerf, extra: AskedTrim, percent: Percent)
    with scenarios {
  (job, has_trim) = (samples.job(seed), each(false, true))
  (trim, trim_option) = if has_trim { (extra, " --trim {extra}") } else { (0, "") }
  model = Grid(job)
  plain = run_job(job)
  run = run_job(job, "--order {kerf} --spare {percent}{trim_option}")
  expect run.exit_code == plain.exit_code and run.stdout.starts_with("{plain.stdout}\n")
  sections = run.stdout.split_text("\n\n").map(section => section.lines())
  [_, _, _, _, _, lines, totals, plan] = sections else panic("the order adds three sections")

  expect rows_of(lines) == yard.order_rows(job, kerf, trim, percent)
  expect totals[1..].flat_map(row => numbers_in(row)) == yard.order_areas(job, kerf, trim, percent)

  var expected = List<Planned>()
  for index, sawn in yard.saw(job, kerf, trim) {
    for patch in sawn.patches {
      var notes = yard.notes_on(job, patch, trim)
      if model.is_sliver(patch, job.wall.limits.sliver) { notes.insert(0, "SLIVER") }
      var stone: List<Int> = [index + 1, sawn.width, sawn.height]
      if has_trim {
        stone.extend([yard.sawn_width(job, patch, trim), yard.outline_of(patch).height()])
      }

      expected.push((stone, patch.squares.sorted(), notes))
    }
  }

  expect plan[min(2, plan.size)..].map(row => planned_piece(row, has_trim)) == expected
}

// A stone's number and size with any size to saw, the squares of the wall that a piece of it fills,
// and its notes.
type Planned = (List<Int>, List<(Int, Int)>, List<Text>)

fn planned_piece(row: Str, has_trim: Bool) -> Planned {
  first = numbers_in(row)
  place = if has_trim { 7 } else { 5 }
  (left, bottom) = (first[place], first[place + 1])
  squares =
    uncut_squares(first[3], first[4], notches_in(row)).map(((x, y)) => (left + x, bottom + y))
  (first[..3] + first[5..place], squares, notes_in(row))
}

// The notes start at the first letter that isn't a size's x. One word stands for all the notches.
fn notes_in(row: Str) -> List<Text> {
  start = row.bytes.find_where(byte => byte.is_letter() and byte != 'x') else return []
  var notes: List<Text> = row[start..].split_text("; ")
    .map(note => if note.starts_with("notch") { "notch" } else { copy note })
  notes.dedup()
  notes
}

// The numbers below a section's title and heading.
fn rows_of(section: [Str]) -> List<List<Int>> {
  section[min(2, section.size)..].map(row => numbers_in(row))
}

fn both_places(job: Job, at: Point, take row: List<Int>) -> List<Int> {
  (x, y) = samples.square_in_panel(job.drawing.repeat, at.x + job.offset.x, at.y + job.offset.y)
  row.extend([at.x, at.y, x, y])
  row
}
