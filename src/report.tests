// The proofs start after the files are read, and stop before the report is written. This test goes
// from end to end: it writes a generated job's files, runs the command, and reads what it prints.
import server/scenarios { run_command, write_file }
import ./grid { Grid }
import ./main
import ./samples { Job }

fn numbers(rect: Rect) -> Text { "{rect.left} {rect.bottom} {rect.width()} {rect.height()}" }

fn pattern_text(job: Job) -> Text {
  repeat = job.drawing.repeat
  shift = match repeat.shift {
    :right(amount) => "right {amount}"
    :up(amount) => "up {amount}"
  }

  "units cm\npanel {repeat.width} {repeat.height}\nshift {shift}\nmortar {job.drawing.mortar}\n"
    + job.drawing.pieces.map(piece => "piece {numbers(piece)}\n").join("")
}

fn wall_text(built: Wall) -> Text {
  "units cm\nwall {built.face.right} {built.face.top}\n"
    + "sliver {built.limits.sliver}\nlongest-joint {built.limits.longest_joint}\n"
    + built.openings.map(opening => "window {numbers(opening)}\n").join("")
}

// The whole numbers in a line of the report.
fn numbers_in(line: Str) -> List<Int> {
  line.replace(",", "").replace(";", "").replace(":", "").words().filter_map(word => word.to_int())
}

// A piece's squares from its own bottom left, the size of its stone if it's cut, and whether it's a
// sliver.
type Described = (List<(Int, Int)>, List<Int>, Bool)

// What the yard would cut, if it followed the rows of the printed list.
fn printed_pieces(rows: [Str]) -> Map<Described, Int> {
  var pieces = Map<Described, Int>()
  for row in rows {
    parts = row.split_text("notch").map(part => numbers_in(part))
    (count, width, height) = (parts[0][0], parts[0][1], parts[0][2])
    notches = parts[1..].map(notch => Rect(notch[2], notch[3], notch[0], notch[1]))
    var squares = List<(Int, Int)>()
    for x in 0..width {
      for y in 0..height {
        if not notches.any(notch => notch.overlaps(Rect(x, y, 1, 1))) { squares.push((x, y)) }
      }
    }

    piece: Described = (squares, parts[0][3..], row.contains("SLIVER"))
    expect not pieces.has(piece) and row.contains("whole") == piece.1.is_empty()
    pieces[piece] = count
  }

  pieces
}

fn model_pieces(model: Grid, sliver: Int) -> Map<Described, Int> {
  var pieces = Map<Described, Int>()
  for patch in model.patches() {
    left = patch.squares.map(square => square.0).sorted()[0]
    bottom = patch.squares.map(square => square.1).sorted()[0]
    stone: List<Int> = if patch.is_cut() { [patch.stone.width(), patch.stone.height()] } else { [] }
    squares = patch.squares.map(((x, y)) => (x - left, y - bottom)).sorted()
    pieces.increment((squares, stone, model.is_sliver(patch, sliver)))
  }

  pieces
}

test "the printed report is the model's wall" (seed: u32) with scenarios {
  job = samples.job(seed)
  (model, limits, offset) = (Grid(job), job.wall.limits, job.offset)
  scenarios.run(main.main, autostart: false, () => {
    write_file("p", pattern_text(job))
    write_file("w", wall_text(job.wall))
    run = run_command("p w --offset {offset.x} {offset.y}")
    sections = run.stdout.split_text("\n\n").map(section => section.lines())
    [summary, list, totals, long, meetings] = sections else panic("the report has five sections")

    patches = model.patches()
    cut = patches.count(patch => patch.is_cut())
    slivers = patches.count(patch => model.is_sliver(patch, limits.sliver))
    expect numbers_in(summary[0])[2] == job.drawing.stones.size
    expect numbers_in(summary[3]) == [patches.size, patches.size - cut, cut, slivers]
    expect printed_pieces(list[2..]) == model_pieces(model, limits.sliver)
    expect totals[1..].flat_map(row => numbers_in(row)) == [
      model.squares.count(square => square is :stone(_)),
      model.squares.count(square => square is :mortar),
      model.squares.count(square => square is :opening),
      model.squares.size,
    ]

    // joints.tests and corners.tests compare these two lists with the model.
    drawn = job.drawing.pattern()
    expected_joints = long_joints(Layout(drawn, job.wall, offset).mortar, limits.longest_joint)
    expected_meetings = four_corners(drawn, job.wall, offset)
    expect rows_of(long)
      == expected_joints.map(joint => both_places(job, joint.origin(), [joint.height()]))
    expect rows_of(meetings) == expected_meetings.map(at => both_places(job, at, []))
    expect run.exit_code
      == if expected_joints.is_empty() and expected_meetings.is_empty() { 0 } else { 1 }
  })
}

// The numbers below a section's title and heading.
fn rows_of(section: [Str]) -> List<List<Int>> {
  section[min(2, section.size)..].map(row => numbers_in(row))
}

fn both_places(job: Job, at: Point, take row: List<Int>) -> List<Int> {
  (x, y) = samples.square_in_panel(job.drawing.repeat, at.x + job.offset.x, at.y + job.offset.y)
  row.extend([at.x, at.y, x, y])
  row
}
