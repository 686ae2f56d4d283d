// Runs the command on drawings whose joints may be too thin.
import random
import server/scenarios
import ./command { printed, refusal, run_on }
import ./geometry { Rect }
import ./inputs { first_piece_line, pattern_text, running_bond, split_bond, two_courses, wall_of }
import ./length
import ./samples { Sketch, squares_of }

// Gives the second piece another width. It has to be 100 to reach the panel's edge.
fn split_bond_with(width: Str) -> Text {
  split_bond.replace("piece 200 0 100", "piece 200 0 {width}")
}

test "a piece that stops a hair short of the panel's edge is refused" with scenarios {
  expect run_on(split_bond_with("99.999"), two_courses, each("", "--offset 0 0 --order 5"))
    == refusal(
      "p:5: the joint between the pieces on lines 5 and 6 is too thin: "
        + "0.001 is less than a fifth of 'mortar'; check the pieces, and 'mortar' on line 4"
    )
}

test "so is a stone that nearly touches its own repeat" with scenarios {
  expect run_on(running_bond.replace("290 140", each("290 149", "299 140")), two_courses)
    == refusal(
      "p:5: the joint between the piece on line 5 and its own repeat is too thin: "
        + "1 is less than a fifth of 'mortar'; check the piece, and 'mortar' on line 4"
    )
}

test "a joint of exactly a fifth of the mortar is accepted" with scenarios {
  wall = wall_of(598, 140)
  expected = """
    Pattern  300 x 150 mm, 2 stones drawn as 2 pieces
    Wall     598 x 140 mm, 0 openings
    Offset   0, 0 (as given)
    Stones   4: 4 whole and 0 cut, with 0 slivers

    Cutting list (mm)
    Count  Width  Height  Cut from  Notes
        2    190     140  whole
        2     98     140  whole

    Area (square mm)
    Stone     80640
    Mortar     3080
    Openings      0
    Wall      83720

    Vertical joints longer than 450 mm: none

    Places where four corners meet: none

    Order (mm, kerf 5, trim 10, spare 0%)
    Width  Height  Whole  To cut  Spare  Total
      190     140      2       0      0      2
       98     140      2       0      0      2

    Stone ordered (square mm)
    Laid     80640
    Waste        0
    Spare        0
    Ordered  80640

    Sawing plan: none

    """
  expect run_on(split_bond_with("98"), wall, "--offset 0 0 --order 5 --trim 10")
    == printed(expected)
}

test "the fifth isn't rounded either way" with scenarios {
  (width, mortar) = each(("98.001", "10"), ("98", "10.001"))
  pattern = split_bond_with(width).replace("mortar 10", "mortar {mortar}")
  expect run_on(pattern, two_courses).stderr.contains("too thin")
}

test "any other fault is reported before a thin joint" with scenarios {
  thin = split_bond_with("99.999")
  expect run_on(thin.replace("190 140", "90 140"), two_courses)
    == refusal("p:4: the gap at 100, 0 is wider and taller than this; is a piece missing?")
  for (wall, options) in [
    (two_courses.replace("mm", "in"), ""),
    (wall_of(890, 290, ["door 800 0 100 100"]), ""),
    (two_courses, "--offset 1 up"),
  ] {
    expect run_on(thin, wall, options) == run_on(running_bond, wall, options)
  }

  expect run_on(thin, wall_of(890, 290, ["door 100 0 200 200", "window 250 100 200 100"]))
    == refusal("w:6: this window overlaps the opening on line 5")
  expect run_on(thin, wall_of(890_000, 290_000)) == refusal(
    "w: this wall could take 11,484,225 stones, and the limit is 10,000,000; "
      + "are both files measured in mm?"
  )
}

// A good drawing, enlarged so that there's room for thin joints, after up to three slips. Each
// square is a thousandth of a unit.
fn sketch_with_uneven_joints(seed: u32) -> Sketch {
  var rng = random.new(seed)
  good = samples.job(seed).scaled(5).drawing
  var sketch = good.sketch()
  for _ in 0..rng.between(1, 3) {
    index = rng.below(sketch.pieces.size)
    Rect { left, bottom, right, top } = sketch.pieces[index]
    more = rng.between(-1, 4)
    match rng.below(7) {
      0 => sketch.pieces[index] = Rect { left: left - more, bottom, right, top }
      1 => sketch.pieces[index] = Rect { left, bottom: bottom - more, right, top }
      2 => sketch.pieces[index] = Rect { left, bottom, right: right + more, top }
      3 => sketch.pieces[index] = Rect { left, bottom, right, top: top + more }
      else => sketch.mortar = rng.between(good.mortar, 29)
    }
  }

  sketch
}

// Where a line goes from one piece through mortar to another.
data Crossing { width: Int, pieces: List<Int>, is_level: Bool, leaves_panel: Bool }

// Walks right and up from each square of stone, for as far as the widest joint.
fn crossings(sketch: Sketch) -> List<Crossing> {
  var found = Set<Crossing>()
  for from, piece in sketch.pieces {
    for (x, y) in squares_of(piece) {
      for (across, up) in [(1, 0), (0, 1)] {
        for width in 0..=sketch.mortar {
          (to_x, to_y) = (x + across * (width + 1), y + up * (width + 1))
          to = sketch.piece_at(to_x, to_y) else continue
          pieces = Set.of([from, to]).keys().sorted()
          leaves_panel = to_x >= sketch.repeat.width or to_y >= sketch.repeat.height
          if width > 0 {
            found.add(Crossing { width, pieces, is_level: up == 0, leaves_panel })
          }

          break
        }
      }
    }
  }

  found.keys()
}

fn is_thin(crossing: Crossing, sketch: Sketch) -> Bool {
  F64(crossing.width) < F64(sketch.mortar) / 5.0
}

fn joins(sketch: Sketch) -> Bool {
  _ = Pattern.join(sketch.repeat, sketch.mortar, sketch.pieces) catch _ { return false }
  true
}

test "a drawing is too thin just if a walk over it finds a thin joint, and the thinnest is named" (
  seed: u32,
) with scenarios {
  sketch = sketch_with_uneven_joints(seed)
  run = run_on(pattern_text(sketch), "units cm\nwall 0.001 0.001\nsliver 1\nlongest-joint 1")
  thin = crossings(sketch).filter(crossing => is_thin(crossing, sketch))
  if not joins(sketch) {
    expect run.exit_code == 2 and not run.stderr.contains("too thin")
  } else if thin.map(crossing => crossing.width).min() is some(least) {
    expect run.exit_code == 2 and run.stdout == ""
    (before, after) = run.stderr.cut_text(" is too thin: ")
    expect after?.starts_with("{length.text(least)} is less") == true
    named = before.words().filter_map(word => word.to_int()).map(line => line - first_piece_line)
    expect thin.any(crossing => crossing.width == least and crossing.pieces == named)
  } else {
    expect run.exit_code == 0 and run.stdout.contains("Cutting list")
  }
}

test "the slips lead to every kind of thin joint, and to some of exactly a fifth" {
  var kinds = Set<(Bool, Bool)>(), has_own_repeat = false, has_a_fifth = false
  for sketch in List
      .filled_by(200, seed => sketch_with_uneven_joints(u32(seed)))
      .filter(each => joins(each)) {
    thinnest = crossings(sketch).min_by(crossing => crossing.width) else continue
    if 5 * thinnest.width == sketch.mortar { has_a_fifth = true }
    if not is_thin(thinnest, sketch) { continue }
    kinds.add((thinnest.is_level, thinnest.leaves_panel))
    if thinnest.pieces.size == 1 { has_own_repeat = true }
  }

  expect kinds.size == 4 and has_own_repeat and has_a_fifth
}
