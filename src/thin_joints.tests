// Runs the command on drawings whose joints may be too thin.
import server/scenarios { CommandResult, run_command }
import ./main
import ./order_examples { bond, expect_report, two_courses }

fn run_on(pattern: Str, wall: Str, options: Str = "") -> CommandResult {
  var run = CommandResult {}
  scenarios.run(main.main, autostart: false, files: [("p", pattern), ("w", wall)], () => {
    run = run_command("p w {options}")
  })

  run
}

fn refusal(message: Str) -> CommandResult {
  CommandResult { exit_code: 2, stderr: "stonelist: {message}\n" }
}

// Running bond, with its one stone drawn as two pieces. They join if the second is 100 wide.
fn parted_bond(width: Str) -> Text {
  bond.replace("piece 0 0 290 140", "piece 0 0 190 140\npiece 200 0 {width} 140")
}

test "a piece that stops a hair short of the panel's edge is refused" with scenarios {
  expect run_on(parted_bond("99.999"), two_courses, each("", "--offset 0 0 --order 5")) == refusal(
    "p:5: the joint between the pieces on lines 5 and 6 is too thin: "
      + "0.001 is less than a fifth of 'mortar'; check the pieces, and 'mortar' on line 4"
  )
}

test "so is a stone that nearly touches its own repeat" with scenarios {
  expect run_on(bond.replace("290 140", each("290 149", "299 140")), two_courses) == refusal(
    "p:5: the joint between the piece on line 5 and its own repeat is too thin: "
      + "1 is less than a fifth of 'mortar'; check the piece, and 'mortar' on line 4"
  )
}

test "a joint of exactly a fifth of the mortar is accepted" with scenarios {
  wall = two_courses.replace("890 290", "598 140")
  expected = """
    Pattern  300 x 150 mm, 2 stones drawn as 2 pieces
    Wall     598 x 140 mm, 0 openings
    Offset   0, 0 (as given)
    Stones   4: 4 whole and 0 cut, with 0 slivers

    Cutting list (mm)
    Count  Width  Height  Cut from  Notes
        2    190     140  whole
        2     98     140  whole

    Area (square mm)
    Stone     80640
    Mortar     3080
    Openings      0
    Wall      83720

    Vertical joints longer than 450 mm: none

    Places where four corners meet: none

    Order (mm, kerf 5, trim 10, spare 0%)
    Width  Height  Whole  To cut  Spare  Total
      190     140      2       0      0      2
       98     140      2       0      0      2

    Stone ordered (square mm)
    Laid     80640
    Waste        0
    Spare        0
    Ordered  80640

    Sawing plan: none

    """
  expect_report(parted_bond("98"), wall, "--offset 0 0 --order 5 --trim 10", 0, expected)
}

test "the fifth isn't rounded either way" with scenarios {
  (width, mortar) = each(("98.001", "10"), ("98", "10.001"))
  pattern = parted_bond(width).replace("mortar 10", "mortar {mortar}")
  expect run_on(pattern, two_courses).stderr.contains("too thin")
}

test "any other fault is reported before a thin joint" with scenarios {
  thin = parted_bond("99.999")
  expect run_on(thin.replace("190 140", "90 140"), two_courses)
    == refusal("p:4: the gap at 100, 0 is wider and taller than this; is a piece missing?")
  for (wall, options) in [
    (two_courses.replace("mm", "in"), ""),
    ("{two_courses}\ndoor 800 0 100 100", ""),
    (two_courses, "--offset 1 up"),
  ] {
    expect run_on(thin, wall, options) == run_on(bond, wall, options)
  }

  expect run_on(thin, two_courses.replace("890 290", "890000 290000")).stderr
    .contains("the limit is 10,000,000")
}
