// These tests run the real main on a simulated machine.
import server/scenarios { run_command, start_command }
import ./command { printed, refusal, run_on, with_files }
import ./inputs { split_bond, wall_of }

const stacked = split_bond.replace("shift right 150", "")

const shed = """
  units mm
  wall 900 440
  sliver 50
  longest-joint 200
  door 400 0 200 200
  """

test "prints the whole report" with scenarios {
  expected = """
    Pattern  300 x 150 mm, 1 stone drawn as 2 pieces
    Wall     900 x 440 mm, 1 opening
    Offset   0, 0 (as given)
    Stones   12: 3 whole and 9 cut, with 2 slivers

    Cutting list (mm)
    Count  Width  Height  Cut from   Notes
        3    290     140  whole
        1    290     140  290 x 140  SLIVER; notch 200 x 50 at 50, 0
        1    250     140  290 x 140
        1    200     140  290 x 140
        3    190     140  290 x 140
        2    100     140  290 x 140
        1     40     140  290 x 140  SLIVER

    Area (square mm)
    Stone     328800
    Mortar     27200
    Openings   40000
    Wall      396000

    Vertical joints longer than 200 mm: none

    Places where four corners meet: none

    """
  expect run_on(split_bond, shed, "--offset 0 0") == printed(expected)
}

test "without --offset, the wall is laid at the best one" with scenarios {
  best = run_on(split_bond, shed).stdout
  expect best.contains("Offset   190, 0 (leaves the fewest slivers)")
    and best.contains("with 0 slivers")
  expect best.replace("leaves the fewest slivers", "as given")
    == run_on(split_bond, shed, "--offset 190 0").stdout
}

test "bad joints are listed after the cutting list, and the exit code is 1" with scenarios {
  run = run_on(stacked, shed, "--offset 20 0")
  expect run.exit_code == 1 and run.stdout.contains("Cutting list")
  expect run.stdout.ends_with("""
    Vertical joints longer than 200 mm: 3
    Length  Foot on the wall  In the panel
    440     170, 0            190, 0
    240     470, 200          190, 50
    440     770, 0            190, 0

    Places where four corners meet: 5
    On the wall  In the panel
    170, 140     190, 140
    170, 290     190, 140
    470, 290     190, 140
    770, 140     190, 140
    770, 290     190, 140

    """)

  // Either kind of fault is enough.
  lenient = shed.replace("longest-joint 200", "longest-joint 440")
  expect run_on(stacked, lenient, "--offset 20 0").exit_code == 1
  strict = shed.replace("longest-joint 200", "longest-joint 159")
  expect run_on(split_bond, strict, "--offset 0 0").exit_code == 1
}

test "a stone that's drawn in all four corners is laid whole, from a negative offset"
    with scenarios {
  pattern = """
    units mm
    panel 300 150
    mortar 10
    piece 0 0 190 40
    piece 200 0 100 40
    piece 0 50 190 100
    piece 200 50 100 100
    """
  expected = """
    Pattern  300 x 150 mm, 1 stone drawn as 4 pieces
    Wall     590 x 590 mm, 0 openings
    Offset   -100, -100 (as given)
    Stones   8: 8 whole and 0 cut, with 0 slivers

    Cutting list (mm)
    Count  Width  Height  Cut from  Notes
        8    290     140  whole

    Area (square mm)
    Stone     324800
    Mortar     23300
    Openings       0
    Wall      348100

    Vertical joints longer than 450 mm: 1
    Length  Foot on the wall  In the panel
    590     290, 0            190, 50

    Places where four corners meet: 3
    On the wall  In the panel
    290, 140     190, 40
    290, 290     190, 40
    290, 440     190, 40

    """
  expect run_on(pattern, wall_of(590, 590), "--offset -100 -100") == printed(expected, exit_code: 1)
}

test "a stone that's longer than its panel is cut as one stone" with scenarios {
  pattern = """
    units cm
    panel 20 10
    shift up 5
    mortar 1
    piece 0 0 20 4
    piece 0 5 19 4
    """
  wall = """
    units cm
    wall 62 14
    sliver 4
    longest-joint 10
    door 25 0 8 9
    """
  expected = """
    Pattern  20 x 10 cm, 1 stone drawn as 2 pieces
    Wall     62 x 14 cm, 1 opening
    Offset   6, 0 (leaves the fewest slivers)
    Stones   8: 0 whole and 8 cut, with 0 slivers

    Cutting list (cm)
    Count  Width  Height  Cut from  Notes
        1     33       4  39 x 4
        2     28       4  39 x 4
        1     25       4  39 x 4
        1     20       4  39 x 4
        1     13       4  39 x 4
        1     11       4  39 x 4
        1      8       4  39 x 4

    Area (square cm)
    Stone     664
    Mortar    132
    Openings   72
    Wall      868

    Vertical joints longer than 10 cm: none

    Places where four corners meet: none

    """
  expect run_on(pattern, wall) == printed(expected)
}

test "fractions of a unit stay exact, even on the largest wall" with scenarios {
  pattern = "units in\npanel 500000 1000000\nmortar 0.001\npiece 0 0 499999.999 999999.999"
  wall = "units in\nwall 1000000 1000000\nsliver 1\nlongest-joint 1000000"
  expect run_on(pattern, wall, "--offset 0 0").stdout.contains("""
    Stone     999999997000.000002
    Mortar            2999.999998
    Openings                    0
    Wall            1000000000000
    """)
}

test "a door isn't lost when the comment above it ends in a carriage return" with scenarios {
  pasted = shed.replace("door", "# The way in\rdoor")
  expect run_on(split_bond, pasted) == run_on(split_bond, shed)
}

test "a bad command line or file is refused" with scenarios {
  with_files(split_bond, shed, () => {
    expect run_command("p x") == refusal("x: no such file or folder")
    expect run_command("w p")
      == refusal("w:2: 'wall' isn't one of: units, panel, shift, mortar, piece")
    expect run_command("p w --offset 1 up") == refusal(
      "each part of --offset has to be a number within 1,000,000 of 0, with at most 3 decimal places"
    )
    expect run_command("p").exit_code == 2
    expect run_command("--help").stdout.contains("usage")
  })
}

test "a bad kerf or percentage is refused by its option's name" with scenarios {
  kerf = each("-1", "-0.001", "0.0625", "1000000.001", "5mm", "")
  expect run_on(split_bond, shed, "--order={kerf}") == refusal(
    "--order has to be a number within 1,000,000 of 0, with at most 3 decimal places, "
      + "and can't be negative"
  )
  for spare in ["-1", "101", "2.5", "5%", "99999999999999999999"] {
    expect run_on(split_bond, shed, "--order 5 --spare {spare}")
      == refusal("--spare has to be a whole number from 0 to 100")
  }
}

test "--spare needs --order, and each needs a value" with scenarios {
  expect run_on(split_bond, shed, "--spare 5") == refusal("--spare needs --order")
  expect run_on(split_bond, shed, "--spare 0") == refusal("--spare needs --order")
  for (options, named) in [
    ("--order", "--order"),
    ("--order --spare 5", "--order"),
    ("--order 1 --spare", "--spare"),
  ] {
    run = run_on(split_bond, shed, options)
    expect run.exit_code == 2 and run.stdout == "" and run.stderr.contains(named)
  }
}

test "--trim needs --order, and a length that isn't negative" with scenarios {
  for options in ["--trim 10", "--trim 0", "--spare 5 --trim 10"] {
    expect run_on(split_bond, shed, options) == refusal("--trim needs --order")
  }

  for value in [" wide", " -1", " -0.001", " 0.0625", " 1000000.001", " 5mm", "="] {
    expect run_on(split_bond, shed, "--order 5 --trim{value}") == refusal(
      "--trim has to be a number within 1,000,000 of 0, with at most 3 decimal places, "
        + "and can't be negative"
    )
  }

  run = run_on(split_bond, shed, "--order 5 --trim")
  expect run.exit_code == 2 and run.stdout == "" and run.stderr.contains("--trim")
}

test "an option that's given twice takes its last value" with scenarios {
  expect run_on(split_bond, shed, "--order 1 --order 2") == run_on(split_bond, shed, "--order 2")
  expect run_on(split_bond, shed, "--order 1 --trim 9 --trim 2")
    == run_on(split_bond, shed, "--order 1 --trim 2")
}

test "the order changes nothing before it, whatever decimals the kerf has" with scenarios {
  (pattern, kerf) = (each(split_bond, stacked), each("0", "3.5", "0.001", "1000000"))
  (plain, ordered) = (run_on(pattern, shed), run_on(pattern, shed, "--order {kerf}"))
  expect ordered.exit_code == plain.exit_code
  expect ordered.stdout.starts_with("{plain.stdout}\nOrder (mm, kerf {kerf}, spare 0%)\n")
}

test "the trim changes nothing above the order, whatever decimals it has" with scenarios {
  (pattern, trim) = (each(split_bond, stacked), each("0", "3.5", "0.001", "1000000"))
  (plain, ordered) = (run_on(pattern, shed), run_on(pattern, shed, "--order 5 --trim {trim}"))
  expect ordered.exit_code == plain.exit_code
  expect ordered.stdout.starts_with("{plain.stdout}\nOrder (mm, kerf 5, trim {trim}, spare 0%)\n")
}

test "a trim that no stone has room for is cut short, and one that a wider stone has isn't"
    with scenarios {
  wall = "units mm\nwall 285 140\nsliver 50\nlongest-joint 200"
  narrow = "units mm\npanel 800 150\nmortar 10\npiece 0 0 290 140\n"
  low = narrow + "piece 300 0 490 65\npiece 300 75 490 65"
  wide = narrow + "piece 300 0 490 140"
  expect run_on(low, wall, "--offset 0 0 --order 5 --trim 10").stdout
    .ends_with("    1  290 x 140  285 x 140  290 x 140  0, 0         SHORT TRIM\n")
  expect run_on(wide, wall, "--offset 0 0 --order 5 --trim 10").stdout
    .ends_with("    1  490 x 140  285 x 140  295 x 140  0, 0\n")
}

test "an order of many times the largest wall is still exact" with scenarios {
  // The doors part the one stone in ten, and the kerf is too wide for any two parts to share.
  doors = List.filled_by(9, index => "door {(index + 1) * 100_000} 0 1 1000000\n").join("")
  pattern = "units m\npanel 1000000 1000000\nmortar 0.001\npiece 0 0 999999.999 999999.999"
  wall = "units m\nwall 1000000 1000000\nsliver 1\nlongest-joint 1000000\n{doors}"
  expect run_on(pattern, wall, "--offset 0 0 --order 1000000 --spare 100").stdout.contains("""
    Laid      999990998000.009001
    Waste    9000008981999.991009
    Spare     9999999980000.00001
    Ordered  19999999960000.00002
    """)
}

test "a wall that's all door needs no stone" with scenarios {
  gateway = shed.replace("door 400 0 200 200", "door 0 0 900 440")
  expect run_on(split_bond, gateway, "--order 5 --spare 10").stdout.ends_with("""
    Order (mm, kerf 5, spare 10%)
    Width  Height  Whole  To cut  Spare  Total

    Stone ordered (square mm)
    Laid     0
    Waste    0
    Spare    0
    Ordered  0

    Sawing plan: none

    """)
}

test "a wall that can't be built is refused" with scenarios {
  for (wall, message) in [
    (shed.replace("mm", "in"), "w:1: the pattern's units are mm"),
    (shed.replace("sliver 50", ""), "w: there's no 'sliver' line"),
    ("{shed}\nwindow 800 0 101 10", "w:6: this window isn't inside the wall"),
    ("{shed}\nwindow 599 199 9 9", "w:6: this window overlaps the opening on line 5"),
  ] {
    expect run_on(split_bond, wall) == refusal(message)
  }
}

test "a wall in millimetres under a pattern in metres is refused, and not laid" with scenarios {
  pattern = "units m\npanel 0.3 0.15\nmortar 0.01\npiece 0 0 0.29 0.14"
  wall = "units m\nwall 1200 450\nsliver 50\nlongest-joint 200"
  expect run_on(pattern, wall, each("", "--offset 0 0")) == refusal(
    "w: this wall could take 12,007,001 stones, and the limit is 10,000,000; "
      + "are both files measured in m?"
  )
}

test "of several faults, the one that's reported follows a fixed sequence" with scenarios {
  thin = split_bond.replace("mortar 10", "mortar 100")
  vast = wall_of(890_000, 890_000)
  expect run_on("", "", "--offset 1 up --order wide").stderr.contains("--order has to be")
  expect run_on("", "", "--offset 1 up") == refusal("p: there's no 'units' line")
  expect run_on(thin, "", "--offset 1 up") == refusal("w: there's no 'units' line")
  expect run_on(thin, vast, "--offset 1 up").stderr.contains("the limit is 10,000,000")
  expect run_on(thin, shed, "--offset 1 up").stderr.contains("--offset has to be")
  expect run_on(thin, shed).stderr.contains("too thin")
}

test "the smallest stones on the largest wall are counted without overflow" with scenarios {
  pattern = "units m\npanel 0.002 0.002\nmortar 0.001\npiece 0 0 0.001 0.001"
  wall = "units m\nwall 1000000 1000000\nsliver 1\nlongest-joint 1"
  expect run_on(pattern, wall).stderr.contains("could take 250,000,001,000,000,001 stones")
}

test "a damaged file gets a report or a refusal, and never a crash" (
  is_wall: Bool,
  position: u8,
  new_byte: u8?,
) with scenarios {
  var damaged = copy (if is_wall { shed } else { split_bond }).bytes
  index = Int(position) % damaged.size
  if new_byte is some(byte) { damaged[index] = byte } else { damaged.truncate(index) }
  run = if is_wall { run_on(split_bond, damaged) } else { run_on(damaged, shed) }
  if run.exit_code == 2 {
    expect run.stdout == "" and run.stderr.lines().size == 1
  } else {
    expect run.exit_code <= 1 and run.stdout.contains("Cutting list") and run.stderr == ""
  }
}

test "a reader that goes away ends the tool with 141" with scenarios {
  with_files(split_bond, shed, () => {
    process = start_command("p w")
    process.close_output()
    expect process.wait_for_exit(1m) == 141
  })
}

const readme: Str = embed "../README.md"
const readme_pattern: Str = embed "../examples/running.pattern"
const readme_wall: Str = embed "../examples/garden.wall"

test "the README's example runs as it's shown" with scenarios {
  shown = readme.replace("\n    ", "\n")
  expect shown.contains(readme_pattern) and shown.contains(readme_wall)

  plain = run_on(readme_pattern, readme_wall)
  expect plain.exit_code == 0 and shown.contains(plain.stdout)

  ordered = run_on(readme_pattern, readme_wall, "--order 5 --spare 5 --trim 10")
  expect ordered.exit_code == 0 and shown.contains(ordered.stdout.trim_prefix(plain.stdout))
}
