// Worked examples of the order, which the owner gave.
import server/scenarios
import ./command { printed, run_on }
import ./inputs {
  five_stone_pattern, five_stone_wall, inch_pattern, inch_wall, running_bond, two_courses,
}

test "two pieces share a stone if the kerf just fits" with scenarios {
  expected = """
    Pattern  300 x 150 mm, 1 stone drawn as 1 piece
    Wall     890 x 290 mm, 0 openings
    Offset   0, 0 (as given)
    Stones   7: 5 whole and 2 cut, with 0 slivers

    Cutting list (mm)
    Count  Width  Height  Cut from   Notes
        5    290     140  whole
        2    140     140  290 x 140

    Area (square mm)
    Stone     242200
    Mortar     15900
    Openings       0
    Wall      258100

    Vertical joints longer than 450 mm: none

    Places where four corners meet: none

    Order (mm, kerf 10, spare 0%)
    Width  Height  Whole  To cut  Spare  Total
      290     140      5       1      0      6

    Stone ordered (square mm)
    Laid     242200
    Waste      1400
    Spare         0
    Ordered  243600

    Sawing plan (mm)
    Stone  Size       Piece      On the wall  Notes
        1  290 x 140  140 x 140  0, 150
        1  290 x 140  140 x 140  750, 150

    """
  expect run_on(running_bond, two_courses, "--offset 0 0 --order 10") == printed(expected)
}

test "two pieces take a stone each if the kerf is a thousandth too wide" with scenarios {
  expected = """
    Pattern  300 x 150 mm, 1 stone drawn as 1 piece
    Wall     890 x 290 mm, 0 openings
    Offset   0, 0 (leaves the fewest slivers)
    Stones   7: 5 whole and 2 cut, with 0 slivers

    Cutting list (mm)
    Count  Width  Height  Cut from   Notes
        5    290     140  whole
        2    140     140  290 x 140

    Area (square mm)
    Stone     242200
    Mortar     15900
    Openings       0
    Wall      258100

    Vertical joints longer than 450 mm: none

    Places where four corners meet: none

    Order (mm, kerf 10.001, spare 15%)
    Width  Height  Whole  To cut  Spare  Total
      290     140      5       2      2      9

    Stone ordered (square mm)
    Laid     242200
    Waste     42000
    Spare     81200
    Ordered  365400

    Sawing plan (mm)
    Stone  Size       Piece      On the wall  Notes
        1  290 x 140  140 x 140  0, 150
        2  290 x 140  140 x 140  750, 150

    """
  expect run_on(running_bond, two_courses, "--order 10.001 --spare 15") == printed(expected)
}

test "pieces move to stones of other sizes, and stones are changed to smaller ones" with scenarios {
  expected = """
    Pattern  800 x 300 mm, 5 stones drawn as 5 pieces
    Wall     1050 x 470 mm, 1 opening
    Offset   0, 0 (as given)
    Stones   12: 3 whole and 9 cut, with 0 slivers

    Cutting list (mm)
    Count  Width  Height  Cut from   Notes
        1    290      90  whole
        2     90      90  whole
        1    490     190  490 x 190  notch 90 x 70 at 400, 120
        1    290     190  290 x 190  notch 200 x 70 at 0, 120
        1    250     190  490 x 190
        1    490     170  490 x 190  notch 220 x 80 at 270, 0
        1    290     170  290 x 190  notch 70 x 80 at 0, 0
        1    120     170  490 x 190
        1    120     170  290 x 190
        1    150      90  290 x 90
        1     90      90  390 x 90

    Area (square mm)
    Stone     389500
    Mortar     26000
    Openings   78000
    Wall      493500

    Vertical joints longer than 450 mm: none

    Places where four corners meet: 1
    On the wall  In the panel
    790, 190     790, 190

    Order (mm, kerf 5, spare 10%)
    Width  Height  Whole  To cut  Spare  Total
      490     190      0       3      1      4
      290     190      0       3      1      4
      290      90      1       0      1      2
       90      90      2       0      1      3

    Stone ordered (square mm)
    Laid     389500
    Waste     97400
    Spare    182400
    Ordered  669300

    Sawing plan (mm)
    Stone  Size       Piece      On the wall  Notes
        1  490 x 190  490 x 190  0, 0         notch 90 x 70 at 400, 120
        2  290 x 190  290 x 190  500, 0       notch 200 x 70 at 0, 120
        3  490 x 190  250 x 190  800, 0
        3  490 x 190  120 x 170  0, 300
        3  490 x 190  90 x 90    700, 200
        4  490 x 190  490 x 170  130, 300     notch 220 x 80 at 270, 0
        5  290 x 190  290 x 170  630, 300     notch 70 x 80 at 0, 0
        6  290 x 190  120 x 170  930, 300
        6  290 x 190  150 x 90   900, 200

    """
  expect run_on(five_stone_pattern, five_stone_wall, "--offset 0 0 --order 5 --spare 10")
    == printed(expected, exit_code: 1)
}

test "slivers and the parts of a parted stone are sawn too" with scenarios {
  expected = """
    Pattern  12.5 x 6.5 in, 1 stone drawn as 1 piece
    Wall     24.5 x 12.5 in, 1 opening
    Offset   0, 0 (as given)
    Stones   6: 2 whole and 4 cut, with 2 slivers

    Cutting list (in)
    Count  Width  Height  Cut from  Notes
        2     12       6  whole
        1    6.5       6  12 x 6
        1   5.75       6  12 x 6
        1   5.75       6  12 x 6    SLIVER; notch 4 x 1.5 at 1.5, 0
        1    1.5       6  12 x 6    SLIVER

    Area (square in)
    Stone        255
    Mortar     19.25
    Openings      32
    Wall      306.25

    Vertical joints longer than 18 in: none

    Places where four corners meet: none

    Order (in, kerf 0.125, spare 0%)
    Width  Height  Whole  To cut  Spare  Total
       12       6      2       2      0      4

    Stone ordered (square in)
    Laid     255
    Waste     33
    Spare      0
    Ordered  288

    Sawing plan (in)
    Stone  Size    Piece     On the wall  Notes
        1  12 x 6  6.5 x 6   5.5, 0
        1  12 x 6  1.5 x 6   0, 0         SLIVER
        2  12 x 6  5.75 x 6  0, 6.5       SLIVER; notch 4 x 1.5 at 1.5, 0
        2  12 x 6  5.75 x 6  18.75, 6.5

    """
  expect run_on(inch_pattern, inch_wall, "--offset 0 0 --order 0.125 --spare 0")
    == printed(expected)
}

test "a wall of whole stones has no sawing plan" with scenarios {
  pattern = """
    units mm
    panel 300 150
    mortar 10
    piece 0 0 290 140
    """
  wall = """
    units mm
    wall 590 290
    sliver 50
    longest-joint 200
    """
  expected = """
    Pattern  300 x 150 mm, 1 stone drawn as 1 piece
    Wall     590 x 290 mm, 0 openings
    Offset   0, 0 (as given)
    Stones   4: 4 whole and 0 cut, with 0 slivers

    Cutting list (mm)
    Count  Width  Height  Cut from  Notes
        4    290     140  whole

    Area (square mm)
    Stone     162400
    Mortar      8700
    Openings       0
    Wall      171100

    Vertical joints longer than 200 mm: 1
    Length  Foot on the wall  In the panel
    290     290, 0            290, 0

    Places where four corners meet: 1
    On the wall  In the panel
    290, 140     290, 140

    Order (mm, kerf 0, spare 100%)
    Width  Height  Whole  To cut  Spare  Total
      290     140      4       0      4      8

    Stone ordered (square mm)
    Laid     162400
    Waste         0
    Spare    162400
    Ordered  324800

    Sawing plan: none

    """
  expect run_on(pattern, wall, "--offset 0 0 --order 0 --spare 100")
    == printed(expected, exit_code: 1)
}

const ashlar: Str = embed "../examples/ashlar.pattern"
const porch: Str = embed "../examples/porch.wall"
const porch_order: Str = embed "../examples/porch.order"

test "the README's porch" with scenarios {
  expect run_on(ashlar, porch, "--order 5 --spare 5") == printed(porch_order)
}
