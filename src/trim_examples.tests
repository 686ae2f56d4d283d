// Worked examples of the trim, which the owner gave.
import server/scenarios
import ./command { printed, run_on }
import ./inputs {
  five_stone_pattern, five_stone_wall, inch_pattern, inch_wall, running_bond, two_courses, wall_of,
}

test "two pieces that shared a stone take one each with their trim" with scenarios {
  expected = """
    Pattern  300 x 150 mm, 1 stone drawn as 1 piece
    Wall     890 x 290 mm, 0 openings
    Offset   0, 0 (as given)
    Stones   7: 5 whole and 2 cut, with 0 slivers

    Cutting list (mm)
    Count  Width  Height  Cut from   Notes
        5    290     140  whole
        2    140     140  290 x 140

    Area (square mm)
    Stone     242200
    Mortar     15900
    Openings       0
    Wall      258100

    Vertical joints longer than 450 mm: none

    Places where four corners meet: none

    Order (mm, kerf 10, trim 15, spare 0%)
    Width  Height  Whole  To cut  Spare  Total
      290     140      5       2      0      7

    Stone ordered (square mm)
    Laid     242200
    Waste     42000
    Spare         0
    Ordered  284200

    Sawing plan (mm)
    Stone  Size       Piece      Saw to     On the wall  Notes
        1  290 x 140  140 x 140  155 x 140  0, 150
        2  290 x 140  140 x 140  155 x 140  750, 150

    """
  expect run_on(running_bond, two_courses, "--offset 0 0 --order 10 --trim 15") == printed(expected)
}

test "a trim of 0 is still shown" with scenarios {
  expected = """
    Pattern  300 x 150 mm, 1 stone drawn as 1 piece
    Wall     890 x 290 mm, 0 openings
    Offset   0, 0 (as given)
    Stones   7: 5 whole and 2 cut, with 0 slivers

    Cutting list (mm)
    Count  Width  Height  Cut from   Notes
        5    290     140  whole
        2    140     140  290 x 140

    Area (square mm)
    Stone     242200
    Mortar     15900
    Openings       0
    Wall      258100

    Vertical joints longer than 450 mm: none

    Places where four corners meet: none

    Order (mm, kerf 10, trim 0, spare 10%)
    Width  Height  Whole  To cut  Spare  Total
      290     140      5       1      1      7

    Stone ordered (square mm)
    Laid     242200
    Waste      1400
    Spare     40600
    Ordered  284200

    Sawing plan (mm)
    Stone  Size       Piece      Saw to     On the wall  Notes
        1  290 x 140  140 x 140  140 x 140  0, 150
        1  290 x 140  140 x 140  140 x 140  750, 150

    """
  expect run_on(running_bond, two_courses, "--offset 0 0 --order 10 --trim 0 --spare 10")
    == printed(expected)
}

test "a trim with decimals doesn't move the best offset" with scenarios {
  wall = wall_of(850, 290)
  expected = """
    Pattern  300 x 150 mm, 1 stone drawn as 1 piece
    Wall     850 x 290 mm, 0 openings
    Offset   0, 0 (leaves the fewest slivers)
    Stones   7: 4 whole and 3 cut, with 0 slivers

    Cutting list (mm)
    Count  Width  Height  Cut from   Notes
        4    290     140  whole
        1    250     140  290 x 140
        1    140     140  290 x 140
        1    100     140  290 x 140

    Area (square mm)
    Stone     231000
    Mortar     15500
    Openings       0
    Wall      246500

    Vertical joints longer than 450 mm: none

    Places where four corners meet: none

    Order (mm, kerf 5, trim 2.5, spare 0%)
    Width  Height  Whole  To cut  Spare  Total
      290     140      4       2      0      6

    Stone ordered (square mm)
    Laid     231000
    Waste     12600
    Spare         0
    Ordered  243600

    Sawing plan (mm)
    Stone  Size       Piece      Saw to       On the wall  Notes
        1  290 x 140  250 x 140  252.5 x 140  600, 0
        2  290 x 140  140 x 140  142.5 x 140  0, 150
        2  290 x 140  100 x 140  102.5 x 140  750, 150

    """
  expect run_on(running_bond, wall, "--order 5 --trim 2.5") == printed(expected)
}

test "only pieces that are narrower than their stones get the trim" with scenarios {
  expected = """
    Pattern  800 x 300 mm, 5 stones drawn as 5 pieces
    Wall     1050 x 470 mm, 1 opening
    Offset   0, 0 (as given)
    Stones   12: 3 whole and 9 cut, with 0 slivers

    Cutting list (mm)
    Count  Width  Height  Cut from   Notes
        1    290      90  whole
        2     90      90  whole
        1    490     190  490 x 190  notch 90 x 70 at 400, 120
        1    290     190  290 x 190  notch 200 x 70 at 0, 120
        1    250     190  490 x 190
        1    490     170  490 x 190  notch 220 x 80 at 270, 0
        1    290     170  290 x 190  notch 70 x 80 at 0, 0
        1    120     170  490 x 190
        1    120     170  290 x 190
        1    150      90  290 x 90
        1     90      90  390 x 90

    Area (square mm)
    Stone     389500
    Mortar     26000
    Openings   78000
    Wall      493500

    Vertical joints longer than 450 mm: none

    Places where four corners meet: 1
    On the wall  In the panel
    790, 190     790, 190

    Order (mm, kerf 5, trim 20, spare 10%)
    Width  Height  Whole  To cut  Spare  Total
      490     190      0       4      1      5
      290     190      0       2      1      3
      290      90      1       0      1      2
       90      90      2       0      1      3

    Stone ordered (square mm)
    Laid     389500
    Waste    135400
    Spare    182400
    Ordered  707300

    Sawing plan (mm)
    Stone  Size       Piece      Saw to     On the wall  Notes
        1  490 x 190  490 x 190  490 x 190  0, 0         notch 90 x 70 at 400, 120
        2  290 x 190  290 x 190  290 x 190  500, 0       notch 200 x 70 at 0, 120
        3  490 x 190  250 x 190  270 x 190  800, 0
        3  490 x 190  120 x 170  140 x 170  0, 300
        4  490 x 190  490 x 170  490 x 170  130, 300     notch 220 x 80 at 270, 0
        5  290 x 190  290 x 170  290 x 170  630, 300     notch 70 x 80 at 0, 0
        6  490 x 190  120 x 170  140 x 170  930, 300
        6  490 x 190  150 x 90   170 x 90   900, 200
        6  490 x 190  90 x 90    110 x 90   700, 200

    """
  expect run_on(five_stone_pattern, five_stone_wall, "--offset 0 0 --order 5 --trim 20 --spare 10")
    == printed(expected, exit_code: 1)
}

test "the trim is in the drawing's units, and leaves notches as they are" with scenarios {
  expected = """
    Pattern  12.5 x 6.5 in, 1 stone drawn as 1 piece
    Wall     24.5 x 12.5 in, 1 opening
    Offset   0, 0 (as given)
    Stones   6: 2 whole and 4 cut, with 2 slivers

    Cutting list (in)
    Count  Width  Height  Cut from  Notes
        2     12       6  whole
        1    6.5       6  12 x 6
        1   5.75       6  12 x 6
        1   5.75       6  12 x 6    SLIVER; notch 4 x 1.5 at 1.5, 0
        1    1.5       6  12 x 6    SLIVER

    Area (square in)
    Stone        255
    Mortar     19.25
    Openings      32
    Wall      306.25

    Vertical joints longer than 18 in: none

    Places where four corners meet: none

    Order (in, kerf 0.125, trim 0.375, spare 0%)
    Width  Height  Whole  To cut  Spare  Total
       12       6      2       3      0      5

    Stone ordered (square in)
    Laid     255
    Waste    105
    Spare      0
    Ordered  360

    Sawing plan (in)
    Stone  Size    Piece     Saw to     On the wall  Notes
        1  12 x 6  6.5 x 6   6.875 x 6  5.5, 0
        1  12 x 6  1.5 x 6   1.875 x 6  0, 0         SLIVER
        2  12 x 6  5.75 x 6  6.125 x 6  0, 6.5       SLIVER; notch 4 x 1.5 at 1.5, 0; trim 0.375 at left
        3  12 x 6  5.75 x 6  6.125 x 6  18.75, 6.5

    """
  expect run_on(inch_pattern, inch_wall, "--offset 0 0 --order 0.125 --trim 0.375")
    == printed(expected)
}

test "a piece that no size can give all its trim is marked, and one on a wider size isn't"
    with scenarios {
  pattern = """
    units mm
    panel 800 150
    shift right 150
    mortar 10
    piece 0 0 290 140
    piece 300 0 490 140
    """
  wall = wall_of(780, 140)
  expected = """
    Pattern  800 x 150 mm, 2 stones drawn as 2 pieces
    Wall     780 x 140 mm, 0 openings
    Offset   5, 0 (as given)
    Stones   2: 0 whole and 2 cut, with 0 slivers

    Cutting list (mm)
    Count  Width  Height  Cut from   Notes
        1    485     140  490 x 140
        1    285     140  290 x 140

    Area (square mm)
    Stone     107800
    Mortar      1400
    Openings       0
    Wall      109200

    Vertical joints longer than 450 mm: none

    Places where four corners meet: none

    Order (mm, kerf 5, trim 10, spare 0%)
    Width  Height  Whole  To cut  Spare  Total
      490     140      0       2      0      2

    Stone ordered (square mm)
    Laid     107800
    Waste     29400
    Spare         0
    Ordered  137200

    Sawing plan (mm)
    Stone  Size       Piece      Saw to     On the wall  Notes
        1  490 x 140  485 x 140  490 x 140  295, 0       SHORT TRIM
        2  490 x 140  285 x 140  295 x 140  0, 0

    """
  expect run_on(pattern, wall, "--offset 5 0 --order 5 --trim 10") == printed(expected)
}

test "a notched piece that reaches its stone's right end has its trim at the left" with scenarios {
  wall = wall_of(550, 140, ["door 200 0 100 60"])
  expected = """
    Pattern  300 x 150 mm, 1 stone drawn as 1 piece
    Wall     550 x 140 mm, 1 opening
    Offset   40, 0 (as given)
    Stones   2: 0 whole and 2 cut, with 0 slivers

    Cutting list (mm)
    Count  Width  Height  Cut from   Notes
        1    290     140  290 x 140  notch 40 x 60 at 0, 0
        1    250     140  290 x 140  notch 50 x 60 at 200, 0

    Area (square mm)
    Stone     70200
    Mortar      800
    Openings   6000
    Wall      77000

    Vertical joints longer than 450 mm: none

    Places where four corners meet: none

    Order (mm, kerf 5, trim 10, spare 0%)
    Width  Height  Whole  To cut  Spare  Total
      290     140      0       2      0      2

    Stone ordered (square mm)
    Laid     70200
    Waste    11000
    Spare        0
    Ordered  81200

    Sawing plan (mm)
    Stone  Size       Piece      Saw to     On the wall  Notes
        1  290 x 140  290 x 140  290 x 140  260, 0       notch 40 x 60 at 0, 0
        2  290 x 140  250 x 140  260 x 140  0, 0         notch 50 x 60 at 200, 0; trim 10 at left

    """
  expect run_on(running_bond, wall, "--offset 40 0 --order 5 --trim 10") == printed(expected)
}

test "one that's cut at both ends has it at the right" with scenarios {
  wall = wall_of(200, 140, ["door 0 0 60 60"])
  expected = """
    Pattern  300 x 150 mm, 1 stone drawn as 1 piece
    Wall     200 x 140 mm, 1 opening
    Offset   40, 0 (as given)
    Stones   1: 0 whole and 1 cut, with 0 slivers

    Cutting list (mm)
    Count  Width  Height  Cut from   Notes
        1    200     140  290 x 140  notch 60 x 60 at 0, 0

    Area (square mm)
    Stone     24400
    Mortar        0
    Openings   3600
    Wall      28000

    Vertical joints longer than 450 mm: none

    Places where four corners meet: none

    Order (mm, kerf 5, trim 10, spare 0%)
    Width  Height  Whole  To cut  Spare  Total
      290     140      0       1      0      1

    Stone ordered (square mm)
    Laid     24400
    Waste    16200
    Spare        0
    Ordered  40600

    Sawing plan (mm)
    Stone  Size       Piece      Saw to     On the wall  Notes
        1  290 x 140  200 x 140  210 x 140  0, 0         notch 60 x 60 at 0, 0; trim 10 at right

    """
  expect run_on(running_bond, wall, "--offset 40 0 --order 5 --trim 10") == printed(expected)
}

test "the note gives the trim that the piece really gets" with scenarios {
  wall = wall_of(575, 290, ["door 270 0 100 60"])
  expected = """
    Pattern  300 x 150 mm, 1 stone drawn as 1 piece
    Wall     575 x 290 mm, 1 opening
    Offset   5, 0 (as given)
    Stones   5: 1 whole and 4 cut, with 0 slivers

    Cutting list (mm)
    Count  Width  Height  Cut from   Notes
        1    290     140  whole
        1    285     140  290 x 140  notch 15 x 60 at 270, 0
        1    280     140  290 x 140  notch 75 x 60 at 0, 0
        1    135     140  290 x 140
        1    130     140  290 x 140

    Area (square mm)
    Stone     151400
    Mortar      9350
    Openings    6000
    Wall      166750

    Vertical joints longer than 450 mm: none

    Places where four corners meet: none

    Order (mm, kerf 5, trim 10, spare 0%)
    Width  Height  Whole  To cut  Spare  Total
      290     140      1       3      0      4

    Stone ordered (square mm)
    Laid     151400
    Waste     11000
    Spare         0
    Ordered  162400

    Sawing plan (mm)
    Stone  Size       Piece      Saw to     On the wall  Notes
        1  290 x 140  285 x 140  290 x 140  0, 0         SHORT TRIM; notch 15 x 60 at 270, 0; trim 5 at left
        2  290 x 140  280 x 140  290 x 140  295, 0       notch 75 x 60 at 0, 0; trim 10 at right
        3  290 x 140  135 x 140  145 x 140  0, 150
        3  290 x 140  130 x 140  140 x 140  445, 150

    """
  expect run_on(running_bond, wall, "--offset 5 0 --order 5 --trim 10") == printed(expected)
}

test "a piece with every kind of note has them in order" with scenarios {
  wall = wall_of(285, 140, ["door 20 0 60 60", "window 200 80 85 60"])
  expected = """
    Pattern  300 x 150 mm, 1 stone drawn as 1 piece
    Wall     285 x 140 mm, 2 openings
    Offset   5, 0 (as given)
    Stones   1: 0 whole and 1 cut, with 1 sliver

    Cutting list (mm)
    Count  Width  Height  Cut from   Notes
        1    285     140  290 x 140  SLIVER; notch 60 x 60 at 20, 0; notch 85 x 60 at 200, 80

    Area (square mm)
    Stone     31200
    Mortar        0
    Openings   8700
    Wall      39900

    Vertical joints longer than 450 mm: none

    Places where four corners meet: none

    Order (mm, kerf 5, trim 10, spare 0%)
    Width  Height  Whole  To cut  Spare  Total
      290     140      0       1      0      1

    Stone ordered (square mm)
    Laid     31200
    Waste     9400
    Spare        0
    Ordered  40600

    Sawing plan (mm)
    Stone  Size       Piece      Saw to     On the wall  Notes
        1  290 x 140  285 x 140  290 x 140  0, 0         SLIVER; SHORT TRIM; notch 60 x 60 at 20, 0; notch 85 x 60 at 200, 80; trim 5 at left

    """
  expect run_on(running_bond, wall, "--offset 5 0 --order 5 --trim 10") == printed(expected)
}

test "a wall that's all door has the trim in its heading, and no plan" with scenarios {
  wall = wall_of(890, 290, ["door 0 0 890 290"])
  expected = """
    Pattern  300 x 150 mm, 1 stone drawn as 1 piece
    Wall     890 x 290 mm, 1 opening
    Offset   0, 0 (as given)
    Stones   0: 0 whole and 0 cut, with 0 slivers

    Cutting list (mm)
    Count  Width  Height  Cut from  Notes

    Area (square mm)
    Stone          0
    Mortar         0
    Openings  258100
    Wall      258100

    Vertical joints longer than 450 mm: none

    Places where four corners meet: none

    Order (mm, kerf 5, trim 10, spare 0%)
    Width  Height  Whole  To cut  Spare  Total

    Stone ordered (square mm)
    Laid     0
    Waste    0
    Spare    0
    Ordered  0

    Sawing plan: none

    """
  expect run_on(running_bond, wall, "--offset 0 0 --order 5 --trim 10") == printed(expected)
}
