# stonelist

Lays a repeating pattern of stones over a wall with doors and windows. It prints the starting offset
that leaves the fewest slivers, the cutting list, the areas of stone, mortar and openings, and any
long vertical joints or places where four corners meet.

    stet release -o out/stonelist
    out/stonelist examples/ashlar.pattern examples/porch.wall
    out/stonelist examples/ashlar.pattern examples/porch.wall --offset 0 0

The first run prints this, with most of the list left out here. The second shows that starting at
the panel's corner would leave 25 slivers.

    Pattern  1200 x 450 mm, 10 stones drawn as 16 pieces
    Wall     3620 x 2480 mm, 2 openings
    Offset   960, 245 (leaves the fewest slivers)
    Stones   152: 61 whole and 91 cut, with 3 slivers

    Cutting list (mm)
    Count  Width  Height  Cut from   Notes
       11    390     215  whole
        1    390     215  390 x 215  notch 100 x 140 at 0, 0
        1     30      65  390 x 65   SLIVER

    Area (square mm)
    Stone     5375175
    Mortar     566125
    Openings  3036300
    Wall      8977600

    Vertical joints longer than 450 mm: none

    Places where four corners meet: none

The offset is the point of the panel that goes at the wall's bottom left corner. A notch is measured
from the bottom left of its piece. A bad joint is listed with its place on the wall and in the panel.

The exit code is 0 if the joints are good, 1 if some are bad (the list is still printed), 2 if the
input is refused, and 3 if the output couldn't be written.

## The two files

Lines may come in any order, and `#` starts a comment. x runs right and y runs up, from the bottom
left. A number may have 3 decimal places and be up to 1,000,000, and nothing is ever rounded.

A **pattern** is one panel of the repeat. Draw the faces of the stones, and leave gaps for the
mortar. Pieces that touch across the panel's edge, with no gap between them, are one stone.

    units mm               # any word, but the same as the wall's
    panel 300 150          # width and height
    shift right 150        # optional: moves each row of panels. `shift up` moves each column
    mortar 10              # the widest joint. A gap that's wider and taller is a missing piece
    piece 0 0 190 140      # x, y, width and height
    piece 200 0 100 140    # these two are one stone, 290 long

A **wall** has its size, its openings and the masons' limits.

    units mm
    wall 3000 2400             # width and height
    sliver 50                  # a cut that leaves less stone than this makes a sliver
    longest-joint 450          # a longer vertical joint is reported
    door 400 0 900 2100        # x, y, width and height
    window 1800 900 800 1200

[NOTES.md](NOTES.md) says exactly what counts as a sliver, a long joint and four corners.

## What's proved, checked and tested

**Proved**, for all inputs:
- When a stone is cut to the wall, the pieces hold exactly the part of it that's in the wall and in
  no opening, with no part twice.
- The search for a stone's repeats on an area misses none, with either kind of shift.
- A wall's openings are inside it, and don't overlap.
- The counts in the cutting list add up to the number of pieces laid.

**Checked on every run**, before anything is printed: no pieces overlap, and the stone in the cutting
list, the mortar and the openings, each measured by itself, add up to the wall's area.

**Only tested:** joining pieces into stones, putting their repeats on the wall once each, the sizes
and notches in the list, slivers, long joints and four corners. These are compared with slow models
on generated patterns and walls. The best offset is compared with trying every one. Reading the files
and printing the report are tested by examples.

The whole wall is held in memory. With the example's pattern, 900,000 stones and 2,000 windows take
about 5 seconds and 270 MB. The search for the offset grows with the panel's stones times the
openings: 3,000 stones and 300 windows take half a minute and 3 GB. `--offset` skips the search.
