# stonelist

stonelist tells a stone yard what to cut for a wall. You give it a repeating pattern of stones, and
a wall with its doors and windows. It finds where to start the pattern so as to leave the fewest
slivers, and prints the cutting list. It warns of long vertical joints and places where four corners
meet, which masons avoid. It can also work out the order, with a sawing plan that uses the offcuts.

## A first run

You write two files. The first is the **pattern**, which is one panel of the repeat. Draw the faces
of the stones, and leave gaps for the mortar. Pieces that touch across the panel's edge are one
stone. This is examples/running.pattern:

    units mm             # any word, but the same as the wall's
    panel 300 150        # width and height
    shift right 150      # optional: moves each row of panels; `shift up` moves each column
    mortar 10            # the widest joint
    piece 0 0 190 140    # x, y, width and height
    piece 200 0 100 140  # these two meet across the panel's edge, so they're one stone, 290 long

The second is the **wall**, with its openings and the masons' two limits, which it has to state.
This is examples/garden.wall:

    units mm
    wall 900 440        # width and height
    sliver 50           # a cut that leaves less stone than this makes a sliver
    longest-joint 200   # a longer vertical joint is reported
    door 400 0 200 200  # x, y, width and height; a `window` is written the same way

In both files, x runs right and y runs up from the bottom left. Lines may come in any order, and `#`
starts a comment. Build the program, and run it on the two:

    stet release -o out/stonelist
    out/stonelist examples/running.pattern examples/garden.wall

It prints this report:

    Pattern  300 x 150 mm, 1 stone drawn as 2 pieces
    Wall     900 x 440 mm, 1 opening
    Offset   190, 0 (leaves the fewest slivers)
    Stones   10: 5 whole and 5 cut, with 0 slivers

    Cutting list (mm)
    Count  Width  Height  Cut from   Notes
        5    290     140  whole
        1    290     140  290 x 140  notch 50 x 50 at 240, 0
        1    290     140  290 x 140  notch 140 x 50 at 0, 0
        1    150     140  290 x 140
        1    140     140  290 x 140
        1     90     140  290 x 140

    Area (square mm)
    Stone     327900
    Mortar     28100
    Openings   40000
    Wall      396000

    Vertical joints longer than 200 mm: none

    Places where four corners meet: none

The offset is the point of the panel that goes at the wall's bottom left corner. To choose it
yourself, add `--offset X Y`. A notch is measured from the bottom left of its piece, and a sliver is
marked `SLIVER`. A bad joint is listed with its place on the wall and in the panel.

The exit code is 0 if the joints are good, 1 if some are bad (the list is still printed), 2 if the
input is refused, and 3 if the output couldn't be written.

## Ordering the stone

- `--order KERF` adds the order and a sawing plan after the report, and changes nothing in it. KERF
  is the width that the saw takes.
- `--spare PERCENT` orders more of each size for breakage, rounded up. It's a whole number from 0 to
  100, and is 0 if it's left out.
- `--trim LENGTH` saws a piece that much wider if it's narrower than the stone that it's cut from,
  so that the mason can trim it on site.

KERF and LENGTH are in the drawing's units, and can't be negative. The last two options need the
first. This run uses all three:

    out/stonelist examples/running.pattern examples/garden.wall --order 5 --spare 5 --trim 10

It prints the same report, and then this:

    Order (mm, kerf 5, trim 10, spare 5%)
    Width  Height  Whole  To cut  Spare  Total
      290     140      5       4      1     10

    Stone ordered (square mm)
    Laid     327900
    Waste     37500
    Spare     40600
    Ordered  406000

    Sawing plan (mm)
    Stone  Size       Piece      Saw to     On the wall  Notes
        1  290 x 140  290 x 140  290 x 140  160, 150     notch 50 x 50 at 240, 0
        2  290 x 140  290 x 140  290 x 140  460, 150     notch 140 x 50 at 0, 0
        3  290 x 140  150 x 140  160 x 140  0, 150
        3  290 x 140  90 x 140   100 x 140  310, 0
        4  290 x 140  140 x 140  150 x 140  760, 150

Pieces with the same number are sawn from one stone. Saw to is the size with the trim. Piece, the
notches and the place of its bottom left corner on the wall all describe the finished piece. The
trim can add two notes:
- `SHORT TRIM` means that none of the pattern's sizes has room for all the trim, so the piece is
  sawn to the width of the widest size that's tall enough.
- `trim 10 at left` gives the extra that a notched piece really gets, and the end that has it.
  **Notches are measured on the finished piece**, so with that note, `notch 50 x 60 at 200, 0`
  starts 210 from the sawn stone's left end.

For a job with stones of mixed sizes, run examples/ashlar.pattern on examples/porch.wall. With
`--order 5 --spare 5`, it prints examples/porch.order. [NOTES.md](NOTES.md) has the exact rules for
slivers, bad joints, the offset and the plan.

## What's proved and what's only tested

These are **proved** for every pattern, wall and offset:
- In a drawing that's accepted, all that's drawn belongs to exactly one rectangular stone, however
  many of the panel's edges it crosses, and no gap is both wider and taller than `mortar`.
- No drawing is laid if it has a joint that's too thin, and no other is refused for that reason.
- Each point of the wall is exactly one of stone, mortar and opening, as the drawings show it.
- The cutting list counts each piece once, with its size, its notches and the stone it's cut from.
- Each vertical joint that's too long is listed, unless a longer one runs along its side, and no
  other is.
- Every cut piece is in the sawing plan once, on the smallest size that holds that stone's pieces
  with their kerfs and trim.
- Each piece gets the trim that it's due, or as much as any size allows. Just those that get less
  are marked as short.
- The order counts exactly the whole stones and the plan's stones of each size, with their spares.

Each step is proved by itself, and much of the handing on between them is only tested. The proofs
don't rule out a crash, or a run that never ends.

The areas are **checked on every run**. The program stops before it prints anything if stone, mortar
and openings don't add up to the wall, or if Laid, Waste and Spare don't add up to the order.

The rest is **only tested**. Slow models, on small generated jobs, check that a good drawing is
accepted and that a bad one gets the right reason. They also check the best offset, the places where
four corners meet, which pieces are slivers, which share a line or a stone, the estimate for the
limit on stones, the printed text with its notes and totals, and the exit code. Examples check the
files' syntax, the options, the messages and very large walls.

To check it all, run `stet prove --thorough`, and then `stet test --thorough --scripts`.

## Limits

**The drawings**
- A number may be up to 1,000,000 and have three decimal places, not counting zeros at its end.
  Nothing is ever rounded, so a sixteenth (0.0625) is refused.
- Openings are rectangles, so an arch or a gable has to be drawn in steps.
- No joint may be thinner than a fifth of `mortar`. In the pattern above, 99.999 for the 100, or
  `mortar 100` for 10, is refused as `too thin`.
- A gap that's both wider and taller than `mortar` is refused as a missing piece. But a `mortar` of
  up to five times the thinnest joint is taken on trust. With 50 for 10, a small missing stone can be
  counted as mortar, and sound joints can be reported as four corners.
- A wall's file that was cut short can look whole. The report counts the openings that it read, but
  doesn't list them.

**The warnings**
- Slivers are only measured level and plumb. A slanting neck, between two openings that nearly meet
  corner to corner, isn't one however thin it is.
- Joints don't steer the offset. The recommended one can have a bad joint where another with as few
  slivers has none.
- A lap that's barely more than a joint's width passes as sound, such as 11 with joints of 10.
- One straight joint can be on two lines of the report, where openings take different parts of its
  width.

**The order**
- The plan follows three fixed steps, so it isn't always the least stone that would do. Pieces lie
  in one row along a stone, however low they are. None is turned, and nothing is cut from a notch.
- A piece takes a wider size wherever that gives it more trim, however much more stone that uses.
- A notch gets no trim, so a piece that keeps its stone's full width round the corner of a door has
  nothing to spare there.

**Time and memory**
- The whole wall is held in memory, so one that could take more than 10,000,000 stones is refused.
  A wall of 900,000 stones and 2,000 windows takes about 4 seconds and 270 MB. Ordering ten million
  cut pieces with a trim takes about 20 seconds and 6 GB.
- The search for the offset is slow for a large panel with many openings: 3,000 stones and 300
  windows take half a minute and 3 GB. It's also slow where many openings cut one stone: a 6 m gable
  takes 2 seconds in steps of 10 mm, and over two minutes in steps of 2 mm. `--offset` skips it.
- With tens of thousands of sizes, a trim that outgrows every stone can add ten seconds to a large
  order.

## The code

Start at src/main.stet. It reads the input in request.stet, works everything out in results.stet,
and writes it in report.stet. The slow models of the wall and the yard are grid.tests and yard.tests.
