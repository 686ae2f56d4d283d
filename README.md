# stonelist

Lays a repeating pattern of stones over a wall with doors and windows. It prints the starting offset
that leaves the fewest slivers, the cutting list, the areas of stone, mortar and openings, and any
long vertical joints or places where four corners meet. It can add the order for the yard, with a
sawing plan that uses the offcuts.

    stet release -o out/stonelist
    out/stonelist examples/ashlar.pattern examples/porch.wall
    out/stonelist examples/ashlar.pattern examples/porch.wall --offset 0 0

The first run prints this, with most of the list left out here. The second shows that starting at
the panel's corner would leave 25 slivers.

    Pattern  1200 x 450 mm, 10 stones drawn as 16 pieces
    Wall     3620 x 2480 mm, 2 openings
    Offset   960, 245 (leaves the fewest slivers)
    Stones   152: 61 whole and 91 cut, with 3 slivers

    Cutting list (mm)
    Count  Width  Height  Cut from   Notes
       11    390     215  whole
        1    390     215  390 x 215  notch 100 x 140 at 0, 0
        1     30      65  390 x 65   SLIVER

    Area (square mm)
    Stone     5375175
    Mortar     566125
    Openings  3036300
    Wall      8977600

    Vertical joints longer than 450 mm: none

    Places where four corners meet: none

The offset is the point of the panel that goes at the wall's bottom left corner. A notch is measured
from the bottom left of its piece. A bad joint is listed with its place on the wall and in the panel.

The exit code is 0 if the joints are good, 1 if some are bad (the list is still printed), 2 if the
input is refused, and 3 if the output couldn't be written.

## The order

    out/stonelist examples/ashlar.pattern examples/porch.wall --order 5 --spare 5

- `--order KERF` adds three sections after the report, and changes nothing in it. KERF is the width
  that the saw takes: a length in the drawing's units, 0 or more, written like any in the files.
- `--spare PERCENT` orders more of each size for breakage, rounded up. It's a whole number from 0 to
  100, and 0 if left out. It needs `--order`.
- `--trim LENGTH` saws short pieces a little long, as [below](#trimming-on-site). It needs `--order`.

That run ends like this, with most of the plan left out here. All of it is in examples/porch.order.

    Order (mm, kerf 5, spare 5%)
    Width  Height  Whole  To cut  Spare  Total
      390     215     11       9      1     21
      490     140      9      23      2     34
      290     140     13      10      2     25
      390      65     28      16      3     47

    Stone ordered (square mm)
    Laid     5375175
    Waste     546225
    Spare     378300
    Ordered  6299700

    Sawing plan (mm)
    Stone  Size       Piece      On the wall  Notes
        1  390 x 215  390 x 215  2840, 805    notch 295 x 80 at 0, 135
        4  390 x 215  330 x 215  0, 355
        4  390 x 215  30 x 215   0, 1480      SLIVER

Pieces with the same number are sawn from one stone, side by side, and none is turned. A piece's place
on the wall is its outline's bottom left corner. The plan follows three fixed steps, which
[NOTES.md](NOTES.md) gives, so it isn't always the least stone that would do.

### Trimming on site

    out/stonelist examples/ashlar.pattern examples/porch.wall --order 5 --trim 10

A piece that's narrower than the stone that it's cut from is sawn LENGTH wider, once, for the mason to
trim. LENGTH is written like KERF. The plan makes room for the extra, which counts as Waste, and gives
the size to saw. Piece, the place on the wall and the notches still describe the finished piece.

    Order (mm, kerf 5, trim 10, spare 0%)

    Sawing plan (mm)
    Stone  Size       Piece      Saw to     On the wall  Notes
        1  390 x 215  390 x 215  390 x 215  2840, 805    notch 295 x 80 at 0, 135
        4  390 x 215  330 x 215  340 x 215  0, 355
        4  390 x 215  30 x 215   40 x 215   0, 1480      SLIVER

A piece that's nearly as wide as its stone may need a wider size, to get all its trim. If the pattern
has none that's wide and tall enough, **the piece gets less than LENGTH**: it's sawn to the width of
the widest size that's tall enough, and its Notes in the plan say `SHORT TRIM`.

If a notched piece is sawn wider, its Notes end like `trim 10 at left`, with the extra that it really
gets. That's `left` if its outline reaches its stone's right end, and otherwise `right`, even if both
ends are cut. **Notches are measured on the finished piece**, so with `notch 50 x 60 at 200, 0` and
`trim 10 at left`, the notch starts 210 from the sawn stone's left end. The notes come in this order:
`SLIVER`, `SHORT TRIM`, the notches and the trim's end.

**A notch gets no trim.** It's sawn just as it's drawn, so a piece that keeps its stone's full width
round the corner of a door has nothing to spare there.

## The two files

Lines may come in any order, and `#` starts a comment. x runs right and y runs up, from the bottom
left. A number may have 3 decimal places and be up to 1,000,000, and nothing is ever rounded. Zeros at
a number's end don't count as decimal places, so 3620.0000 is read as 3620.

A **pattern** is one panel of the repeat. Draw the faces of the stones, and leave gaps for the
mortar. Pieces that touch across the panel's edge, with no gap between them, are one stone.

    units mm               # any word, but the same as the wall's
    panel 300 150          # width and height
    shift right 150        # optional: moves each row of panels. `shift up` moves each column
    mortar 10              # the widest joint. A gap that's wider and taller is a missing piece
    piece 0 0 190 140      # x, y, width and height
    piece 200 0 100 140    # these two are one stone, 290 long

**No joint may be thinner than a fifth of `mortar`.** Wherever a level or plumb line goes from stone
through mortar to stone, it has to cross at least that much. This holds inside the panel, across its
edges and between a stone and its own repeat, whatever the wall. So 99.999 for that 100, or
`mortar 100` for 10, is refused as `too thin`, with the joint's width and the lines of its pieces.

A **wall** has its size, its openings and the masons' limits.

    units mm
    wall 3000 2400             # width and height
    sliver 50                  # a cut that leaves less stone than this makes a sliver
    longest-joint 450          # a longer vertical joint is reported
    door 400 0 900 2100        # x, y, width and height
    window 1800 900 800 1200

[NOTES.md](NOTES.md) says exactly what counts as a sliver, a long joint and four corners, and states
the limits: a `mortar` of up to five times the thinnest joint is taken on trust, slivers are measured
level and plumb, along each unbroken run of stone, and there are no arches or sixteenths. Also:
- One straight joint can be on two lines of the report, where openings take different parts of its
  width.
- A lap that's barely more than a joint's width passes as sound. With joints of 10, courses that are
  staggered by 11 have no long joint, and no four corners meet.

## What's proved, checked and tested

**Proved**, for any pattern, wall and offset, with either kind of shift:
- **Joining.** In a drawing that's accepted, each stone is a rectangle that's drawn as stone all
  over and has mortar all along its sides, however many of the panel's edges it crosses. All that's
  drawn belongs to exactly one stone.
- **Refusing.** No drawing is accepted if its pieces leave the panel, overlap or share an edge in
  it, if they join into anything but rectangles, or if a gap is wider and taller than `mortar`. A
  wall's openings are inside it, and don't overlap.
- **Thin joints.** No drawing is laid if it has a joint that's thinner than a fifth of `mortar`, and
  no other is refused as too thin.
- **Laying.** Each point of the wall is exactly one of stone, mortar and opening. Outside the
  openings, it's stone where the drawing shows stone, and mortar where it shows a gap. Nothing is
  laid outside the wall. Each piece is cut from one of the drawing's stones, no two pieces share an
  edge, and a stone that nothing cuts stays whole.
- **The cutting list.** Each piece is counted once, on a line that has its width, height and notches,
  and the size of the stone that it's cut from. No line is there twice, and none is for a piece that
  wasn't laid.
- **Long joints.** Each vertical joint is measured at its full length, across repeats. One that's too
  long is listed, unless a longer one runs along its side. No other is listed, and the list is never
  empty if the wall has a long joint.
- **The sawing plan.** Every cut piece is in it exactly once, with its size, notches and place on the
  wall, and nothing else is. Each stone is one of the pattern's sizes and holds its pieces, kerfs
  and trim included. Of the sizes that would, it has the least area, and of equals it's the narrowest.
  A stone that several pieces share has no more area than the one that its first piece is cut from.
- **The trim.** A piece that's narrower than its stone is sawn wider by the trim. If no size is large
  enough for that, it's sawn as wide as any size allows. Other pieces get no trim, and none is sawn
  narrower than it's drawn. Each piece that gets less than its trim is marked as short, and no other.
  The trim is at the left end just if the piece reaches its stone's right end. Writing those two in
  the plan's Notes is only tested.
- **The order.** Each size of whole or planned stone has one line, which counts just the cutting
  list's whole stones and the plan's stones of that size. Its spares are the percentage of those,
  rounded up. Laid is the report's Stone area.

Each of these steps is proved by itself. Reading the files and options, much of the handing on from
one step to the next, the printed text and the exit code are only tested. The proofs don't rule out a
crash, or a run that never ends.

**Checked on every run**, before anything is printed: the stone in the cutting list, the mortar as
measured in the drawing's gaps, and the openings add up to the wall's area, so a lost stone would
stop the program. The joints on the wall have to add up to the same mortar. With `--order`, Laid,
Waste and Spare have to add up to the area of the order's totals.

**Only tested**, against slow models on small generated patterns and walls, which include pinwheels,
stones longer than the panel and drawings with mistakes:
- That a good drawing is accepted, and that a bad one gets the right reason, with the width and
  lines of its thinnest joint if that's the reason.
- The best offset, which is compared with trying every one, for drawings with 0 to 3 decimals.
- The places where four corners meet, and that no line in the list of long joints is there twice.
- That a wall never takes more stones than the estimate which the limit below goes by.
- Which pieces are slivers. That's proved only for the simplest cuts, and never for a notched piece.
- That pieces which are alike share a line, and that a stone which an opening parts is counted as
  separate pieces.
- Which pieces share a stone, and the sequence of the plan's lines and the order's.
- The order's totals and areas, and that it has no line for a size that isn't needed.
- The printed report, order and exit code, from the files on, and that `--trim` changes nothing above
  the order.

The files' syntax, the options, the messages, a wall of 160,000 stones and an order for 1,000,000 cut
pieces are tested by examples.

The whole wall is held in memory, so one that could take more than 10,000,000 stones is refused. With
the example's pattern, 900,000 stones and 2,000 windows take about 5 seconds and 270 MB.

With 200,000 cut pieces, `--order` adds less than a second, or up to two if the pattern has 40,000
sizes. With ten million it adds 8 seconds, and the run takes 6 GB in place of 2. `--trim` adds
3 seconds and 1.5 GB to that. A trim that outgrows every stone adds 11 seconds to the 40,000 sizes.

The search for the offset grows with the panel's stones times the openings: 3,000 stones and 300
windows take half a minute and 3 GB. It's also slow where many openings cut one stone: an arch
that's 1,200 mm wide takes under a second in steps of 10 mm, and 18 seconds in steps of 2 mm.
`--offset` skips the search.
