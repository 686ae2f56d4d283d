# Notes

## Open questions about the spec
None.

## Rules that must always hold
1. A stone that crosses the edge of the repeat is counted as one stone.
2. Stones, mortar and openings add up to the wall's whole area, exactly.
3. No stone is laid in an opening or outside the wall, and none that belongs in the wall is left out.
4. Every long vertical joint and every meeting of four corners is reported, across repeats as well as
   inside them.
5. No starting offset that's measured as finely as the drawings leaves fewer slivers than the one
   that's recommended.
6. A drawing that can't be built, or that has a joint thinner than a fifth of `mortar`, is refused
   with the reason, and never gets a cutting list.
7. The order builds the wall: every cut piece is in the sawing plan exactly once, on a stone of one of
   the pattern's sizes that holds its pieces as they're sawn, and every whole or planned stone is
   ordered.
8. Laid is the report's Stone area, and Laid, Waste and Spare add up exactly to the area of the
   order's totals.
9. Every piece that's short of its trim is marked `SHORT TRIM` in the sawing plan, and no other is.

## Other rules

### The files and the options
- An option that's given twice takes its last value. A bad one is refused with the option's name.
- A line, and so a comment, ends at LF, CR LF, a lone CR or any other of Unicode's line breaks.
- Pieces have to be inside the panel, and mustn't overlap or share an edge there, so a drawing without
  gaps (centre lines, or dry stone) is refused. Those that join across its edges have to make a
  rectangle.
- `mortar` has to be less than the panel's width and height. A shift may be negative, and a pattern
  has only one.
- A joint's width is what a level or plumb line crosses from stone to stone: inside the panel, across
  its edges or up to a stone's own repeat, whatever the wall. Two stones that only face each other
  corner to corner have no joint between them.
- A refusal for `too thin` gives the thinnest joint's width and the lines of its pieces. Any other
  reason to refuse the run comes first, even one in the wall's file or the options.
- Doors and windows are treated alike. They have to be inside the wall, and may touch but not overlap.
- The limit on stones counts the wall's whole face, openings included, and may count one row and one
  column of panels more than are laid.

### Cuts, slivers and the offset
- Stones are cut flush with the wall's edges and its openings, with no joint added there.
- A stone that an opening parts in two counts as two cut pieces. It's one piece while any neck holds
  it together. So the search may prefer such a cut, and an offset that's finer than the drawings can
  leave fewer slivers than the recommended one.
- A piece is a sliver if a level or plumb line through it crosses less stone than `sliver`, and less
  than it would in the whole stone. So a stone that's drawn thin isn't one, unless it's cut thinner.
  Each unbroken run of stone along the line is measured by itself, so a thin arm beside a notch makes
  a sliver, however much stone the line crosses beyond the notch.
- Offsets are tried both sideways and upward, to the last decimal place that any length in the two
  files uses. A tie goes to the fewest cut pieces, then the smallest x, and then the smallest y.

### Bad joints
- Long joints and four corners are looked for on the wall as it's laid, so one in a part of the
  pattern that the wall doesn't show isn't reported.
- A vertical joint is as long as a plumb line can run in mortar, which includes the bed joints at its
  ends. One along the wall's end or an opening's side counts too.
- Four corners meet if corners of four stones are within `mortar` of one point, both sideways and
  upward, and none is cut off. With even joints, that's a stagger of one joint's width or less.

### The order
- Every cut piece is sawn, slivers included. A stone holds its pieces if none is taller than it, and
  the widths that they're sawn to, with one kerf between each two neighbours, come to no more than its
  width.
- The sawing plan is made in three steps:
  1. The cut pieces are taken tallest first, then widest as sawn, then lowest on the wall, then
     leftmost. A piece's place is its outline's bottom left corner.
  2. Each goes on the earliest started stone, of any size, that holds it along with the pieces already
     there. If none does, it starts a stone of the size that the cutting list says it's cut from.
     If its trim makes it too wide for that size, it has the stone to itself, and step 3 finds one
     that holds it.
  3. Each stone is then changed to the size of least area that holds its pieces, and of equals the
     narrowest. That may be any of the pattern's sizes, even one that the wall doesn't show.
- Stones are numbered from 1 as they were started, and their pieces are listed as they were put on.
- A stone in the plan counts as one to cut, even if its only piece happens to be just its size.
- The order has a line for each size that's needed, tallest first, then widest. A size's spares are
  worked out on its whole and to-cut stones together.
- Waste is all that's sawn off the stones to cut, which includes kerfs, notches and what's trimmed
  off on site.
- A piece gets the trim once, even if both its ends are cut, and its height doesn't change. The trim
  is at the left if the piece's outline reaches its stone's right end, and otherwise at the right.
- The trim in the order's heading, and the `Saw to` column, appear just if `--trim` is given, even
  as 0.
- A piece's notes come in this sequence: `SLIVER`, `SHORT TRIM`, the notches and the trim's end.
