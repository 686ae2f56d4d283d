# Notes

## Open questions about the spec
- **Is the mortar drawn?** The spec doesn't say. Here the rectangles are the stones' faces and the
  gaps between them are mortar, since that's what tells one stone that crosses the panel's edge from
  two that end there. A drawing without gaps (centre lines, or dry stone) is refused.
- **What's a sliver, and how long is a long joint?** The spec gives no figures, and they depend on
  the stone and the units. So each wall's file has to state both.
- **Is a notched stone with a thin arm a sliver?** Here it is, since the arm would break off.
  But only level and plumb lines are measured, so a slanting neck, between two openings that nearly
  meet corner to corner, isn't a sliver however thin it is.
- **Should a stone that's nearly cut in two count as two slivers?** Here it's one while any neck
  holds it together. So the search may prefer such a cut, and an offset that's finer than the
  drawings can leave fewer slivers than the recommended one.
- **Should the offset also avoid bad joints?** The spec only asks for the fewest slivers, so joints
  are checked at the chosen offset, and play no part in choosing it. The recommended offset can
  therefore have a bad joint where another with as few slivers has none.
- **Should `mortar` be checked against the drawing?** Here it's taken on trust. If it's too large,
  such as 100 for 10, a missing stone is counted as mortar, and sound joints are reported as four
  corners. One that's several stones wide also makes that check slow.
- **Are arches, gables or sixteenths of an inch needed?** Openings are rectangles, so a curve or a
  slope has to be drawn in steps, and very fine steps make the search slow. A sixteenth has four
  decimal places, so it's refused.
- **Is ten million stones enough?** The spec sets no limit, but every stone is held in memory, and a
  slip in the units would fill it. So a wall that could take more is refused.

## Rules that must always hold
1. A stone that crosses the edge of the repeat is counted as one stone.
2. Stones, mortar and openings add up to the wall's whole area, exactly.
3. No stone is laid in an opening or outside the wall, and none that belongs in the wall is left out.
4. Every long vertical joint and every meeting of four corners is reported, across repeats as well as
   inside them.
5. No starting offset that's measured as finely as the drawings leaves fewer slivers than the one
   that's recommended.
6. A drawing that can't be built is refused with the reason, and never gets a cutting list.

## Other rules
- A line, and so a comment, ends at LF, CR LF, a lone CR or any other of Unicode's line breaks.
- Pieces have to be inside the panel, and mustn't overlap or share an edge there. Those that join
  across its edges have to make a rectangle.
- `mortar` has to be less than the panel's width and height. A shift may be negative, and a pattern
  has only one.
- The limit on stones counts the whole face, openings included, and may count one row and one column
  of panels more than are laid.
- Doors and windows are treated alike. They have to be inside the wall, and may touch but not overlap.
- Stones are cut flush with the wall's edges and its openings, with no joint added there.
- A stone that an opening parts in two counts as two cut pieces. Offcuts aren't reused, and nothing
  is allowed for the saw or for breakage.
- A piece is a sliver if a level or plumb line through it crosses less stone than `sliver`, and less
  than it would in the whole stone. So a stone that's drawn thin isn't one, unless it's cut thinner.
- Offsets are tried both sideways and upward, to the last decimal place that any length in the two
  files uses, not counting zeros at its end. A tie goes to the fewest cut pieces, then the smallest
  x, and then the smallest y.
- Joints are checked on the wall as it's laid, so a fault in a part of the pattern that the wall
  doesn't show isn't reported.
- A vertical joint is as long as a plumb line can run in mortar, which includes the bed joints at its
  ends. One along the wall's end or an opening's side counts too.
- Four corners meet if corners of four stones are within `mortar` of one point, both sideways and
  upward, and none is cut off. With even joints, that's a stagger of one joint's width or less.
