# Notes

## Open questions about the spec
- **Is the mortar drawn?** The spec doesn't say. Here the rectangles are the stones' faces and the
  gaps between them are mortar, since that's what tells one stone that crosses the panel's edge from
  two that end there. A drawing without gaps (centre lines, or dry stone) is refused.
- **What's a sliver, and how long is a long joint?** The spec gives no figures, and they depend on
  the stone and the units. So each wall's file has to state both.
- **Is a notched stone with a thin arm a sliver?** Here it is, since the arm would break off.
- **Should the offset also avoid bad joints?** The spec only asks for the fewest slivers, so joints
  are checked at the chosen offset, and play no part in choosing it.

## Rules that must always hold
1. A stone that crosses the edge of the repeat is counted as one stone.
2. Stones, mortar and openings add up to the wall's whole area, exactly.
3. No stone is laid in an opening or outside the wall, and none that belongs in the wall is left out.
4. Every long vertical joint and every meeting of four corners is reported, across repeats as well as
   inside them.
5. No starting offset leaves fewer slivers than the one that's recommended.
6. A drawing that can't be built is refused with the reason, and never gets a cutting list.
