# Reviews

## 2027-01-09, at commit 65bb15e

**No bug found.**

### What I tried
- A separate model, written from the spec, the ticket and the notes, on 30,000 random jobs. They had
  both shifts, stones longer than the panel, up to 14 openings, 0 to 3 decimals, and most had a trim.
  It agreed on the best offset, list, slivers, areas, joints, corners, order, plan and exit code. The
  owner's 15 cases pass too.
- The edges of each number, odd spellings of them, and missing, repeated or misplaced options.
- Files that were swapped, doubled, cut short, piped or not UTF-8, the report as input, and a closed
  output.
- The largest lengths, 9.3 million stones (12 s), 4,000 windows (2 s), and stepped arches and gables.

### For the owner to decide
README.md and NOTES.md allow each of these, but each could hurt a user. I saw them all. "The porch" is
examples/ashlar.pattern on examples/porch.wall.

1. **A piece can get less than its trim, with no warning** (NOTES.md, question 1). It takes nothing
   unusual. On the porch with `--order 5 --trim 20`, the 380 x 215 piece at 3240, 1480 is sawn to 390,
   and not 400. Its Notes are empty, and the heading still says `trim 20`. Should it be marked?
2. **The plan doesn't say which end has the trim, and a notch's place depends on that.** Take
   `panel 300 150`, `shift right 150`, `mortar 10` and `piece 0 0 290 140`, on `wall 550 140` with
   `door 200 0 100 60`, and `--offset 40 0 --order 5 --trim 10`. One line has Piece `250 x 140`, Saw to
   `260 x 140` and `notch 50 x 60 at 200, 0`. The left end is the cut one, so on the sawn stone the notch
   starts at 210. A sawyer who measures 200 from its left end takes 10 too much. Should the plan name
   the end?
3. **A slip in `mortar` hides a missing stone.** On the porch, write `mortar 100` for 10 and leave out
   `piece 200 75 390 65`. It's accepted, and lists 137 stones in place of 152. The only warning is 71
   places where four corners are said to meet.
4. **A wall file that's cut short can look whole.** Without its last two bytes, the porch has a window
   113 high, and 163 stones in place of 152. Should the report list the openings that it read?
5. **The recommended offset can have bad joints that another avoids.** Take `panel 900 300` and
   `mortar 10`, with two courses 140 high, of widths 140, 590, 140 and 140, 290, 290, 140. On
   `wall 290 290` with `sliver 50`, it recommends 750, 0, where four corners meet. `--offset 150 0` has
   no such place, and no sliver either.
6. **The search takes minutes for a finely stepped slope.** Take the example's pattern on
   `wall 6000 5400`, with a 45-degree gable from a height of 2400, drawn as level strips of opening on
   each side. That's about 470 stones. It takes 2 s in steps of 10 mm, 8 s in steps of 5, and 140 s in
   steps of 2, with nothing printed meanwhile. With `--offset`, that last takes under 0.1 s.
7. **A piece that would snap isn't always a sliver.** A 290 x 140 stone under `window 0 0 145 70` and
   `window 146 71 144 69` hangs by a slanting neck of 1.4 mm. It's listed as one sound piece.
8. **A little trim can cost a much larger stone** (NOTES.md, question 2). With sizes 290 x 140 and
   490 x 140, a piece of 285 with `--trim 10` has a 490 ordered for it alone.
