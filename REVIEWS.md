# Reviews

## 2027-01-09, at commit 65bb15e

**No bug found.**

### What I tried
- A separate model, written from the spec, the ticket and the notes, on 30,000 random jobs. They had
  both shifts, stones longer than the panel, up to 14 openings, 0 to 3 decimals, and most had a trim.
  It agreed on the best offset, list, slivers, areas, joints, corners, order, plan and exit code. The
  owner's 15 cases pass too.
- The edges of each number, odd spellings of them, and missing, repeated or misplaced options.
- Files that were swapped, doubled, cut short, piped or not UTF-8, the report as input, and a closed
  output.
- The largest lengths, 9.3 million stones (12 s), 4,000 windows (2 s), and stepped arches and gables.

### For the owner to decide
README.md and NOTES.md allow each of these, but each could hurt a user. I saw them all. "The porch" is
examples/ashlar.pattern on examples/porch.wall.

1. **A piece can get less than its trim, with no warning** (NOTES.md, question 1). It takes nothing
   unusual. On the porch with `--order 5 --trim 20`, the 380 x 215 piece at 3240, 1480 is sawn to 390,
   and not 400. Its Notes are empty, and the heading still says `trim 20`. Should it be marked?
2. **The plan doesn't say which end has the trim, and a notch's place depends on that.** Take
   `panel 300 150`, `shift right 150`, `mortar 10` and `piece 0 0 290 140`, on `wall 550 140` with
   `door 200 0 100 60`, and `--offset 40 0 --order 5 --trim 10`. One line has Piece `250 x 140`, Saw to
   `260 x 140` and `notch 50 x 60 at 200, 0`. The left end is the cut one, so on the sawn stone the notch
   starts at 210. A sawyer who measures 200 from its left end takes 10 too much. Should the plan name
   the end?
3. **A slip in `mortar` hides a missing stone.** On the porch, write `mortar 100` for 10 and leave out
   `piece 200 75 390 65`. It's accepted, and lists 137 stones in place of 152. The only warning is 71
   places where four corners are said to meet.
4. **A wall file that's cut short can look whole.** Without its last two bytes, the porch has a window
   113 high, and 163 stones in place of 152. Should the report list the openings that it read?
5. **The recommended offset can have bad joints that another avoids.** Take `panel 900 300` and
   `mortar 10`, with two courses 140 high, of widths 140, 590, 140 and 140, 290, 290, 140. On
   `wall 290 290` with `sliver 50`, it recommends 750, 0, where four corners meet. `--offset 150 0` has
   no such place, and no sliver either.
6. **The search takes minutes for a finely stepped slope.** Take the example's pattern on
   `wall 6000 5400`, with a 45-degree gable from a height of 2400, drawn as level strips of opening on
   each side. That's about 470 stones. It takes 2 s in steps of 10 mm, 8 s in steps of 5, and 140 s in
   steps of 2, with nothing printed meanwhile. With `--offset`, that last takes under 0.1 s.
7. **A piece that would snap isn't always a sliver.** A 290 x 140 stone under `window 0 0 145 70` and
   `window 146 71 144 69` hangs by a slanting neck of 1.4 mm. It's listed as one sound piece.
8. **A little trim can cost a much larger stone** (NOTES.md, question 2). With sizes 290 x 140 and
   490 x 140, a piece of 285 with `--trim 10` has a 490 ordered for it alone.

## 2027-01-09, second review, at commit e60647d

**No bug found.** Point 11 comes nearest to one.

### What I tried
- The same job drawn in other ways, on 4,000 jobs of real size with uneven joints, pinwheels and up to
  8 openings. Moving the panel's edges, doubling the panel, adding whole panels to the shift, drawing
  each opening in three parts and shuffling the lines left the list, areas, joints, order and plan as
  they were. Mirroring the job, swapping x with y, or drawing it in metres left the fewest slivers and
  cuts as they were. Searching in thousandths never found fewer slivers, and once saved one cut.
- A separate program that tries every millimetre, on 500 of those jobs. It chose the same offset each
  time.
- Byte-order marks, tabs, no-break spaces, UTF-16, Latin-1, zero bytes, links, folders, odd file names
  and `--option=value`. Each was read rightly or refused. `3620.0000` is read as 3620, which is
  harmless, though NOTES.md says that four decimal places are refused.
- Patterns of random sizes: 3,000 stones with 300 windows (41 s and 3 GB, about as README.md says),
  40,000 stones in shuffled lines (14 s), and a panel that's one course of 100 m (5 s). A screen wall
  with 1,216 holes under 88 stones took 21 s, and `mortar 1000` for 10 took 14 s.

### For the owner to decide
The numbers go on from the first review's. I saw each of these, and the rules allow each.

9. **A piece that stops just short of the panel's edge parts its stone in two, with no warning.** Take
   README.md's small pattern (`panel 300 150`, `shift right 150`, `mortar 10`, `piece 0 0 190 140` and
   `piece 200 0 100 140`) on examples/porch.wall, with `--order 5`. It orders 146 stones of 290 x 140.
   Write 99.999 for the 100, as a drawing program might, and it orders 146 of 190 x 140 and 134 of
   99.999 x 140, with exit code 0. The gap of 0.001 is taken for a joint, since `mortar` only gives the
   widest one. Should a joint that's far thinner than `mortar` be refused?
10. **Stones that lap by 1 mm pass as a sound bond.** Take `panel 300 150`, `shift right 11`,
    `mortar 10` and `piece 0 0 290 140`, on examples/porch.wall. The joints run up the whole wall, each
    11 mm from the one below, and a mason would see them as running joints. The report has no long
    joint and no four corners, and the exit code is 0. With `shift right 10`, it lists 117 places where
    four corners meet. Should a wall's file state the least lap?
11. **One straight joint can be on two lines.** Take `panel 600 150`, `mortar 10` and
    `piece 0 0 590 140`, on `wall 1190 2400` with `sliver 60`, `longest-joint 450`,
    `window 195 300 400 300` and `window 595 1800 400 300`. The wall has one vertical joint, from x = 590
    to 600, and each window takes half of its width. The report counts 2, each 1800 long, with their
    feet at 590, 600 and at 595, 0. NOTES.md measures by plumb lines, and these are two of them, so I
    didn't count it as a bug. But README.md says that no long joint is listed twice, and a reader
    wouldn't expect this. Overlapping lines like these came up in 22 of 3,000 random jobs. Nothing is
    missed. Should they be one line, or should README.md say that they can be two?
12. **A piece that's notched round a door frame can get no trim.** On the porch with
    `--order 5 --trim 10`, the 390 x 215 piece at 1340, 1930 has `notch 100 x 140 at 0, 0` for the door's
    corner. It keeps its stone's full width, so it gets nothing, as the ticket says. If the frame is a
    few millimetres to the left, the piece comes up short of it. Should such a notch be sawn small?
13. **Low pieces can take twice the stone that they need.** Take point 9's first pattern on
    `wall 2990 60`, with `--order 5`. Its ten pieces are 60 high, and each takes a 290 x 140 stone,
    though five stones would give them in two rows. Any course that's cut low along a wall's top or
    foot is planned like this. Should the plan use a second row?

## What the owner decided
Points 1 and 2 led to the plan's notes `SHORT TRIM` and `trim 10 at left`, and points 3 and 9 to the
limit on thin joints. The others stand as built, and README.md now gives 10, 11 and 12.
