// Describes the space between rectangles, as a plumb line would find it.
part proofs/gaps

import ./geometry { Point, Rect, Spot, covers, holds, layers }

// A stretch of the sweep line that no solid covers, and the x since which it's been the same. It
// has no height where two solids touch, so that each solid always has one below it and one above.
data Gap { bottom: Int, top: Int, since: Int }

type Sweep {
  gaps: List<Gap>,
  strips: List<Rect> = [],
  area: ProofOnly<Rect>,
  solids: ProofOnly<List<Rect>>,
  crossed: ProofOnly<List<Rect>> = proof_only([]),  // The solids on the line, from the bottom up.
}
  claim alternate(@area, @gaps, @crossed)
  claim every solid in @crossed { @solids.has(solid) }
  claim every strip in @strips { is_capped(@area, @solids, strip) }

// A plumb line that runs through strips all the way is in just one of them, so a strip's height is
// the whole length of its gap.
pub spec fn are_unbroken(strips: [Rect]) -> Bool {
  opaque
  every line: Rect {
    if line.right == line.left + 1 and every point: Point {
      if covers(line, point) { layers(strips, point) > 0 }
    } {
      any strip in strips { strip.contains(line) }
    }
  }
}

// Splits the part of `area` that the solids leave free into upright strips. Each strip runs from
// one solid or edge up to the next, and is as wide as it can be, so equal spaces give equal lists.
// The solids have to be inside the area, and mustn't overlap.
pub fn upright_strips(area: Rect, solids: [Rect]) -> List<Rect> {
  require solids.all(solid => area.contains(solid))
  claim every point: Point {
    layers(result, point) + layers(solids, point) == Int(covers(area, point))
  }

  claim are_unbroken(result)

  var starting = copy solids, ending = copy solids, ended = 0
  starting.sort_by_int(solid => solid.left)
  ending.sort_by_int(solid => solid.right)

  var sweep = Sweep {
    gaps: [Gap { bottom: area.bottom, top: area.top, since: area.left }],
    area: proof_only(area),
    solids: proof_only(solids),
  }

  for started, solid in starting {
    invariant has_swept(sweep, starting[..started], ending[..ended])

    while ending[ended].right <= solid.left {
      invariant every gap in sweep.gaps {
        gap.since <= solid.left and (ended == ending.size or gap.since <= ending[ended].right)
      }

      proof first_to_end(sweep, starting, started, ending, ended)
      sweep.leave(ending[ended])
      ended += 1
    }

    proof first_to_end(sweep, starting, started, ending, ended)
    sweep.enter(solid)
  }

  for last in ended..ending.size {
    invariant every gap in sweep.gaps {
      gap.since <= area.right and (last == ending.size or gap.since <= ending[last].right)
    }

    proof first_to_end(sweep, starting, starting.size, ending, last)
    sweep.leave(ending[last])
  }

  prove sweep.crossed.size == 0 by {
    if sweep.crossed.size > 0 { prove sweep.crossed.count_of(sweep.crossed[0]) > 0 }
  }

  sweep.close(0, area.right)
  strips = widest(take sweep.strips, proof_only(area), proof_only(solids))
  proof capped_strips_are_unbroken(area, solids, strips)
  strips
}

fn Sweep.enter(edit self, solid: Rect) {
  proved require @solids.has(solid) and is_at(self, solid.left)
  claim @area == old @area
    and @solids == old @solids
    and every gap in @gaps { gap.since <= solid.left }
  claim every other: Rect {
    @crossed.count_of(other) == (old @crossed).count_of(other) + Int(other == solid)
  }

  claim every point: Point { reaching(self, point) == reaching(old self, point) }

  index = @gaps.partition_point(gap => gap.bottom <= solid.bottom) - 1
  Gap { bottom, top, .. } = @gaps[index]
  if top < solid.top { panic("two solids overlap") }
  @close(index, solid.left)
  @gaps[index] = Gap { bottom, top: solid.bottom, since: solid.left }
  @gaps.insert(index + 1, Gap { bottom: solid.top, top, since: solid.left })
  @crossed = proof_only(@crossed[..index] + [solid] + @crossed[index..])
}

fn Sweep.leave(edit self, solid: Rect) {
  proved require @crossed.has(solid) and is_at(self, solid.right)
  claim @area == old @area
    and @solids == old @solids
    and every gap in @gaps { gap.since <= solid.right }
  claim every other: Rect {
    @crossed.count_of(other) == (old @crossed).count_of(other) - Int(other == solid)
  }

  claim every point: Point {
    reaching(self, point) == reaching(old self, point) - Int(covers(solid, point))
  }

  below = @gaps.partition_point(gap => gap.bottom <= solid.bottom) - 1
  prove 0 <= below < @crossed.size and @crossed[below] == solid
  @close(below, solid.right)
  @close(below + 1, solid.right)
  above = @gaps.remove(below + 1)
  @gaps[below] = Gap { bottom: @gaps[below].bottom, top: above.top, since: solid.right }
  @crossed = proof_only(@crossed.without(below))
}

fn Sweep.close(edit self, index: Int, x: Int) {
  proved require 0 <= index < @gaps.size and is_at(self, x)
  claim identical(self, Sweep { ..old self, strips: @strips })
  claim every point: Point {
    layers(@strips, point)
      == layers(old @strips, point) + Int(is_open_over(@gaps[index], point) and point.x < x)
  }

  Gap { bottom, top, since } = @gaps[index]
  if bottom < top and since < x { @strips.push(Rect { left: since, bottom, right: x, top }) }
}

// Where one solid carries on from another, the sweep ends a strip and starts one just like it.
fn widest(
  take strips: List<Rect>,
  area: ProofOnly<Rect>,
  solids: ProofOnly<List<Rect>>,
) -> List<Rect> {
  proved require every strip in strips { is_capped(area, solids, strip) }
  claim every point: Point { layers(result, point) == layers(old strips, point) }
  claim every strip in result { is_capped(area, solids, strip) }

  strips.sort_by(strip => (strip.bottom, strip.top, strip.left))
  var merged = List<Rect>()
  for at, strip in strips {
    invariant every point: Point { layers(merged, point) == layers(strips[..at], point) }
    invariant every wide in merged { is_capped(area, solids, wide) }

    if merged.last() is some(last)
        and (last.bottom, last.top, last.right) == (strip.bottom, strip.top, strip.left) {
      merged[merged.size - 1] = Rect { ..strip, left: last.left }
    } else {
      merged.push(strip)
    }
  }

  merged
}
