// What's true of the sweep line as it moves.
part of gaps

// From the area's bottom to its top, the line runs through a gap, a solid, a gap and so on.
spec fn alternate(area: Rect, gaps: [Gap], crossed: [Rect]) -> Bool {
  gaps.size == crossed.size + 1
    and gaps[0].bottom == area.bottom
    and gaps[crossed.size].top == area.top
    and (every gap in gaps { gap.bottom <= gap.top })
    and (every upper in 0..gaps.size {
      every lower in 0..upper { gaps[lower].top < gaps[upper].bottom }
    })
    and every index, solid in crossed {
      gaps[index].top == solid.bottom
        and gaps[index + 1].bottom == solid.top
        and solid.left <= gaps[index].since
        and solid.left <= gaps[index + 1].since
    }
}

// A solid or the area's edge runs all along the strip's bottom, and all along its top.
spec fn is_capped(area: Rect, solids: [Rect], strip: Rect) -> Bool {
  opaque
  every at: Spot {
    if strip.left <= at.x < strip.right and (at.y == strip.bottom - 1 or at.y == strip.top) {
      at.y == area.bottom - 1 or at.y == area.top or any solid in solids { holds(solid, at) }
    }
  }
}

// The line can move on to x without going backward, or past the end of a solid.
spec fn is_at(sweep: Sweep, x: Int) -> Bool {
  (every gap in sweep.gaps { gap.since <= x }) and every solid in sweep.crossed { x <= solid.right }
}

spec fn is_open_over(gap: Gap, point: Point) -> Bool {
  gap.since <= point.x and gap.bottom <= point.y < gap.top
}

// How many strips, gaps and solids on the line would cover a point, if the last two never ended.
spec fn reaching(sweep: Sweep, point: Point) -> Int {
  layers(sweep.strips, point)
    + sweep.gaps.count(gap => is_open_over(gap, point))
    + sweep.crossed.count(solid => solid.left <= point.x and solid.bottom <= point.y < solid.top)
}

spec fn has_swept(sweep: Sweep, entered: [Rect], left: [Rect]) -> Bool {
  (every solid: Rect {
    sweep.crossed.count_of(solid) == entered.count_of(solid) - left.count_of(solid)
  })
    and every point: Point {
      reaching(sweep, point) + layers(left, point)
        == Int(sweep.area.left <= point.x and sweep.area.bottom <= point.y < sweep.area.top)
    }
}

// No solid on the line ends before the next in `ending`, which is on the line unless it has yet to
// start.
proof fn first_to_end(sweep: Sweep, starting: [Rect], started: Int, ending: [Rect], ended: Int) {
  require 0 <= started <= starting.size, 0 <= ended < ending.size
  require every solid: Rect { starting.count_of(solid) == ending.count_of(solid) }
  require every j in 0..starting.size {
    every i in 0..j { starting[i].left <= starting[j].left }
  }

  require every j in 0..ending.size {
    every i in 0..j { ending[i].right <= ending[j].right }
  }

  require has_swept(sweep, starting[..started], ending[..ended])
  claim every solid in sweep.crossed { ending[ended].right <= solid.right }
  claim if started == starting.size or ending[ended].right <= starting[started].left {
    sweep.crossed.has(ending[ended])
  }

  prove every solid: Rect {
    sweep.crossed.count_of(solid) + starting[started..].count_of(solid)
      == ending[ended..].count_of(solid)
  }
}

proof fn capped_strips_are_unbroken(area: Rect, solids: [Rect], strips: [Rect]) {
  require every point: Point {
    layers(strips, point) + layers(solids, point) == Int(covers(area, point))
  }

  require every strip in strips { is_capped(area, solids, strip) }
  claim are_unbroken(strips)

  prove every line: Rect {
    if line.right == line.left + 1 and every point: Point {
      if covers(line, point) { layers(strips, point) > 0 }
    } {
      any strip in strips { strip.contains(line) }
    }
  } by {
    foot = Point { x: line.left, y: line.bottom }
    if strips.first_where(strip => covers(strip, foot)) is some(strip) {
      above = Point { x: line.left, y: strip.top }
      prove is_capped(area, solids, strip)
      prove strip.top == area.top
        or any solid in solids { holds(solid, Spot { x: above.x, y: above.y }) }
      prove layers(strips, above) == 0
    }
  }
}
