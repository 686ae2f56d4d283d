// Describes the space between rectangles, as a plumb line would find it.
import ./geometry { Rect }

// A stretch of the sweep line that no solid covers, and the x since which it's been the same. It
// has no height where two solids touch, so that each solid always has one below it and one above.
data Gap { bottom: Int, top: Int, since: Int }

type Sweep { gaps: List<Gap>, strips: List<Rect> = [] }

// Splits the part of `area` that the solids leave free into upright strips. Each strip runs from
// one solid or edge up to the next, and is as wide as it can be, so equal spaces give equal lists.
// The solids have to be inside the area, and mustn't overlap.
pub fn upright_strips(area: Rect, solids: [Rect]) -> List<Rect> {
  require solids.all(solid => area.contains(solid))

  var starting = copy solids, ending = copy solids, ended = 0
  starting.sort_by_int(solid => solid.left)
  ending.sort_by_int(solid => solid.right)

  var sweep = Sweep { gaps: [Gap { bottom: area.bottom, top: area.top, since: area.left }] }
  for solid in starting {
    while ending[ended].right <= solid.left {
      sweep.leave(ending[ended])
      ended += 1
    }

    sweep.enter(solid)
  }

  for solid in ending[ended..] { sweep.leave(solid) }
  sweep.close(0, area.right)
  widest(take sweep.strips)
}

fn Sweep.enter(edit self, solid: Rect) {
  index = @gaps.partition_point(gap => gap.bottom <= solid.bottom) - 1
  Gap { bottom, top, .. } = @gaps[index]
  if top < solid.top { panic("two solids overlap") }
  @close(index, solid.left)
  @gaps[index] = Gap { bottom, top: solid.bottom, since: solid.left }
  @gaps.insert(index + 1, Gap { bottom: solid.top, top, since: solid.left })
}

fn Sweep.leave(edit self, solid: Rect) {
  below = @gaps.partition_point(gap => gap.bottom <= solid.bottom) - 1
  @close(below, solid.right)
  @close(below + 1, solid.right)
  above = @gaps.remove(below + 1)
  @gaps[below] = Gap { bottom: @gaps[below].bottom, top: above.top, since: solid.right }
}

fn Sweep.close(edit self, index: Int, x: Int) {
  Gap { bottom, top, since } = @gaps[index]
  if bottom < top and since < x { @strips.push(Rect { left: since, bottom, right: x, top }) }
}

// Where one solid carries on from another, the sweep ends a strip and starts one just like it.
fn widest(take strips: List<Rect>) -> List<Rect> {
  strips.sort_by(strip => (strip.bottom, strip.top, strip.left))
  var merged = List<Rect>()
  for strip in strips {
    if merged.last() is some(last)
        and (last.bottom, last.top, last.right) == (strip.bottom, strip.top, strip.left) {
      merged[merged.size - 1] = Rect { ..strip, left: last.left }
    } else {
      merged.push(strip)
    }
  }

  merged
}
