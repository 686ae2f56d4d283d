// Chooses the starting offset.
//
// Trying each offset would mean laying the wall some million times. But as the pattern slides, what
// a stone costs only changes at a few lines, where a cut begins or becomes a sliver. So each
// stone's costs are drawn as zones on a map of offsets, the maps are folded into one panel, and a
// sweep finds the cheapest point. The answer is the one that trying them all would give.
import ./cheapest { Cost, Zone, cheapest_point }
import ./gaps { upright_strips }
import ./geometry { Dimensions, Point, Rect }
import ./layout { stone_limit }
import ./length
import ./pattern { Pattern }
import ./wall { Wall }

// Returns the offset with the fewest slivers, and of those the one with the fewest cut pieces. It's
// in the panel, and has no more decimal places than the drawings do.
pub fn best_offset(pattern: Pattern, wall: Wall) -> Point {
  proved require pattern.most_stones_on(wall.face) <= stone_limit

  step = step_of(pattern, wall)
  panel = pattern.repeat.panel()
  var folded = List<Zone>()
  for size, stones in pattern.stones.group_by(stone => stone.size()) {
    for zone in Slider { size, step }.zones(wall) {
      for stone in stones {
        area = zone.area.moved(stone.origin())
        for move in pattern.repeat.moves_onto(area, panel) {
          part = area.moved(move).intersection(panel) else panic("the move lands on the panel")
          folded.push(Zone { area: part, cost: zone.cost })
        }
      }
    }
  }

  cheapest_point(panel, folded)
}

// One in the last decimal place that any length in the drawings uses. The mortar and the longest
// joint decide no cut, but they show how finely the masons measure.
fn step_of(pattern: Pattern, wall: Wall) -> Int {
  (:right(shift) | :up(shift)) = pattern.repeat.shift
  var lengths: List<Int> = [shift, pattern.mortar, wall.limits.sliver, wall.limits.longest_joint]
  for rect in pattern.stones + wall.openings + [pattern.repeat.panel(), wall.face] {
    lengths.extend([rect.left, rect.bottom, rect.right, rect.top])
  }

  var step = length.unit
  while lengths.any(measure => measure % step != 0) { step /= 10 }
  step
}

// A stone at the pattern's origin, which slides over the wall as the offset changes by steps.
data Slider { size: Dimensions, step: Int }

// Returns the offsets at which the stone is cut, with what it costs there.
fn Slider.zones(self, wall: Wall) -> List<Zone> {
  on_wall = Rect {
    left: -wall.face.right,
    bottom: -wall.face.top,
    right: @size.width,
    top: @size.height,
  }

  var cells = Map<Cost, List<Rect>>()
  @divide(on_wall, wall, edit cells)

  // The gaps between the gaps between the cells cover the same offsets, in far fewer rectangles.
  var zones = List<Zone>()
  for cost, alike in cells {
    for area in upright_strips(on_wall, upright_strips(on_wall, alike)) {
      zones.push(Zone { area, cost })
    }
  }

  zones
}

// Halves a range of offsets until the cost is the same all over each cell.
fn Slider.divide(self, offsets: Rect, wall: Wall, edit cells: Map<Cost, List<Rect>>) {
  swept = Rect {
    left: -offsets.right,
    bottom: -offsets.top,
    right: @size.width - offsets.left,
    top: @size.height - offsets.bottom,
  }

  near = wall.near(swept)
  xs = @turning_points(near, @size.width, rect => (rect.left, rect.right))
    .filter(x => offsets.left < x < offsets.right)
  ys = @turning_points(near, @size.height, rect => (rect.bottom, rect.top))
    .filter(y => offsets.bottom < y < offsets.top)

  if xs.size > ys.size {
    middle = xs[xs.size / 2]
    @divide(Rect { ..offsets, right: middle }, near, edit cells)
    @divide(Rect { ..offsets, left: middle }, near, edit cells)
  } else if ys.size > 0 {
    middle = ys[ys.size / 2]
    @divide(Rect { ..offsets, top: middle }, near, edit cells)
    @divide(Rect { ..offsets, bottom: middle }, near, edit cells)
  } else {
    pieces = near.cut(Rect(-offsets.left, -offsets.bottom, @size.width, @size.height))
    cost = Cost {
      slivers: pieces.count(piece => piece.is_sliver(wall.limits.sliver)),
      cuts: pieces.count(piece => not piece.is_whole()),
    }

    if cost != Cost {} { cells.get_or_insert(cost, []).push(offsets) }
  }
}

// The offsets along one direction that may cost something other than the one a step before. `span`
// is the stone's in that direction, and `sides` gives a rectangle's.
fn Slider.turning_points(self, wall: Wall, span: Int, sides: fn(Rect) -> (Int, Int)) -> List<Int> {
  // Going that way, the masonry starts at the wall's near side and after each opening.
  (wall_start, wall_end) = sides(wall.face)
  starts = wall.openings.map(opening => sides(opening).1) + [wall_start]
  ends = wall.openings.map(opening => sides(opening).0) + [wall_end]

  // An edge is `offset + edge` deep in the stone. It begins to cut one step in, and stops at
  // `span`. In between, what's kept before an end stops being thin, and what's kept after a start
  // turns thin.
  thin = min(wall.limits.sliver, span)
  var points = List<Int>()
  for edge in ends { points.extend([@step - edge, thin - edge, span - edge]) }
  for edge in starts {
    points.extend([@step - edge, span - thin + @step - edge, span - edge])
  }

  points.sort()
  points.dedup()
  points
}
