// Finds the vertical joints that are longer than the masons allow.
import ./geometry { Rect }

spec fn is_long(strip: Rect, longest: Int) -> Bool { strip.top - strip.bottom > longest }

// Whether the strip has a longer one at its side for all of its length.
spec fn lies_along(strip: Rect, other: Rect) -> Bool {
  (other.left == strip.right or other.right == strip.left) and outruns(other, strip)
}

spec fn outruns(other: Rect, strip: Rect) -> Bool {
  other.bottom <= strip.bottom
    and strip.top <= other.top
    and (other.bottom < strip.bottom or strip.top < other.top)
}

// Returns each vertical joint that's longer than `longest`, from left to right. A joint is as long
// as a plumb line can run in it, so two that are staggered by less than their width count as one.
pub fn long_joints(mortar: [Rect], longest: Int) -> List<Rect> {
  claim every strip: Rect {
    result.has(strip)
      == (mortar.has(strip)
        and is_long(strip, longest)
        and not any other in mortar { lies_along(strip, other) })
  }

  // A wall with a long joint is never passed as having none.
  claim (result.size > 0) == any strip in mortar { is_long(strip, longest) }

  long = mortar.filter(strip => strip.height() > longest)
  by_left = long.group_by(strip => strip.left)
  by_right = long.group_by(strip => strip.right)
  prove every x: Int, strip: Rect {
    (by_left.get(x) is some(group) and group.has(strip)) == (long.has(strip) and strip.left == x)
  }

  prove every x: Int, strip: Rect {
    (by_right.get(x) is some(group) and group.has(strip)) == (long.has(strip) and strip.right == x)
  }

  // A joint with uneven sides is several strips. Those that lie along a longer one are part of it.
  var joints = List<Rect>()
  for at, strip in long {
    invariant every joint: Rect {
      joints.has(joint)
        == (long[..at].has(joint) and not any other in long { lies_along(joint, other) })
    }

    if not (is_along(strip, by_left, strip.right) or is_along(strip, by_right, strip.left)) {
      joints.push(strip)
    }
  }

  joints.sort_by(strip => (strip.left, strip.bottom))
  spec top = tallest(mortar)
  prove if any strip in mortar { is_long(strip, longest) } {
    top is some(strip) and joints.has(strip)
  }

  joints
}

spec fn tallest(strips: [Rect]) -> Rect? {
  claim if result is some(strip) {
    strips.has(strip)
      and every other in strips { other.top - other.bottom <= strip.top - strip.bottom }
  } else {
    strips.size == 0
  }

  last = strips.last() else return none
  before = tallest(strips[..strips.size - 1]) else return last
  if last.top - last.bottom > before.top - before.bottom { last } else { before }
}

fn is_along(strip: Rect, by_side: Map<Int, List<Rect>>, x: Int) -> Bool {
  claim result == (by_side.get(x) is some(beside) and any other in beside { outruns(other, strip) })

  beside = by_side.get(x) else return false
  beside.any(
    other => other.bottom <= strip.bottom
      and strip.top <= other.top
      and other.height() > strip.height()
  )
}
