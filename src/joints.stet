// Finds the joints that masons avoid.
import ./geometry { Rect }

// Returns each vertical joint that's longer than `longest`, from left to right. A joint is as long
// as a plumb line can run in it, so two that are staggered by less than their width count as one.
pub fn long_joints(mortar: [Rect], longest: Int) -> List<Rect> {
  long = mortar.filter(strip => strip.height() > longest)
  by_left = long.group_by(strip => strip.left)
  by_right = long.group_by(strip => strip.right)

  // A joint with uneven sides is several strips. Those that lie along a longer one are part of it.
  long
    .filter(
      strip => not (is_along(strip, by_left, strip.right) or is_along(strip, by_right, strip.left))
    )
    .sorted_by(strip => (strip.left, strip.bottom))
}

fn is_along(strip: Rect, by_side: Map<Int, List<Rect>>, x: Int) -> Bool {
  beside = by_side.get(x) else return false
  beside.any(other => other.bottom <= strip.bottom and strip.top <= other.top)
}
