// Joints that are far thinner than `mortar`, which come from a slip in a piece or in `mortar`.
part proofs/thin_joints

import ./geometry { Point, Rect, Spot, covers, holds, layers, spot }
import ./pattern { Pattern, is_drawn, is_whole_stone }
import ./repeat { folded, folds_by_a_repeat, repeats_fold_alike }

// Somewhere in the endless drawing, a level or plumb line leaves stone, and is in stone again after
// less than a fifth of `mortar`.
pub spec fn has_thin_joint(pattern: Pattern) -> Bool {
  opaque
  any at: Spot, width: Int { is_thin_joint(pattern, at, width) }
}

spec fn is_thin_joint(pattern: Pattern, at: Spot, width: Int) -> Bool {
  opaque
  0 < 5 * width < pattern.mortar
    and (is_joint(pattern, at, Spot { ..at, x: at.x + 1 }, Spot { ..at, x: at.x + 1 + width })
      or is_joint(pattern, at, Spot { ..at, y: at.y + 1 }, Spot { ..at, y: at.y + 1 + width }))
}

spec fn is_joint(pattern: Pattern, before: Spot, within: Spot, after: Spot) -> Bool {
  is_drawn(pattern.repeat, pattern.drawn_pieces, before)
    and not is_drawn(pattern.repeat, pattern.drawn_pieces, within)
    and is_drawn(pattern.repeat, pattern.drawn_pieces, after)
}

// The pieces on the joint's two sides are positions in the drawing's list, and may be the same.
pub data ThinJoint { width: Int, first_piece: Int, last_piece: Int }

// Returns none unless some joint is less than a fifth of `mortar`.
pub fn thinnest_joint(pattern: Pattern) -> ThinJoint? {
  claim (result is not none) == has_thin_joint(pattern)

  area = pattern.repeat.panel().grown(pattern.mortar)
  stones = pattern.stones_on(area)
  proof stones_surround_panel(pattern, area, stones)
  level = thin_gaps(stones, pattern.mortar)
  turned = stones.map(stone => stone.transposed())
  plumb = thin_gaps(turned, pattern.mortar)
  proof thin_gaps_are_joints(pattern, stones, turned)
  proof thin_joints_are_gaps(pattern, stones, turned)
  gaps = level + plumb.map(gap => gap.transposed())
  thinnest = try gaps.min_by(gap => gap.width)
  (a, b) = (piece_at(pattern, thinnest.before), piece_at(pattern, thinnest.after))
  ThinJoint { width: thinnest.width, first_piece: min(a, b), last_piece: max(a, b) }
}

// A line's last point in one stone, its first in the next, and the mortar between them.
data ThinGap { before: Point, after: Point, width: Int }

fn ThinGap.transposed(self) -> ThinGap {
  ThinGap { ..self, before: @before.transposed(), after: @after.transposed() }
}

// Returns the gap from each stone to the nearest on its right, if that's too thin.
fn thin_gaps(stones: [Rect], mortar: Int) -> List<ThinGap> {
  claim (result.size > 0) == has_thin_gap(stones, mortar)

  by_left = stones.sorted_by(stone => stone.left)
  var gaps = List<ThinGap>()
  for at, stone in stones {
    invariant (gaps.size > 0) == any done in stones[..at] {
      any next in stones { is_thin_gap(done, next, mortar) }
    }

    if thin_gap_after(stone, by_left, mortar) is some(gap) { gaps.push(gap) }
  }

  gaps
}

fn thin_gap_after(stone: Rect, by_left: [Rect], mortar: Int) -> ThinGap? {
  proved require every later in 0..by_left.size {
    every earlier in 0..later { by_left[earlier].left <= by_left[later].left }
  }

  claim (result is not none) == any next in by_left { is_thin_gap(stone, next, mortar) }

  for index in by_left.partition_point(other => other.left <= stone.right)..by_left.size {
    next = by_left[index]
    (width, y) = (next.left - stone.right, max(stone.bottom, next.bottom))
    if not is_too_thin(width, mortar) { break }  // The rest are no nearer.
    if y < min(stone.top, next.top) {
      return ThinGap {
        before: Point { x: stone.right - 1, y },
        after: Point { x: next.left, y },
        width,
      }
    }
  }

  none
}

// A joint has to be at least a fifth of `mortar`. Multiplying keeps the fifth from being rounded.
fn is_too_thin(width: Int, mortar: Int) -> Bool { 5 * width < mortar }

fn piece_at(pattern: Pattern, point: Point) -> Int {
  home = pattern.repeat.in_panel(point)
  pattern.drawn_pieces.find_where(piece => piece.contains(Rect(home.x, home.y, 1, 1)))
    else panic("a stone is drawn all over")
}
