// Why the gaps between the stones around one panel show every thin joint, and no other.
part of thin_joints

spec fn is_thin_gap(stone: Rect, next: Rect, mortar: Int) -> Bool {
  0 < 5 * (next.left - stone.right) < mortar
    and max(stone.bottom, next.bottom) < min(stone.top, next.top)
}

spec fn has_thin_gap(stones: [Rect], mortar: Int) -> Bool {
  any stone in stones {
    any next in stones { is_thin_gap(stone, next, mortar) }
  }
}

spec fn are_transposed(stones: [Rect], turned: [Rect]) -> Bool {
  turned.size == stones.size
    and every index, stone in stones { turned[index] == stone.transposed() }
}

proof fn thin_gaps_are_joints(pattern: Pattern, stones: [Rect], turned: [Rect]) {
  require every stone in stones { is_whole_stone(pattern.repeat, pattern.drawn_pieces, stone) }
  require are_transposed(stones, turned)
  claim if has_thin_gap(stones, pattern.mortar) or has_thin_gap(turned, pattern.mortar) {
    has_thin_joint(pattern)
  }

  prove every i in 0..stones.size {
    every j in 0..stones.size {
      if is_thin_gap(stones[i], stones[j], pattern.mortar)
          or is_thin_gap(turned[i], turned[j], pattern.mortar) {
        has_thin_joint(pattern)
      }
    }
  } by {
    gap_is_a_joint(pattern, stones[i], stones[j])
  }
}

proof fn gap_is_a_joint(pattern: Pattern, stone: Rect, next: Rect) {
  require is_whole_stone(pattern.repeat, pattern.drawn_pieces, stone)
  require is_whole_stone(pattern.repeat, pattern.drawn_pieces, next)
  claim if is_thin_gap(stone, next, pattern.mortar)
      or is_thin_gap(stone.transposed(), next.transposed(), pattern.mortar) {
    has_thin_joint(pattern)
  }

  if is_thin_gap(stone, next, pattern.mortar) {
    at = Spot { x: stone.right - 1, y: max(stone.bottom, next.bottom) }
    width = next.left - stone.right
    prove is_thin_joint(pattern, at, width)
  } else if is_thin_gap(stone.transposed(), next.transposed(), pattern.mortar) {
    at = Spot { x: max(stone.left, next.left), y: stone.top - 1 }
    width = next.bottom - stone.top
    prove is_thin_joint(pattern, at, width)
  }
}

// The stones are whole, and cover all that's drawn within `mortar` of the panel.
spec fn surround_panel(pattern: Pattern, stones: [Rect]) -> Bool {
  (every stone in stones { is_whole_stone(pattern.repeat, pattern.drawn_pieces, stone) })
    and every at: Spot {
      if 0 <= at.x < pattern.repeat.width + pattern.mortar
          and 0 <= at.y < pattern.repeat.height + pattern.mortar
          and is_drawn(pattern.repeat, pattern.drawn_pieces, at) {
        any stone in stones { holds(stone, at) }
      }
    }
}

proof fn stones_surround_panel(pattern: Pattern, area: Rect, stones: [Rect]) {
  require area.left <= 0, area.right == pattern.repeat.width + pattern.mortar
  require area.bottom <= 0, area.top == pattern.repeat.height + pattern.mortar
  require every stone in stones { is_whole_stone(pattern.repeat, pattern.drawn_pieces, stone) }
  require every point: Point {
    if covers(area, point) {
      layers(stones, point) == Int(is_drawn(pattern.repeat, pattern.drawn_pieces, spot(point)))
    }
  }

  claim surround_panel(pattern, stones)

  prove every at: Spot {
    if holds(area, at) and is_drawn(pattern.repeat, pattern.drawn_pieces, at) {
      any stone in stones { holds(stone, at) }
    }
  } by {
    prove layers(stones, Point { x: at.x, y: at.y }) > 0
  }
}

proof fn thin_joints_are_gaps(pattern: Pattern, stones: [Rect], turned: [Rect]) {
  require surround_panel(pattern, stones), are_transposed(stones, turned)
  claim if has_thin_joint(pattern) {
    has_thin_gap(stones, pattern.mortar) or has_thin_gap(turned, pattern.mortar)
  }

  prove every at: Spot, width: Int {
    if is_thin_joint(pattern, at, width) {
      has_thin_gap(stones, pattern.mortar) or has_thin_gap(turned, pattern.mortar)
    }
  } by {
    joints_repeat(pattern, at, width)
    joint_is_a_gap(pattern, stones, turned, folded(pattern.repeat, at), width)
  }
}

proof fn joints_repeat(pattern: Pattern, at: Spot, width: Int) {
  require is_thin_joint(pattern, at, width)
  claim is_thin_joint(pattern, folded(pattern.repeat, at), width)

  (repeat, home) = (pattern.repeat, folded(pattern.repeat, at))
  folds_by_a_repeat(repeat, at)
  repeats_fold_alike(repeat, Spot { ..at, x: at.x + 1 }, Spot { ..home, x: home.x + 1 })
  repeats_fold_alike(repeat, Spot { ..at, y: at.y + 1 }, Spot { ..home, y: home.y + 1 })
  repeats_fold_alike(
    repeat,
    Spot { ..at, x: at.x + 1 + width },
    Spot { ..home, x: home.x + 1 + width },
  )
  repeats_fold_alike(
    repeat,
    Spot { ..at, y: at.y + 1 + width },
    Spot { ..home, y: home.y + 1 + width },
  )
}

proof fn joint_is_a_gap(pattern: Pattern, stones: [Rect], turned: [Rect], at: Spot, width: Int) {
  require surround_panel(pattern, stones), are_transposed(stones, turned)
  require 0 <= at.x < pattern.repeat.width, 0 <= at.y < pattern.repeat.height
  require is_thin_joint(pattern, at, width)
  claim has_thin_gap(stones, pattern.mortar) or has_thin_gap(turned, pattern.mortar)

  i = stones.find_where(stone => holds(stone, at)) else -1
  (right, above) = (Spot { ..at, x: at.x + 1 }, Spot { ..at, y: at.y + 1 })
  if is_joint(pattern, at, right, Spot { ..at, x: at.x + 1 + width }) {
    j = stones.find_where(stone => holds(stone, Spot { ..at, x: at.x + 1 + width })) else -1
    prove not holds(stones[i], right) and not holds(stones[j], right)
  } else {
    j = stones.find_where(stone => holds(stone, Spot { ..at, y: at.y + 1 + width })) else -1
    prove not holds(stones[i], above) and not holds(stones[j], above)
  }
}
