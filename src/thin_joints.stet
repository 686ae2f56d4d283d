// Joints that are far thinner than `mortar`, which come from a slip in a piece or in `mortar`.
import ./geometry { Spot }
import ./pattern { Pattern, is_drawn }

// Somewhere in the endless drawing, a level or plumb line leaves stone, and is in stone again after
// less than a fifth of `mortar`.
pub spec fn has_thin_joint(pattern: Pattern) -> Bool {
  opaque
  any at: Spot, width: Int {
    0 < 5 * width < pattern.mortar
      and (is_joint(pattern, at, Spot { ..at, x: at.x + 1 }, Spot { ..at, x: at.x + 1 + width })
        or is_joint(pattern, at, Spot { ..at, y: at.y + 1 }, Spot { ..at, y: at.y + 1 + width }))
  }
}

spec fn is_joint(pattern: Pattern, before: Spot, within: Spot, after: Spot) -> Bool {
  is_drawn(pattern.repeat, pattern.pieces, before)
    and not is_drawn(pattern.repeat, pattern.pieces, within)
    and is_drawn(pattern.repeat, pattern.pieces, after)
}
