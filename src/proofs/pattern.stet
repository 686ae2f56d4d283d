// Why following the pieces across the panel's edges finds whole stones.
part of pattern

// Whether piece `next`, in the copy of the panel that's `step` away, runs on from piece `index`.
spec fn is_contact(repeat: Repeat, pieces: [Rect], index: Int, next: Int, step: Spot) -> Bool {
  0 <= index < pieces.size
    and 0 <= next < pieces.size
    and is_repeat(repeat, step)
    and not (step.x == 0 and step.y == 0)
    and meets(pieces[index], pieces[next], step)
}

proof fn contact_is_mutual(repeat: Repeat, pieces: [Rect], index: Int, next: Int, step: Spot) {
  require is_contact(repeat, pieces, index, next, step)
  claim is_contact(repeat, pieces, next, index, Spot { x: -step.x, y: -step.y })

  repeats_combine(repeat, Spot { x: 0, y: 0 }, step)
}

// No piece outside the set runs on from one inside it.
spec fn is_closed(repeat: Repeat, pieces: [Rect], members: Set<Int>) -> Bool {
  every index in 0..pieces.size {
    every next in 0..pieces.size {
      every step: Spot {
        if members.has(index) and is_contact(repeat, pieces, index, next, step) {
          members.has(next)
        }
      }
    }
  }
}

spec fn are_placed(repeat: Repeat, pieces: [Rect], moves: Map<Int, Point>) -> Bool {
  every index, move in moves { 0 <= index < pieces.size and is_repeat(repeat, spot(move)) }
}

// Each piece that runs on from this one has been put in its place beside it.
spec fn is_followed(repeat: Repeat, pieces: [Rect], moves: Map<Int, Point>, index: Int) -> Bool {
  every next in 0..pieces.size {
    every step: Spot {
      if is_contact(repeat, pieces, index, next, step) {
        moves.get(index) is some(from)
          and moves.get(next) is some(to)
          and spot(to) == plus(spot(from), step)
      }
    }
  }
}

spec fn is_assembled(repeat: Repeat, pieces: [Rect], moves: Map<Int, Point>) -> Bool {
  are_placed(repeat, pieces, moves)
    and every index, _ in moves { is_followed(repeat, pieces, moves, index) }
}

// The moved pieces are inside the stone, and fill it.
spec fn is_made_of(stone: Rect, pieces: [Rect], moves: Map<Int, Point>) -> Bool {
  (every index, move in moves {
    0 <= index < pieces.size
      and stone.left <= pieces[index].left + move.x
      and pieces[index].right + move.x <= stone.right
      and stone.bottom <= pieces[index].bottom + move.y
      and pieces[index].top + move.y <= stone.top
  })
    and every at: Spot {
      if holds(stone, at) {
        any index, move in moves {
          0 <= index < pieces.size and holds(pieces[index], minus(at, spot(move)))
        }
      }
    }
}

spec fn is_sound(repeat: Repeat, pieces: [Rect], moves: Map<Int, Point>, stone: Rect) -> Bool {
  are_apart(repeat, pieces)
    and is_assembled(repeat, pieces, moves)
    and is_made_of(stone, pieces, moves)
}

// The piece that a spot is a repeat of, or -1 for mortar.
spec fn piece_under(repeat: Repeat, pieces: [Rect], at: Spot) -> Int {
  opaque

  claim if is_drawn(repeat, pieces, at) {
    0 <= result < pieces.size and holds(pieces[result], folded(repeat, at))
  } else {
    result == -1
  }

  home = folded(repeat, at)
  pieces.find_where(piece => holds(piece, home)) else -1
}

// A spot is in the stone just when it's in one of the stone's pieces, in the right repeat.
proof fn spot_of_stone(
  repeat: Repeat,
  pieces: [Rect],
  moves: Map<Int, Point>,
  stone: Rect,
  at: Spot,
) {
  require is_sound(repeat, pieces, moves, stone)
  claim holds(stone, at)
    == (moves.get(piece_under(repeat, pieces, at)) is some(move)
      and at == plus(folded(repeat, at), spot(move)))

  prove every index, move in moves {
    if holds(pieces[index], minus(at, spot(move))) {
      folded(repeat, at) == minus(at, spot(move)) and piece_under(repeat, pieces, at) == index
    }
  } by {
    folds_to(repeat, at, minus(at, spot(move)))
  }
}

// If the drawing shows stone next to a spot of the stone, that's in the stone too.
proof fn stone_runs_on(
  repeat: Repeat,
  pieces: [Rect],
  moves: Map<Int, Point>,
  stone: Rect,
  at: Spot,
  near: Spot,
) {
  require is_sound(repeat, pieces, moves, stone), holds(stone, at), is_drawn(repeat, pieces, near)
  require (at.x - near.x).abs() + (at.y - near.y).abs() == 1
  claim holds(stone, near)

  spot_of_stone(repeat, pieces, moves, stone, at)
  (index, next) = (piece_under(repeat, pieces, at), piece_under(repeat, pieces, near))
  (from, to) = (minus(at, folded(repeat, at)), minus(near, folded(repeat, near)))
  repeats_combine(repeat, to, from)
  prove meets(pieces[index], pieces[next], minus(to, from))
  prove if from == to {
    index == next
  } else {
    is_contact(repeat, pieces, index, next, minus(to, from))
  }

  prove is_followed(repeat, pieces, moves, index)
}

proof fn stone_is_whole(repeat: Repeat, pieces: [Rect], moves: Map<Int, Point>, stone: Rect) {
  require is_sound(repeat, pieces, moves, stone)
  claim is_whole_stone(repeat, pieces, stone)

  prove every at: Spot {
    if is_beside(stone, at) and is_drawn(repeat, pieces, at) { holds(stone, at) }
  } by {
    inside = Spot {
      x: min(max(at.x, stone.left), stone.right - 1),
      y: min(max(at.y, stone.bottom), stone.top - 1),
    }

    stone_runs_on(repeat, pieces, moves, stone, inside, at)
  }
}

proof fn stone_repeats_over_its_pieces(
  repeat: Repeat,
  pieces: [Rect],
  moves: Map<Int, Point>,
  stone: Rect,
  at: Spot,
) {
  require is_sound(repeat, pieces, moves, stone)
  claim repeats_over(repeat, stone, at) == moves.has(piece_under(repeat, pieces, at))

  prove every own: Spot {
    if holds(stone, own) and folded(repeat, own) == folded(repeat, at) {
      moves.has(piece_under(repeat, pieces, at))
    }
  } by {
    spot_of_stone(repeat, pieces, moves, stone, own)
  }

  if moves.get(piece_under(repeat, pieces, at)) is some(move) {
    placed = plus(folded(repeat, at), spot(move))
    folds_to(repeat, placed, folded(repeat, at))
  }
}

// The stones so far are whole, and are made of just the pieces that have been joined.
spec fn is_joined(repeat: Repeat, pieces: [Rect], joined: Set<Int>, stones: [Rect]) -> Bool {
  is_closed(repeat, pieces, joined)
    and (every stone in stones { is_whole_stone(repeat, pieces, stone) })
    and are_counted_once(repeat, stones)
    and every at: Spot {
      joined.has(piece_under(repeat, pieces, at))
        == any stone in stones { repeats_over(repeat, stone, at) }
    }
}

proof fn adding_a_stone(
  repeat: Repeat,
  pieces: [Rect],
  joined: Set<Int>,
  stones: [Rect],
  moves: Map<Int, Point>,
  stone: Rect,
  after: Set<Int>,
) {
  require is_joined(repeat, pieces, joined, stones), is_sound(repeat, pieces, moves, stone)
  require every index, _ in moves { not joined.has(index) }
  require every index: Int { after.has(index) == (joined.has(index) or moves.has(index)) }
  claim is_joined(repeat, pieces, after, stones + [stone])

  stone_is_whole(repeat, pieces, moves, stone)
  prove is_closed(repeat, pieces, after)
  prove every at: Spot {
    repeats_over(repeat, stone, at) == moves.has(piece_under(repeat, pieces, at))
  } by {
    stone_repeats_over_its_pieces(repeat, pieces, moves, stone, at)
  }

  prove every a: Spot, b: Spot {
    if holds(stone, a) and holds(stone, b) and folded(repeat, a) == folded(repeat, b) { a == b }
  } by {
    spot_of_stone(repeat, pieces, moves, stone, a)
    spot_of_stone(repeat, pieces, moves, stone, b)
  }

  prove every at: Spot {
    if holds(stone, at) {
      every other in stones { not repeats_over(repeat, other, at) }
    }
  }

  prove are_counted_once(repeat, stones + [stone])
}

spec fn is_bed(repeat: Repeat, mortar: Int, pieces: [Rect], bed: Rect) -> Bool {
  every at: Spot {
    if holds(bed, at) { is_near_stone(repeat, mortar, pieces, at) }
  }
}

proof fn piece_makes_a_bed(
  repeat: Repeat,
  mortar: Int,
  pieces: [Rect],
  piece: Rect,
  move: Spot,
  bed: Rect,
) {
  require are_apart(repeat, pieces), pieces.has(piece), is_repeat(repeat, move), mortar > 0
  require bed.left == piece.left + move.x, bed.right == piece.right + mortar + move.x
  require bed.bottom == piece.bottom + move.y, bed.top == piece.top + mortar + move.y
  claim is_bed(repeat, mortar, pieces, bed)

  prove every at: Spot {
    if holds(bed, at) { is_near_stone(repeat, mortar, pieces, at) }
  } by {
    home = Spot { x: min(at.x - move.x, piece.right - 1), y: min(at.y - move.y, piece.top - 1) }
    folds_to(repeat, plus(home, move), home)
  }
}

proof fn nearness_repeats(repeat: Repeat, mortar: Int, pieces: [Rect], at: Spot) {
  require is_near_stone(repeat, mortar, pieces, folded(repeat, at))
  claim is_near_stone(repeat, mortar, pieces, at)

  move = minus(at, folded(repeat, at))
  prove every near: Spot {
    if is_drawn(repeat, pieces, near) { is_drawn(repeat, pieces, plus(near, move)) }
  } by {
    repeats_fold_alike(repeat, plus(near, move), near)
  }
}

proof fn repeat_is_whole(repeat: Repeat, pieces: [Rect], stone: Rect, move: Spot, moved: Rect) {
  require is_whole_stone(repeat, pieces, stone),
    is_repeat(repeat, move),
    is_moved(stone, move, moved)
  claim is_whole_stone(repeat, pieces, moved)

  prove every at: Spot {
    is_drawn(repeat, pieces, at) == is_drawn(repeat, pieces, minus(at, move))
  } by {
    repeats_fold_alike(repeat, at, minus(at, move))
  }
}

proof fn one_repeat_over_each_spot(
  pattern: Pattern,
  index: Int,
  area: Rect,
  moves: [Point],
  at: Spot,
) {
  require 0 <= index < pattern.stones.size, holds(area, at)
  require every move: Spot {
    times_listed(moves, move)
      == Int(is_repeat(pattern.repeat, move) and lands_on(pattern.stones[index], move, area))
  }

  claim moves.count(move => holds(pattern.stones[index], minus(at, spot(move))))
    == Int(repeats_over(pattern.repeat, pattern.stones[index], at))

  (repeat, stone) = (pattern.repeat, pattern.stones[index])
  prove every move in moves { folded(repeat, minus(at, spot(move))) == folded(repeat, at) } by {
    repeats_fold_alike(repeat, at, minus(at, spot(move)))
  }

  prove every own: Spot {
    if holds(stone, own) and folded(repeat, own) == folded(repeat, at) {
      moves.count(move => holds(stone, minus(at, spot(move)))) == 1
    }
  } by {
    repeats_fold_alike(repeat, at, own)
    only = minus(at, own)
    count_same(
      moves,
      move => holds(stone, minus(at, spot(move))),
      move => move.x == only.x and move.y == only.y,
    )
  }
}
