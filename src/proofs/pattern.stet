// Why following the pieces across the panel's edges finds whole stones.
part of pattern

// Whether piece `next`, in the copy of the panel that's `step` away, runs on from piece `index`.
spec fn is_contact(repeat: Repeat, pieces: [Rect], index: Int, next: Int, step: Spot) -> Bool {
  0 <= index < pieces.size
    and 0 <= next < pieces.size
    and is_repeat(repeat, step)
    and not (step.x == 0 and step.y == 0)
    and meets(pieces[index], pieces[next], step)
}

proof fn contact_is_mutual(repeat: Repeat, pieces: [Rect], index: Int, next: Int, step: Spot) {
  require is_contact(repeat, pieces, index, next, step)
  claim is_contact(repeat, pieces, next, index, Spot { x: -step.x, y: -step.y })

  repeats_combine(repeat, Spot { x: 0, y: 0 }, step)
}

// No piece outside the set runs on from one inside it.
spec fn is_closed(repeat: Repeat, pieces: [Rect], members: Set<Int>) -> Bool {
  every index in 0..pieces.size {
    every next in 0..pieces.size {
      every step: Spot {
        if members.has(index) and is_contact(repeat, pieces, index, next, step) {
          members.has(next)
        }
      }
    }
  }
}

spec fn are_placed(repeat: Repeat, pieces: [Rect], moves: Map<Int, Point>) -> Bool {
  every index, move in moves { 0 <= index < pieces.size and is_repeat(repeat, spot(move)) }
}

// Each piece that runs on from this one has been put in its place beside it.
spec fn is_followed(repeat: Repeat, pieces: [Rect], moves: Map<Int, Point>, index: Int) -> Bool {
  every next in 0..pieces.size {
    every step: Spot {
      if is_contact(repeat, pieces, index, next, step) {
        moves.get(index) is some(from)
          and moves.get(next) is some(to)
          and spot(to) == plus(spot(from), step)
      }
    }
  }
}

spec fn is_assembled(repeat: Repeat, pieces: [Rect], moves: Map<Int, Point>) -> Bool {
  are_placed(repeat, pieces, moves)
    and every index, _ in moves { is_followed(repeat, pieces, moves, index) }
}
