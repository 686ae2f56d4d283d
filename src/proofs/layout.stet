// Why the pieces of different stones never touch.
part of layout

proof fn cut_pieces_are_within(pieces: [Piece], stone: Rect) {
  require every piece in pieces { piece.stone == stone }
  require every point: Point {
    covers(stone, point) or pieces.sum(piece => layers(piece.parts, point)) == 0
  }

  claim every piece in pieces { is_within_its_stone(piece) }

  prove every piece in pieces { is_within_its_stone(piece) } by {
    prove every part in piece.parts { stone.contains(part) } by {
      part_is_counted(pieces, piece, part, Point { x: part.left, y: part.bottom })
      part_is_counted(pieces, piece, part, Point { x: part.right - 1, y: part.top - 1 })
    }
  }
}

proof fn part_is_counted(pieces: [Piece], piece: Piece, part: Rect, point: Point) {
  require pieces.has(piece), piece.parts.has(part), covers(part, point)
  claim pieces.sum(each => layers(each.parts, point)) > 0
}

proof fn stay_separate(pieces: [Piece], added: [Piece], stone: Rect) {
  require are_separate(pieces), are_separate(added)
  require every piece in added { piece.stone == stone and is_within_its_stone(piece) }
  require every point: Point {
    if pieces.sum(piece => layers(piece.parts, point)) > 0 {
      not covers(stone, point) and not is_beside(stone, spot(point))
    }
  }

  claim are_separate(pieces + added)

  prove every piece in pieces {
    every other in added { is_clear_of(piece, other) }
  } by {
    prove every part in piece.parts {
      every inner: Rect {
        if stone.contains(inner) { not share_an_edge(part, inner) }
      }
    } by {
      nearest = Point {
        x: min(max(stone.left, part.left), part.right - 1),
        y: min(max(stone.bottom, part.bottom), part.top - 1),
      }

      part_is_counted(pieces, piece, part, nearest)
    }
  }
}
