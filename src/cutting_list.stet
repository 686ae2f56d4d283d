// Counts the pieces that are alike.
import ./geometry { Point, Rect }
import ./piece { Piece }

// What the yard needs to know of a piece. Each rectangle is measured from the piece's bottom left.
pub data Shape {
  outline: Rect,
  notches: List<Rect>,
  cut_from: Rect?,  // The size of the pattern's stone, unless the piece is all of it.
  is_sliver: Bool,
}

pub data Item { shape: Shape, count: Int }

// Whole stones come first, and then cut pieces, each from the highest and widest down.
pub fn cutting_list(pieces: [Piece], sliver: Int) -> List<Item> {
  claim result.sum(item => item.count) == pieces.size

  var counts = Map<Shape, Int>()
  for piece in pieces { counts.increment(shape_of(piece, sliver)) }

  var items = counts.map((shape, count) => Item { shape, count })
  items.sort_by(item => item.shape.order())
  items
}

fn shape_of(piece: Piece, sliver: Int) -> Shape {
  outline = piece.outline()
  to_origin = Point { x: -outline.left, y: -outline.bottom }
  Shape {
    outline: outline.moved(to_origin),
    notches: piece.notches().map(notch => notch.moved(to_origin)),
    cut_from: if piece.is_whole() {
      none
    } else {
      Rect(0, 0, piece.stone.width(), piece.stone.height())
    },
    is_sliver: piece.is_sliver(sliver),
  }
}

fn Shape.order(self) -> (Bool, Int, Int, Int, Int, Int) {
  stone = @cut_from else @outline
  (@cut_from is not none, -@outline.top, -@outline.right, @notches.size, -stone.top, -stone.right)
}

pub fn Shape.area(self) -> Int { @outline.area() - @notches.sum(notch => notch.area()) }
