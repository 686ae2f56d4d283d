// Counts the pieces that are alike.
import ./geometry { Dimensions, Point, Rect, Spot, covers, holds, is_outline, is_size_of, layers }
import ./piece { Piece, is_thin_cut }

// What the yard needs to know of a piece.
pub data Shape {
  size: Dimensions,       // That of its outline.
  notches: List<Rect>,    // Measured from its bottom left.
  cut_from: Dimensions?,  // The size of the pattern's stone, unless the piece is all of it.
  is_sliver: Bool,
}

pub data Item { shape: Shape, count: Int }

// Whether the yard, by cutting this shape, would get this piece.
pub spec fn describes(shape: Shape, piece: Piece, sliver: Int) -> Bool {
  opaque
  (any outline: Rect {
    is_outline(outline, piece.parts)
      and is_size_of(shape.size, outline)
      and leaves(shape.notches, outline, piece.parts)
  })
    and (if shape.cut_from is some(size) {
      is_size_of(size, piece.stone) and piece.parts != [piece.stone]
    } else {
      piece.parts == [piece.stone]
    })
    and if piece.parts is [part] { shape.is_sliver == is_thin_cut(part, piece.stone, sliver) }
}

// The notches, which are measured from the outline's corner, take just what isn't in the parts.
spec fn leaves(notches: [Rect], outline: Rect, parts: [Rect]) -> Bool {
  every point: Point {
    from_corner = Spot { x: point.x - outline.left, y: point.y - outline.bottom }
    notches.count(notch => holds(notch, from_corner)) + layers(parts, point)
      == Int(covers(outline, point))
  }
}

// Whole stones come first, and then cut pieces, each from the highest and widest down.
pub fn cutting_list(pieces: [Piece], sliver: Int) -> List<Item> {
  claim result.all_distinct(item => item.shape)

  // Each piece has a shape that describes it, and each line counts the pieces that have its shape.
  claim any shapes: List<Shape> {
    shapes.size == pieces.size
      and (every index, piece in pieces { describes(shapes[index], piece, sliver) })
      and (every shape in shapes {
        any item in result { item.shape == shape }
      })
      and every item in result { item.count > 0 and item.count == shapes.count_of(item.shape) }
  }

  var counts = Map<Shape, Int>()
  spec var seen: List<Shape> = []
  for at, piece in pieces {
    invariant seen.size == at
      and every index in 0..at { describes(seen[index], pieces[index], sliver) }
    invariant every shape in seen { counts.has(shape) }
    invariant every shape, count in counts { count > 0 and count == seen.count_of(shape) }

    shape = shape_of(piece, sliver)
    counts.increment(shape)
    spec seen = seen + [shape]
  }

  var items = counts.map((shape, count) => Item { shape, count })
  items.sort_by(item => item.shape.sort_key())
  items
}

pub fn shape_of(piece: Piece, sliver: Int) -> Shape {
  claim describes(result, piece, sliver)

  outline = piece.outline()
  Shape {
    size: outline.size(),
    notches: piece.notches().map(notch => notch.measured_from(outline.origin())),
    cut_from: if piece.is_whole() { none } else { piece.stone.size() },
    is_sliver: piece.is_sliver(sliver),
  }
}

fn Shape.sort_key(self) -> (Bool, Int, Int, Int, Int, Int) {
  stone = @cut_from else @size
  (@cut_from is not none, -@size.height, -@size.width, @notches.size, -stone.height, -stone.width)
}

pub fn Shape.area(self) -> Int { @size.area() - @notches.sum(notch => notch.area()) }
