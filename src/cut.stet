// The pieces of a wall that have to be sawn, each with its trim.
import ./cutting_list { Shape, describes, shape_of }
import ./geometry { Dimensions, Point, Rect, is_outline }
import ./piece { Piece }
import ./trim { Trim, comes_from, has_stone_for, is_trim_for }

// A shape may be that of a whole stone, but a cut's never is.
pub data Cut {
  shape: Shape,       // The finished piece.
  stone: Dimensions,  // What the cutting list says it's cut from. The plan may choose another size.
  place: Point,       // Where its outline's bottom left corner goes on the wall.
  trim: Trim,
} where shape.cut_from == stone

pub fn Cut.saw_size(self) -> Dimensions { Dimensions(@trim.saw_width, @shape.size.height) }

// Whether a mason who cuts this shape, and sets it in this place, gets this piece of the wall.
spec fn makes(cut: Cut, piece: Piece, sliver: Int) -> Bool {
  describes(cut.shape, piece, sliver) and any outline: Rect {
    is_outline(outline, piece.parts)
      and cut.place == outline.origin()
      and (cut.trim.end is :left) == (outline.right == piece.stone.right)
  }
}

spec fn cut_pieces(pieces: [Piece]) -> [Piece] {
  pieces.filter(piece => piece.parts != [piece.stone])
}

// There's one cut for each piece that isn't a whole stone, and no other.
pub spec fn are_cuts_of(cuts: [Cut], pieces: [Piece], sliver: Int) -> Bool {
  cuts.size == cut_pieces(pieces).size
    and every index, cut in cuts { makes(cut, cut_pieces(pieces)[index], sliver) }
}

// The piece is sawn wide enough for its place, but not too wide for every size.
pub spec fn is_sawable(cut: Cut, sizes: [Dimensions]) -> Bool {
  comes_from(cut.shape.size, cut.stone, sizes)
    and cut.shape.size.width <= cut.trim.saw_width
    and has_stone_for(cut.shape.size, cut.trim.saw_width, sizes)
}

pub fn cuts_of(pieces: [Piece], sliver: Int, sizes: [Dimensions], asked_trim: Int) -> List<Cut> {
  require asked_trim >= 0
  claim are_cuts_of(result, pieces, sliver)
  claim every cut in result {
    if comes_from(cut.shape.size, cut.stone, sizes) {
      is_sawable(cut, sizes) and is_trim_for(cut.trim, cut.shape.size, cut.stone, sizes, asked_trim)
    }
  }

  var cuts = List<Cut>()
  for piece in pieces {
    if piece.is_whole() { continue }
    outline = piece.outline()
    cuts.push(Cut {
      shape: shape_of(piece, sliver),
      stone: piece.stone.size(),
      place: outline.origin(),
      trim: Trim(outline, piece.stone, sizes, asked_trim),
    })
  }

  cuts
}
