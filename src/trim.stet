// Decides how much wider a cut piece is sawn, for the mason to trim on site.
//
// Throughout, `piece` is the finished piece's outline, `stone` is what the cutting list says it's
// cut from, `sizes` are the pattern's, and `asked` is the length that was given with --trim.
import ./geometry { Dimensions, Rect }

pub type End = left | right

pub data Trim {
  saw_width: Int,  // The piece's width, with any extra.
  end: End,        // Where the extra is.
  is_short: Bool,  // Whether it gets less extra than it's due.
}

// The stone is large enough for the piece, and is one of the sizes.
pub spec fn comes_from(piece: Dimensions, stone: Dimensions, sizes: [Dimensions]) -> Bool {
  piece.width <= stone.width and piece.height <= stone.height and sizes.has(stone)
}

// One of the sizes is this wide or wider, and is tall enough for the piece.
pub spec fn has_stone_for(piece: Dimensions, width: Int, sizes: [Dimensions]) -> Bool {
  any size in sizes { width <= size.width and piece.height <= size.height }
}

// A piece that's narrower than its stone is sawn wider by what was asked, and any other isn't. It
// only gets less if no size could give it more, and just then it's marked as short.
pub spec fn is_trim_for(
  trim: Trim,
  piece: Dimensions,
  stone: Dimensions,
  sizes: [Dimensions],
  asked: Int,
) -> Bool {
  extra = trim.saw_width - piece.width
  if piece.width < stone.width {
    (extra == asked or (extra < asked and not has_stone_for(piece, trim.saw_width + 1, sizes)))
      and trim.is_short == (extra < asked)
  } else {
    extra == 0 and not trim.is_short
  }
}

// The piece and its stone are in their places on the wall.
pub fn Trim.new(piece: Rect, stone: Rect, sizes: [Dimensions], asked: Int) -> Trim {
  require asked >= 0
  claim (result.end is :left) == (piece.right == stone.right)
  claim if comes_from(piece.size(), stone.size(), sizes) {
    is_trim_for(result, piece.size(), stone.size(), sizes, asked)
  }

  claim if comes_from(piece.size(), stone.size(), sizes) {
    piece.width() <= result.saw_width and has_stone_for(piece.size(), result.saw_width, sizes)
  }

  due = if piece.width() < stone.width() { asked } else { 0 }
  wanted = Dimensions(piece.width() + due, piece.height())
  saw_width = available_width(wanted, stone.size(), sizes)
  Trim {
    saw_width,
    end: if piece.right == stone.right { :left } else { :right },
    is_short: saw_width < wanted.width,
  }
}

// As much of the wanted width as the piece's own stone has, or any size that's tall enough.
fn available_width(wanted: Dimensions, stone: Dimensions, sizes: [Dimensions]) -> Int {
  var widest = stone.width
  for size in sizes {
    if widest >= wanted.width { break }
    if size.height >= wanted.height { widest = max(widest, size.width) }
  }

  min(wanted.width, widest)
}
