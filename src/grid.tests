// A slow model of a laid wall, on squared paper. It starts from the designer's stones, and looks at
// one square at a time.
import ./geometry { Point, Rect }
import ./samples { Job, squares_of }

pub type Square = outside | opening | mortar | stone(Int)

pub data Grid { width: Int, height: Int, stones: List<Rect>, squares: List<Square> }

pub data Patch { stone: Rect, squares: List<(Int, Int)> }

pub fn Grid.new(job: Job) -> Grid {
  (width, height) = (job.wall.face.right, job.wall.face.top)
  stones = job.drawing.stones_on(Rect(job.offset.x, job.offset.y, width, height))
    .map(stone => stone.moved(Point { x: -job.offset.x, y: -job.offset.y }))
  var grid = Grid { width, height, stones, squares: List.filled(width * height, Square.mortar) }
  for index, stone in stones { grid.paint(stone, :stone(index)) }
  for opening in job.wall.openings { grid.paint(opening, :opening) }
  grid
}

fn Grid.paint(edit self, rect: Rect, square: Square) {
  for x in max(rect.left, 0)..min(rect.right, @width) {
    for y in max(rect.bottom, 0)..min(rect.top, @height) { @squares[y * @width + x] = square }
  }
}

pub fn Grid.at(self, x: Int, y: Int) -> Square {
  if 0 <= x < @width and 0 <= y < @height { @squares[y * @width + x] } else { :outside }
}

// The first square of the run of like squares through x, y, and the one after its last.
pub fn Grid.upright_run(self, x: Int, y: Int) -> (Int, Int) {
  var bottom = y, top = y
  while @at(x, bottom - 1) == @at(x, y) { bottom -= 1 }
  while @at(x, top) == @at(x, y) { top += 1 }
  (bottom, top)
}

fn Grid.level_run_length(self, x: Int, y: Int) -> Int {
  var left = x, right = x
  while @at(left - 1, y) == @at(x, y) { left -= 1 }
  while @at(right, y) == @at(x, y) { right += 1 }
  right - left
}

// Finds the pieces by flooding.
pub fn Grid.patches(self) -> List<Patch> {
  var patches = List<Patch>(), is_seen = List.filled(@squares.size, false)
  for start, square in @squares {
    :stone(index) = square else continue
    var squares = List<(Int, Int)>(), pending: List<(Int, Int)> = [(start % @width, start / @width)]
    while pending.pop() is some((x, y)) {
      if @at(x, y) != square or is_seen[y * @width + x] { continue }
      is_seen[y * @width + x] = true
      squares.push((x, y))
      pending.extend([(x - 1, y), (x + 1, y), (x, y - 1), (x, y + 1)])
    }

    if squares.size > 0 { patches.push(Patch { stone: @stones[index], squares }) }
  }

  patches
}

pub fn Patch.is_cut(self) -> Bool { @squares.size < @stone.area() }

pub fn Grid.is_sliver(self, patch: Patch, least: Int) -> Bool {
  patch.squares.any(((x, y)) => {
    (bottom, top) = @upright_run(x, y)
    width = @level_run_length(x, y)
    (top - bottom < least and top - bottom < patch.stone.height())
      or (width < least and width < patch.stone.width())
  })
}

// A piece as a cutting list has to describe it.
pub data Described {
  squares: List<(Int, Int)>,  // From its own bottom left, sorted.
  cut_from: (Int, Int)?,      // Its stone's width and height, unless it's whole.
  is_sliver: Bool,
}

// How many pieces there are of each kind.
pub fn Grid.piece_counts(self, sliver: Int) -> Map<Described, Int> {
  var counts = Map<Described, Int>()
  for patch in @patches() {
    left = patch.squares.map(square => square.0).sorted()[0]
    bottom = patch.squares.map(square => square.1).sorted()[0]
    counts.increment(Described {
      squares: patch.squares.map(((x, y)) => (x - left, y - bottom)).sorted(),
      cut_from: if patch.is_cut() { (patch.stone.width(), patch.stone.height()) } else { none },
      is_sliver: @is_sliver(patch, sliver),
    })
  }

  counts
}

// The squares of an outline that its notches leave, sorted.
pub fn uncut_squares(width: Int, height: Int, notches: [Rect]) -> List<(Int, Int)> {
  squares_of(Rect(0, 0, width, height))
    .filter(((x, y)) => not notches.any(notch => notch.overlaps(Rect(x, y, 1, 1))))
}
