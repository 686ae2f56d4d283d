// A slow model of the yard, which follows the rules for sawing and ordering word for word. It
// starts from the squared paper and the designer's stones.
import ./geometry { Rect }
import ./grid { Grid, Patch }
import ./samples { Job }

// The sample stones are a few squares wide, so these run from no kerf to one that parts most
// pieces.
pub type Kerf = Int where 0 <= it <= 4

pub data Sawn { width: Int, height: Int, patches: List<Patch> }

pub fn outline_of(patch: Patch) -> Rect {
  xs = patch.squares.map(square => square.0).sorted()
  ys = patch.squares.map(square => square.1).sorted()
  Rect { left: xs[0], bottom: ys[0], right: xs[xs.size - 1] + 1, top: ys[ys.size - 1] + 1 }
}

fn holds(width: Int, height: Int, patches: [Patch], kerf: Int) -> Bool {
  outlines = patches.map(patch => outline_of(patch))
  outlines.all(outline => outline.height() <= height)
    and outlines.sum(outline => outline.width()) + kerf * (outlines.size - 1) <= width
}

pub fn saw(job: Job, kerf: Int) -> List<Sawn> {
  in_turn = Grid(job).patches().filter(patch => patch.is_cut()).sorted_by(patch => {
    outline = outline_of(patch)
    (-outline.height(), -outline.width(), outline.bottom, outline.left)
  })

  var started = List<Sawn>()
  for patch in in_turn {
    earliest = started.find_where(on => holds(on.width, on.height, on.patches + [patch], kerf))
    if earliest is some(index) {
      started[index].patches.push(patch)
    } else {
      (width, height) = (patch.stone.width(), patch.stone.height())
      started.push(Sawn { width, height, patches: [patch] })
    }
  }

  started.map(sawn => {
    fitting =
      job.drawing.stones.filter(stone => holds(stone.width(), stone.height(), sawn.patches, kerf))
    least = fitting.filter(stone => fitting.all(other => stone.area() <= other.area()))
    narrowest = least.min_by(stone => stone.width()) else panic("it fitted when it was started")
    Sawn { ..sawn, width: narrowest.width(), height: narrowest.height() }
  })
}

// The order's rows, each with a width, a height, and the stones whole, to cut, spare and in all.
pub fn order_rows(job: Job, kerf: Int, percent: Int) -> List<List<Int>> {
  whole = Grid(job).patches().filter(patch => not patch.is_cut())
  sawn = saw(job, kerf)
  sizes = Set.of(job.drawing.stones.map(stone => (stone.height(), stone.width())))
  var rows = List<List<Int>>()
  for (height, width) in reverse sizes.keys().sorted() {
    laid = whole.count(patch => patch.stone.width() == width and patch.stone.height() == height)
    to_cut = sawn.count(stone => stone.width == width and stone.height == height)
    var spare = 0
    while spare * 100 < (laid + to_cut) * percent { spare += 1 }
    if laid + to_cut > 0 {
      rows.push([width, height, laid, to_cut, spare, laid + to_cut + spare])
    }
  }

  rows
}

// The squares that are laid, wasted, spare and ordered.
pub fn order_areas(job: Job, kerf: Int, percent: Int) -> List<Int> {
  rows = order_rows(job, kerf, percent)
  [
    Grid(job).squares.count(square => square is :stone(_)),
    saw(job, kerf).sum(sawn => sawn.width * sawn.height - sawn.patches.sum(on => on.squares.size)),
    rows.sum(row => row[0] * row[1] * row[4]),
    rows.sum(row => row[0] * row[1] * row[5]),
  ]
}
