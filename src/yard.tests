// A slow model of the yard, which follows the rules for sawing and ordering word for word. It
// starts from the squared paper and the designer's stones.
import ./geometry { Rect }
import ./grid { Grid, Patch }
import ./samples { Job }

// The sample stones are a few squares wide, so these run from no kerf to one that parts most
// pieces.
pub type Kerf = Int where 0 <= it <= 4

// These run from no trim to one that's too much for most stones.
pub type AskedTrim = Int where 0 <= it <= 8

pub data Sawn { width: Int, height: Int, patches: List<Patch> }

pub fn outline_of(patch: Patch) -> Rect {
  xs = patch.squares.map(square => square.0).sorted()
  ys = patch.squares.map(square => square.1).sorted()
  Rect { left: xs[0], bottom: ys[0], right: xs[xs.size - 1] + 1, top: ys[ys.size - 1] + 1 }
}

pub fn sawn_width(job: Job, patch: Patch, trim: Int) -> Int {
  outline = outline_of(patch)
  if outline.width() == patch.stone.width() { return outline.width() }

  // What no stone has room for is given up, a square at a time.
  tall_enough = job.drawing.stones.filter(stone => stone.height() >= outline.height())
  var width = outline.width() + trim
  while tall_enough.all(stone => stone.width() < width) { width -= 1 }
  width
}

// What the plan has to say of a piece after `SLIVER`, with one word standing for all its notches.
pub fn notes_on(job: Job, patch: Patch, trim: Int) -> List<Text> {
  outline = outline_of(patch)
  due = if outline.width() < patch.stone.width() { trim } else { 0 }
  extra = sawn_width(job, patch, trim) - outline.width()
  var notes = List<Text>()
  if extra < due { notes.push("SHORT TRIM") }
  if patch.squares.size == outline.area() { return notes }

  notes.push("notch")
  reaches_right = patch.squares.any(((x, _)) => x == patch.stone.right - 1)
  if extra > 0 {
    notes.push("trim {extra} at {if reaches_right { "left" } else { "right" }}")
  }

  notes
}

fn holds(job: Job, width: Int, height: Int, patches: [Patch], kerf: Int, trim: Int) -> Bool {
  patches.all(patch => outline_of(patch).height() <= height)
    and patches.sum(patch => sawn_width(job, patch, trim)) + kerf * (patches.size - 1) <= width
}

pub fn saw(job: Job, kerf: Int, trim: Int) -> List<Sawn> {
  in_turn = Grid(job).patches().filter(patch => patch.is_cut()).sorted_by(patch => {
    outline = outline_of(patch)
    (-outline.height(), -sawn_width(job, patch, trim), outline.bottom, outline.left)
  })

  var started = List<Sawn>()
  for patch in in_turn {
    earliest =
      started.find_where(on => holds(job, on.width, on.height, on.patches + [patch], kerf, trim))
    if earliest is some(index) {
      started[index].patches.push(patch)
    } else {
      (width, height) = (patch.stone.width(), patch.stone.height())
      started.push(Sawn { width, height, patches: [patch] })
    }
  }

  started.map(sawn => {
    fitting = job.drawing.stones.filter(
      stone => holds(job, stone.width(), stone.height(), sawn.patches, kerf, trim)
    )
    least = fitting.filter(stone => fitting.all(other => stone.area() <= other.area()))
    narrowest = least.min_by(stone => stone.width()) else panic("some stone holds the pieces")
    Sawn { ..sawn, width: narrowest.width(), height: narrowest.height() }
  })
}

// The order's rows, each with a width, a height, and the stones whole, to cut, spare and in all.
pub fn order_rows(job: Job, kerf: Int, trim: Int, percent: Int) -> List<List<Int>> {
  whole = Grid(job).patches().filter(patch => not patch.is_cut())
  sawn = saw(job, kerf, trim)
  sizes = Set.of(job.drawing.stones.map(stone => (stone.height(), stone.width())))
  var rows = List<List<Int>>()
  for (height, width) in reverse sizes.keys().sorted() {
    laid = whole.count(patch => patch.stone.width() == width and patch.stone.height() == height)
    to_cut = sawn.count(stone => stone.width == width and stone.height == height)
    var spare = 0
    while spare * 100 < (laid + to_cut) * percent { spare += 1 }
    if laid + to_cut > 0 {
      rows.push([width, height, laid, to_cut, spare, laid + to_cut + spare])
    }
  }

  rows
}

// The squares that are laid, wasted, spare and ordered.
pub fn order_areas(job: Job, kerf: Int, trim: Int, percent: Int) -> List<Int> {
  rows = order_rows(job, kerf, trim, percent)
  [
    Grid(job).squares.count(square => square is :stone(_)),
    saw(job, kerf, trim)
      .sum(sawn => sawn.width * sawn.height - sawn.patches.sum(on => on.squares.size)),
    rows.sum(row => row[0] * row[1] * row[4]),
    rows.sum(row => row[0] * row[1] * row[5]),
  ]
}

test "the samples have pieces with all the notes at once, with the trim at either end" {
  var seen = Set<Text>()
  for job in List.filled_by(200, seed => samples.job(u32(seed))) {
    model = Grid(job)
    for patch in model.patches().filter(each => model.is_sliver(each, job.wall.limits.sliver)) {
      seen.add(notes_on(job, patch, 3).join("; "))
    }
  }

  expect seen.has("SHORT TRIM; notch; trim 1 at {each("left", "right")}")
}
