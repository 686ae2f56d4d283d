// Points, sizes and upright rectangles. x runs to the right, and y runs upward.

// A place, or the move that leads there from 0, 0.
pub data Point { x: Int, y: Int }

pub fn Point.moved(self, by: Point) -> Point { Point { x: @x + by.x, y: @y + by.y } }

// The move that undoes this one.
pub fn Point.reversed(self) -> Point { Point { x: -@x, y: -@y } }

// A width and a height, with no place. Stet's own `Size` is a count.
pub data Dimensions { width: Int, height: Int } where width > 0 and height > 0

pub fn Dimensions.new(width: Int, height: Int) -> Dimensions { Dimensions { width, height } }
pub fn Dimensions.area(self) -> Int { @width * @height }

// Covers the points with left <= x < right and bottom <= y < top, so it's never empty, and two
// rectangles that only touch have no point in common.
pub data Rect { left: Int, bottom: Int, right: Int, top: Int } where left < right and bottom < top

pub fn Rect.new(x: Int, y: Int, width: Int, height: Int) -> Rect {
  require width > 0 and height > 0

  Rect { left: x, bottom: y, right: x + width, top: y + height }
}

pub fn Rect.origin(self) -> Point { Point { x: @left, y: @bottom } }
pub fn Rect.width(self) -> Int { @right - @left }
pub fn Rect.height(self) -> Int { @top - @bottom }
pub fn Rect.area(self) -> Int { @width() * @height() }
pub fn Rect.size(self) -> Dimensions { Dimensions(@width(), @height()) }

pub fn Rect.moved(self, by: Point) -> Rect {
  Rect { left: @left + by.x, bottom: @bottom + by.y, right: @right + by.x, top: @top + by.y }
}

// The same rectangle, as it's seen if `corner` is called 0, 0.
pub fn Rect.measured_from(self, corner: Point) -> Rect { @moved(corner.reversed()) }

// Swaps x with y, so that code that's written for one direction can serve the other.
pub fn Point.transposed(self) -> Point { Point { x: @y, y: @x } }

pub fn Rect.transposed(self) -> Rect {
  Rect { left: @bottom, bottom: @left, right: @top, top: @right }
}

pub fn Rect.grown(self, margin: Int) -> Rect {
  Rect {
    left: @left - margin,
    bottom: @bottom - margin,
    right: @right + margin,
    top: @top + margin,
  }
}

pub fn Rect.contains(self, other: Rect) -> Bool {
  @left <= other.left and other.right <= @right and @bottom <= other.bottom and other.top <= @top
}

// Whether the two share a length of edge. A shared corner isn't enough.
pub fn Rect.touches(self, other: Rect) -> Bool {
  shared_width = min(@right, other.right) - max(@left, other.left)
  shared_height = min(@top, other.top) - max(@bottom, other.bottom)
  (shared_width == 0 and shared_height > 0) or (shared_height == 0 and shared_width > 0)
}

pub fn Rect.overlaps(self, other: Rect) -> Bool {
  @left < other.right and other.left < @right and @bottom < other.top and other.bottom < @top
}

pub fn Rect.intersection(self, other: Rect) -> Rect? {
  if not @overlaps(other) { return none }

  Rect {
    left: max(@left, other.left),
    bottom: max(@bottom, other.bottom),
    right: min(@right, other.right),
    top: min(@top, other.top),
  }
}

// Whether it's the smallest rectangle that contains them all.
pub spec fn is_outline(outline: Rect, rects: [Rect]) -> Bool {
  (every rect in rects { outline.contains(rect) })
    and (any rect in rects { rect.left == outline.left })
    and (any rect in rects { rect.bottom == outline.bottom })
    and (any rect in rects { rect.right == outline.right })
    and (any rect in rects { rect.top == outline.top })
}

pub fn bounds(rects: [Rect]) -> Rect {
  require not rects.is_empty()
  claim is_outline(result, rects)

  var outline = rects[0]
  for rect in rects {
    outline = Rect {
      left: min(outline.left, rect.left),
      bottom: min(outline.bottom, rect.bottom),
      right: max(outline.right, rect.right),
      top: max(outline.top, rect.top),
    }
  }

  outline
}

// A point or a move in a claim, where numbers have no limit.
pub spec data Spot { x: Int, y: Int }

pub spec fn spot(point: Point) -> Spot { Spot { x: point.x, y: point.y } }
pub spec fn plus(a: Spot, b: Spot) -> Spot { Spot { x: a.x + b.x, y: a.y + b.y } }
pub spec fn minus(a: Spot, b: Spot) -> Spot { Spot { x: a.x - b.x, y: a.y - b.y } }

pub spec fn holds(rect: Rect, at: Spot) -> Bool {
  rect.left <= at.x < rect.right and rect.bottom <= at.y < rect.top
}

pub spec fn is_moved(rect: Rect, by: Spot, to: Rect) -> Bool {
  to.left == rect.left + by.x
    and to.right == rect.right + by.x
    and to.bottom == rect.bottom + by.y
    and to.top == rect.top + by.y
}

pub spec fn wide(rect: Rect) -> Int { rect.right - rect.left }
pub spec fn tall(rect: Rect) -> Int { rect.top - rect.bottom }

pub spec fn is_size_of(size: Dimensions, rect: Rect) -> Bool {
  size.width == wide(rect) and size.height == tall(rect)
}

pub spec fn covers(rect: Rect, point: Point) -> Bool {
  rect.left <= point.x < rect.right and rect.bottom <= point.y < rect.top
}

// The number of rectangles that cover the point.
pub spec fn layers(rects: [Rect], point: Point) -> Int { rects.count(rect => covers(rect, point)) }

// Other claims use `contains` and `overlaps`, as the code does, so this says what they mean.
pub proof fn comparisons_are_about_points(a: Rect, b: Rect) {
  claim a.contains(b) == every point: Point {
    if covers(b, point) { covers(a, point) }
  }

  claim a.overlaps(b) == any point: Point { covers(a, point) and covers(b, point) }

  (first, last) = (Point { x: b.left, y: b.bottom }, Point { x: b.right - 1, y: b.top - 1 })
  prove covers(b, first) and covers(b, last)
  shared = Point { x: max(a.left, b.left), y: max(a.bottom, b.bottom) }
  prove if a.overlaps(b) { covers(a, shared) and covers(b, shared) }
}

fn Rect.without_one(self, hole: Rect) -> List<Rect> {
  claim every point: Point {
    layers(result, point) == if covers(self, point) and not covers(hole, point) { 1 } else { 0 }
  }

  lost = @intersection(hole) else return [self]
  var parts = List<Rect>()
  if @bottom < lost.bottom { parts.push(Rect { ..self, top: lost.bottom }) }
  if @left < lost.left { parts.push(Rect { ..lost, left: @left, right: lost.left }) }
  if lost.right < @right { parts.push(Rect { ..lost, left: lost.right, right: @right }) }
  if lost.top < @top { parts.push(Rect { ..self, bottom: lost.top }) }
  parts
}

fn each_without(rects: [Rect], hole: Rect) -> List<Rect> {
  claim every point: Point {
    layers(result, point) == if covers(hole, point) { 0 } else { layers(rects, point) }
  }

  var parts = List<Rect>()
  for rect in rects {
    if rect.overlaps(hole) { parts.append(rect.without_one(hole)) } else { parts.push(rect) }
  }

  parts
}

// Returns what's left when the holes are cut out. They may overlap each other, or stick out.
pub fn Rect.without(self, holes: [Rect]) -> List<Rect> {
  // Each point that's in no hole is kept exactly once, and nothing else is.
  claim every point: Point {
    layers(result, point) == if covers(self, point) and layers(holes, point) == 0 { 1 } else { 0 }
  }

  claim if every hole in holes { not @overlaps(hole) } { result == [self] }

  var parts: List<Rect> = [self]
  for hole in holes {
    if @overlaps(hole) { parts = each_without(parts, hole) }
  }

  parts
}
