// Finds the point where overlapping zones cost least in all.
import ./geometry { Point, Rect }

// Fewer slivers always wins, and the number of cut pieces settles a tie.
pub data Cost { slivers: Int = 0, cuts: Int = 0 }

Cost is Ordered

fn Cost.plus(self, other: Cost) -> Cost {
  Cost { slivers: @slivers + other.slivers, cuts: @cuts + other.cuts }
}

pub data Zone { area: Rect, cost: Cost }

// From x on, the heights in bottom..top cost `cost` more.
data Change { x: Int, bottom: Int, top: Int, cost: Cost }

// Each point costs the sum of the zones that cover it. Of the cheapest points in `area`, this
// returns the leftmost, and then the lowest.
pub fn cheapest_point(area: Rect, zones: [Zone]) -> Point {
  require zones.all(zone => area.contains(zone.area))

  var changes = List<Change>(), edges = Set.of([area.bottom, area.top])
  for zone in zones {
    Rect { left, bottom, right, top } = zone.area
    undone = Cost { slivers: -zone.cost.slivers, cuts: -zone.cost.cuts }
    changes.push(Change { x: left, bottom, top, cost: zone.cost })
    changes.push(Change { x: right, bottom, top, cost: undone })
    edges.extend([bottom, top])
  }

  changes.sort_by_int(change => change.x)

  var column = Column(edges.keys().sorted()), x = area.left, next = 0
  var best: (Cost, Point)? = none
  while x < area.right {
    while changes.get(next) is some(change) and change.x == x {
      column.add(change, column.root())
      next += 1
    }

    (cost, y) = column.cheapest()
    if best is not some((least, _)) or cost < least { best = (cost, Point { x, y }) }
    x = changes.get(next)?.x else area.right
  }

  (best else panic("an area has at least one column")).1
}

// The costs along an upright line, as a segment tree over the bands between `edges`.
type Column { edges: List<Int>, nodes: List<Node> }

data Node {
  added: Cost = Cost {},  // What was added to all of the node's bands at once.
  least: Cost = Cost {},  // Its cheapest band, counting what was added here and further down.
}

// A node, and the bands that it stands for.
data Span { node: Int, first: Int, end: Int }

fn Span.is_leaf(self) -> Bool { @end - @first == 1 }

fn Span.halves(self) -> (Span, Span) {
  middle = (@first + @end) / 2
  (
    Span { node: 2 * @node, first: @first, end: middle },
    Span { node: 2 * @node + 1, first: middle, end: @end },
  )
}

fn Column.new(take edges: List<Int>) -> Column {
  nodes = List.filled(4 * edges.size, Node {})
  Column { edges, nodes }
}

fn Column.root(self) -> Span { Span { node: 1, first: 0, end: @edges.size - 1 } }

fn Column.add(edit self, change: Change, span: Span) {
  (bottom, top) = (@edges[span.first], @edges[span.end])
  if change.top <= bottom or top <= change.bottom { return }

  Node { added, least } = @nodes[span.node]
  if change.bottom <= bottom and top <= change.top {
    @nodes[span.node] = Node { added: added.plus(change.cost), least: least.plus(change.cost) }
    return
  }

  (lower, upper) = span.halves()
  @add(change, lower)
  @add(change, upper)
  @nodes[span.node].least = added.plus(@nodes[@cheaper_half(span).node].least)
}

fn Column.cheaper_half(self, span: Span) -> Span {
  (lower, upper) = span.halves()
  if @nodes[upper.node].least < @nodes[lower.node].least { upper } else { lower }
}

// Returns the least cost, and the lowest height that has it.
fn Column.cheapest(self) -> (Cost, Int) {
  var span = @root()
  least = @nodes[span.node].least
  while not span.is_leaf() { span = @cheaper_half(span) }
  (least, @edges[span.first])
}
