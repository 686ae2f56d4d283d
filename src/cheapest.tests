type Place = Int where -3 <= it <= 7
type Side = Int where 1 <= it <= 12
type Few = Int where 0 <= it <= 3

test "no number of cuts outweighs a sliver" {
  zones = [
    Zone { area: Rect(0, 0, 5, 5), cost: Cost { slivers: 1 } },
    Zone { area: Rect(5, 0, 5, 5), cost: Cost { cuts: 900 } },
    Zone { area: Rect(5, 0, 5, 2), cost: Cost { cuts: 1 } },
  ]
  expect cheapest_point(Rect(0, 0, 10, 5), zones) == Point { x: 5, y: 2 }
}

test "finds the point that adding up every point finds" (
  drawn: List<(Place, Place, Side, Side, Few, Few)>,
) {
  area = Rect(0, 0, 8, 7)
  zones = drawn.filter_map(((x, y, width, height, slivers, cuts)) => {
    Zone { area: try Rect(x, y, width, height).intersection(area), cost: Cost { slivers, cuts } }
  })

  var totals = List<(Int, Int, Int, Int)>()
  for x in 0..8 {
    for y in 0..7 {
      over = zones.filter(zone => zone.area.overlaps(Rect(x, y, 1, 1)))
      totals.push((over.sum(zone => zone.cost.slivers), over.sum(zone => zone.cost.cuts), x, y))
    }
  }

  (_, _, x, y) = totals.sorted()[0]
  expect cheapest_point(area, zones) == Point { x, y }
}
