fn wall_with(openings: [Rect]) -> Wall {
  var wall = Wall(100, 50, Limits { sliver: 4, longest_joint: 30 })
  for opening in openings { wall.add_opening(opening) }
  wall
}

fn slivers(wall: Wall, stone: Rect) -> List<Bool> {
  wall.cut(stone).map(piece => piece.is_sliver(wall.limits.sliver))
}

test "openings may touch the wall's edges and each other, but not cross them" {
  expect wall_with([Rect(0, 0, 10, 50), Rect(10, 0, 90, 10)]).openings.size == 2
  expect wall_with([Rect(95, 0, 6, 10)]) fails :outside_wall
  expect wall_with([Rect(0, 0, 5, 5), Rect(20, 0, 5, 5), Rect(24, 4, 5, 5)]) fails :overlaps(1)
}

test "a stone is kept whole, cut short or left out" {
  wall = wall_with([Rect(40, 0, 20, 30)])
  expect wall.cut(Rect(20, 0, 20, 10)).map(piece => piece.is_whole()) == [true]
  expect wall.cut(Rect(-5, 45, 20, 10)).map(piece => piece.parts) == [[Rect(0, 45, 15, 5)]]
  expect wall.cut(Rect(40, 5, 20, 10)).is_empty() and wall.cut(Rect(100, 0, 20, 10)).is_empty()
}

test "a stone at an opening's corner is one notched piece" {
  [notched] = wall_with([Rect(40, 0, 20, 30)]).cut(Rect(30, 25, 20, 10)) else panic("one piece")
  expect notched.outline() == Rect(30, 25, 20, 10) and not notched.is_whole()
  expect notched.notches() == [Rect(40, 25, 10, 5)]
}

test "a narrow opening parts a stone in two, and each may be a sliver" {
  wall = wall_with([Rect(40, 10, 14, 30)])
  expect slivers(wall, Rect(37, 20, 20, 10)) == [true, true]
  expect slivers(wall, Rect(36, 20, 20, 10)) == [false, true]
}

test "a sliver is thinner than the limit, in either direction or in one arm" {
  wall = wall_with([Rect(40, 0, 20, 30)])
  expect slivers(wall, Rect(96, 0, 20, 10)) == [false]
  expect slivers(wall, Rect(97, 0, 20, 10)) == [true]
  expect slivers(wall, Rect(0, 47, 20, 10)) == [true]
  expect slivers(wall, Rect(36, 24, 20, 10)) == [false]
  expect slivers(wall, Rect(37, 24, 20, 10)) == [true]
  expect slivers(wall, Rect(36, 23, 20, 10)) == [true]
}

test "a stone that's drawn thin is only a sliver if it's cut thinner" {
  wall = wall_with([])
  expect slivers(wall, Rect(0, 0, 20, 3)) == [false]
  expect slivers(wall, Rect(90, 0, 20, 3)) == [false]
  expect slivers(wall, Rect(0, -1, 20, 3)) == [true]
}
