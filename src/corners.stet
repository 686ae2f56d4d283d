// Finds the places where four corners meet.
import ./geometry { Point, Rect }
import ./layout { pattern_to_wall }
import ./pattern { Pattern }
import ./wall { Wall }

// Four different stones, named by where they lie around the meeting.
data Meeting { lower_left: Rect, lower_right: Rect, upper_left: Rect, upper_right: Rect }

// Returns each place on the wall where corners of four stones are within a joint's width of one
// point, both sideways and upward. A place is given as the corner of the stone at its lower left.
pub fn four_corners(pattern: Pattern, wall: Wall, offset: Point) -> List<Point> {
  reach = 2 * pattern.mortar
  panel = pattern.repeat.panel()
  nearby = pattern.stones_on(panel.grown(reach + 1))
  to_wall = pattern_to_wall(offset)

  var places = List<Point>()
  for stone in nearby.filter(stone => panel.contains(top_right_tip(stone))) {
    meetings = meetings_at(stone, nearby, reach)
    if meetings.is_empty() { continue }
    laid = stone.moved(to_wall)
    for move in pattern.repeat.moves_onto(top_right_tip(laid), wall.face) {
      // A meeting is gone if any of its corners is cut off.
      if meetings.any(
        meeting => meeting.tips().all(tip => wall.keeps(tip.moved(to_wall).moved(move)))
      ) {
        places.push(Point { x: laid.right, y: laid.top }.moved(move))
      }
    }
  }

  places.sorted_by(place => (place.x, place.y))
}

// Only stones that are about as small as the joints can have more than one meeting at a corner.
fn meetings_at(lower_left: Rect, stones: [Rect], reach: Int) -> List<Meeting> {
  around = top_right_tip(lower_left).grown(reach + 1)
  others = stones.filter(stone => stone != lower_left and stone.overlaps(around))
  var meetings = List<Meeting>()
  for lower_right in others {
    for upper_left in others.filter(stone => stone != lower_right) {
      for upper_right in others.filter(stone => stone != lower_right and stone != upper_left) {
        meeting = Meeting { lower_left, lower_right, upper_left, upper_right }
        if meeting.spread() <= reach { meetings.push(meeting) }
      }
    }
  }

  meetings
}

// How far apart the four corners are, sideways or upward.
fn Meeting.spread(self) -> Int {
  max(
    range_of([@lower_left.right, @upper_left.right, @lower_right.left, @upper_right.left]),
    range_of([@lower_left.top, @lower_right.top, @upper_left.bottom, @upper_right.bottom]),
  )
}

fn range_of(values: [Int; 4]) -> Int {
  [a, b, c, d] = values
  max(max(a, b), max(c, d)) - min(min(a, b), min(c, d))
}

// The smallest square of each stone that's in its corner.
fn Meeting.tips(self) -> [Rect; 4] {
  [
    top_right_tip(@lower_left),
    Rect(@lower_right.left, @lower_right.top - 1, 1, 1),
    Rect(@upper_left.right - 1, @upper_left.bottom, 1, 1),
    Rect(@upper_right.left, @upper_right.bottom, 1, 1),
  ]
}

fn top_right_tip(stone: Rect) -> Rect { Rect(stone.right - 1, stone.top - 1, 1, 1) }
