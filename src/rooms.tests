type Count = Int where 1 <= it <= 40
type Room = Int where -3 <= it <= 9

test "it finds the stone that a plain search does" (count: Count, changes: List<(u8, Room)>) {
  var rooms = Rooms(count), plain = List.filled(count, 0)
  for (position, room) in changes {
    stone = Int(position) % count
    rooms.set(stone, room)
    plain[stone] = room
    expect List.filled_by(count, index => rooms.get(index)) == plain
    for width in 1..=10 {
      expect rooms.first_with(width) == plain.find_where(left => left >= width)
    }
  }
}
