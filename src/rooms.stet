// Finds the first of many stones that has room for a piece, without looking at them all.

// A binary tree, in which node n has the children 2n and 2n + 1. Each node holds the most room
// that's below it, and the stones are the leaves, from node `capacity` on.
pub type Rooms { pub readonly capacity: Int, nodes: List<Int> }

// Makes places for at least `count` stones, which all start with no room.
pub fn Rooms.new(count: Int) -> Rooms {
  var capacity = 1
  while capacity < count { capacity *= 2 }
  Rooms { capacity, nodes: List.filled(2 * capacity, 0) }
}

pub fn Rooms.get(self, stone: Int) -> Int {
  require 0 <= stone < @capacity

  @nodes[@capacity + stone]
}

pub fn Rooms.set(edit self, stone: Int, room: Int) {
  require 0 <= stone < @capacity

  var node = @capacity + stone
  @nodes[node] = room
  while node > 1 {
    node /= 2
    @nodes[node] = max(@nodes[2 * node], @nodes[2 * node + 1])
  }
}

pub fn Rooms.first_with(self, room: Int) -> Int? {
  if @nodes[1] < room { return none }

  var node = 1
  while node < @capacity {
    node = if @nodes[2 * node] >= room { 2 * node } else { 2 * node + 1 }
  }

  node - @capacity
}
