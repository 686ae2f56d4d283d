// Finds the first of many stones that has room for a piece, without looking at them all.

// A binary tree, in which node n has the children 2n and 2n + 1. Each node holds the most room
// that's below it, and the stones are the leaves, from node `capacity` on.
pub type Rooms { pub readonly capacity: Int, nodes: List<Int> }
  claim is_power_of_two(@capacity) and @capacity >= 1 and @nodes.size == 2 * @capacity
  claim every node in 1..@capacity { @nodes[node] == max(@nodes[2 * node], @nodes[2 * node + 1]) }

// Each stone's room.
pub spec fn Rooms.all(self) -> [Int] { @nodes[@capacity..] }

// Makes places for at least `count` stones, which all start with no room.
pub fn Rooms.new(count: Int) -> Rooms {
  claim result.capacity >= count and every room in result.all() { room == 0 }

  var capacity = 1
  while capacity < count { capacity *= 2 }

  Rooms { capacity, nodes: List.filled(2 * capacity, 0) }
}

pub fn Rooms.get(self, stone: Int) -> Int {
  require 0 <= stone < @capacity
  claim result == @all()[stone]

  @nodes[@capacity + stone]
}

pub fn Rooms.set(edit self, stone: Int, room: Int) {
  require 0 <= stone < @capacity
  claim @capacity == old @capacity and @all()[stone] == room
  claim every other in 0..@capacity { other == stone or @all()[other] == (old self).all()[other] }

  var node = @capacity + stone
  @nodes[node] = room
  while node > 1 {
    invariant every other in 1..@capacity {
      other == node / 2 or @nodes[other] == max(@nodes[2 * other], @nodes[2 * other + 1])
    }

    node /= 2
    @nodes[node] = max(@nodes[2 * node], @nodes[2 * node + 1])
  }
}

pub fn Rooms.first_with(self, room: Int) -> Int? {
  claim if result is some(stone) { 0 <= stone < @capacity and @all()[stone] >= room }
  claim every earlier in 0..(result else @capacity) { @all()[earlier] < room }

  prove every leaf in @capacity..@nodes.size { @nodes[leaf] <= @nodes[1] } by {
    root_has_most(self, leaf)
  }

  if @nodes[1] < room { return none }

  var node = 1
  spec var row = 1  // The first node that's as deep as `node`.
  while node < @capacity {
    invariant is_power_of_two(row) and row <= @capacity and row <= node < 2 * row
    invariant @nodes[node] >= room and every earlier in row..node { @nodes[earlier] < room }

    proof powers_double(row, @capacity)
    spec row = 2 * row
    node = if @nodes[2 * node] >= room { 2 * node } else { 2 * node + 1 }
  }

  node - @capacity
}

spec fn is_power_of_two(n: Int) -> Bool {
  n == 1 or (n > 1 and n % 2 == 0 and is_power_of_two(n / 2))
}

proof fn powers_double(small: Int, large: Int) {
  require is_power_of_two(small) and is_power_of_two(large) and small < large
  claim 2 * small <= large

  if small > 1 { powers_double(small / 2, large / 2) }
}

proof fn root_has_most(rooms: Rooms, node: Int) {
  require 1 <= node < rooms.nodes.size
  claim rooms.nodes[node] <= rooms.nodes[1]

  if node > 1 { root_has_most(rooms, node / 2) }
}
