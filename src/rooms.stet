// Seeing that a room can't be filled, without trying to fill it.

part of orientations

// A UnionFind can't hold more items than this.
const max_union_find_size = 1 << 32

// Says whether some positions might cover this many slots without overlapping.
//
// A room is some slots that those positions link to each other, and to no others. If all their
// sizes are multiples of some number, so is the part of each room that they cover. So dominoes
// leave a slot empty in each room of odd size.
fn Puzzle.rooms_might_take(self, open: [Size], area: Int) -> Bool {
  proved require every number in open { number < @positions.size }
  claim result or not @rooms_can_take(open, area)

  if @slots.size > max_union_find_size { return true }

  // Every size is a multiple of 1, so that unit rules nothing out. It's 0 if no position is open.
  unit = @common_size(open)
  if unit <= 1 { return true }

  room_of = @rooms(open)
  var sizes = List.filled(@slots.size, 0)
  for done, room in room_of {
    invariant every each, size in sizes { size == room_of[..done].count(other => other == each) }

    sizes[room] += 1
  }

  proof sizes_give_usable(sizes, room_of, unit)
  area <= sizes.sum(size => i128(size - size % unit))
}

// Returns the greatest number that divides the size of each position.
fn Puzzle.common_size(self, numbers: [Size]) -> Int {
  proved require every number in numbers { number < @positions.size }
  claim if result > 0 {
    every number in numbers { @slots_of(number).size % result == 0 }
  }

  var unit = 0
  for number in numbers { unit = unit.gcd(@positions[number].slots.size) }
  unit
}

// Returns the room that each slot is in. Its number is that of its first slot.
fn Puzzle.rooms(self, open: [Size]) -> List<Size> {
  proved require @slots.size <= max_union_find_size
    and every number in open { number < @positions.size }
  claim @are_rooms(result, open)

  var rooms = graph.UnionFind.new()
  for done, number in open {
    slots = @positions[number].slots
    for cell in 1..slots.size {
      invariant every each in open[..done] { is_one_room(rooms, @positions[each].slots) }

      _ = rooms.union(slots[0], slots[cell])
    }
  }

  rooms.labels(@slots.size)
}
