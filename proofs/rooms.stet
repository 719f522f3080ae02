// Why no solution covers more of a room than `rooms_might_take` allows.

part of orientations

// Each slot has a room, and each of the positions lies in just one.
spec fn Puzzle.are_rooms(self, room_of: [Size], numbers: [Size]) -> Bool {
  room_of.size == @slots.size
    and (every room in room_of { room < @slots.size })
    and every number in numbers {
      every slot in @slots_of(number) {
        0 <= slot < room_of.size and room_of[slot] == @room(number, room_of)
      }
    }
}

spec fn Puzzle.room(self, number: Size, room_of: [Size]) -> Int {
  if number < @positions.size and room_of.get(@positions[number].slots[0]) is some(room) {
    room
  } else {
    0
  }
}

spec fn is_one_room(rooms: graph.UnionFind, slots: [Size]) -> Bool {
  every slot in slots {
    rooms.smallest_in_set(slot) == rooms.smallest_in_set(slots[0])
  }
}

// However the positions are split into rooms, those have enough slots that can be used.
spec fn Puzzle.rooms_can_take(self, numbers: [Size], area: Int) -> Bool {
  opaque
  every room_of: List<Size> {
    every unit: Int {
      if unit > 0
          and @are_rooms(room_of, numbers)
          and (every number in numbers { @slots_of(number).size % unit == 0 }) {
        area <= usable_slots(room_of, unit, @slots.size)
      }
    }
  }
}

// How many slots of the first few rooms can be covered, by sizes that are multiples of the unit.
spec fn usable_slots(room_of: [Size], unit: Int, end: Int) -> Int {
  decreases end

  if end <= 0 or unit <= 0 { return 0 }
  size = room_of.count(room => room == end - 1)
  usable_slots(room_of, unit, end - 1) + size - size % unit
}

proof fn sizes_give_usable(sizes: [Int], room_of: [Size], unit: Int) {
  require unit > 0, every room, size in sizes { size == room_of.count(each => each == room) }
  decreases sizes.size
  claim sizes.sum(size => size - size % unit) == usable_slots(room_of, unit, sizes.size)

  if not sizes.is_empty() { sizes_give_usable(sizes[..sizes.size - 1], room_of, unit) }
}

// Positions that can be used together cover no more than that.
proof fn Puzzle.compatible_fit_rooms(
  self,
  rest: [Size],
  open: [Size],
  area: Int,
  fits: pure fn(Side<Label, Mark>, Side<Label, Mark>) -> Bool,
) {
  require @are_all_compatible(rest, fits),
    area <= @area_of(rest),
    every number in rest { open.has(number) }
  claim @rooms_can_take(open, area)

  prove every room_of: List<Size> {
    every unit: Int {
      if unit > 0
          and @are_rooms(room_of, open)
          and (every number in open { @slots_of(number).size % unit == 0 }) {
        area <= usable_slots(room_of, unit, @slots.size)
      }
    }
  } by {
    @rooms_limit_area(rest, room_of, unit, @slots.size, fits)
    sum_same(
      rest,
      number => @slots_of(number).size,
      number => if @room(number, room_of) < @slots.size { @slots_of(number).size } else { 0 },
    )
  }
}

proof fn Puzzle.rooms_limit_area(
  self,
  rest: [Size],
  room_of: [Size],
  unit: Int,
  end: Int,
  fits: pure fn(Side<Label, Mark>, Side<Label, Mark>) -> Bool,
) {
  require end >= 0, unit > 0, @are_rooms(room_of, rest), @are_all_compatible(rest, fits)
  require every number in rest { @slots_of(number).size % unit == 0 }
  decreases end
  claim rest.sum(number => if @room(number, room_of) < end { @slots_of(number).size } else { 0 })
    <= usable_slots(room_of, unit, end)

  if end == 0 { return }
  @rooms_limit_area(rest, room_of, unit, end - 1, fits)
  @one_more_room(rest, room_of, end - 1)
  @room_limits_area(rest, room_of, unit, end - 1, fits)
}

proof fn Puzzle.one_more_room(self, rest: [Size], room_of: [Size], room: Int) {
  decreases rest.size
  claim rest.sum(number => if @room(number, room_of) < room + 1 {
    @slots_of(number).size
  } else {
    0
  })
    == rest.sum(number => if @room(number, room_of) < room { @slots_of(number).size } else { 0 })
      + @area_of(rest.filter(number => @room(number, room_of) == room))

  if not rest.is_empty() { @one_more_room(rest[..rest.size - 1], room_of, room) }
}

proof fn Puzzle.room_limits_area(
  self,
  rest: [Size],
  room_of: [Size],
  unit: Int,
  room: Int,
  fits: pure fn(Side<Label, Mark>, Side<Label, Mark>) -> Bool,
) {
  require unit > 0, @are_rooms(room_of, rest), @are_all_compatible(rest, fits)
  require every number in rest { @slots_of(number).size % unit == 0 }

  spec inside = rest.filter(number => @room(number, room_of) == room)
  spec size = room_of.count(each => each == room)
  claim @area_of(inside) <= size - size % unit

  slots =
    range_list(0, room_of.size).filter(slot => 0 <= slot < room_of.size and room_of[slot] == room)
  counts_pair_up(
    room_of,
    each => each == room,
    range_list(0, room_of.size),
    slot => 0 <= slot < room_of.size and room_of[slot] == room,
  )
  prove every number in inside {
    every slot in @slots_of(number) { slots.has(slot) }
  } by {
    prove range_list(0, room_of.size)[slot] == slot
  }

  @compatible_fit(inside, slots, fits)
  @area_is_multiple(inside, unit)
  multiple_rounds_down(@area_of(inside), size, unit)
}

proof fn Puzzle.area_is_multiple(self, numbers: [Size], unit: Int) {
  require unit > 0, every number in numbers { @slots_of(number).size % unit == 0 }
  decreases numbers.size
  claim @area_of(numbers) >= 0 and @area_of(numbers) % unit == 0

  last = numbers.last() else return
  @area_is_multiple(numbers[..numbers.size - 1], unit)
  multiples_add(@area_of(numbers[..numbers.size - 1]), @slots_of(last).size, unit)
}

proof fn multiples_add(a: Int, b: Int, unit: Int) {
  require unit > 0, a >= 0, b >= 0, a % unit == 0, b % unit == 0
  claim (a + b) % unit == 0
}

proof fn multiple_rounds_down(multiple: Int, size: Int, unit: Int) {
  require unit > 0, 0 <= multiple <= size, multiple % unit == 0
  claim multiple <= size - size % unit
}
