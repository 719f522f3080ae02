// Which position the search tries next. A scout picks in its own way, from the same counts.

part of orientations

// Says which of the open positions to try next, or returns none if they have too little room for
// the pieces that are needed.
fn Puzzle.pick(self, open: [Size], needed: [Int]) -> Size? {
  proved require @can_pick(open, needed)
  claim @is_safe_pick(result, open, needed)

  choices = try @count_choices(open, needed)
  goal = choices.goal(needed, fewest(choices.in_slot))
  proof @goal_can_be_met(open, goal)
  open.find_where(number => @positions[number].meets(goal))
}

// What the open positions offer to the pieces that are needed.
type Choices {
  // How many positions are of each kind, and how many cover each slot.
  of_kind: List<Int>,
  in_slot: List<Int>,
  // Of the slots that they cover, how many the pieces will fill, and how many will stay empty.
  needed_slots: Size,
  spare_slots: Size,
}

// Returns none if some kind has too few positions, or if they cover too few slots.
fn Puzzle.count_choices(self, open: [Size], needed: [Int]) -> Choices? {
  proved require @can_pick(open, needed)
  claim if result is some(choices) {
    @offers(choices, open, needed) and choices.are_enough_for(needed)
  } else {
    not @has_room(open, needed)
  }

  (of_kind, in_slot) = @count_positions(open)
  covered_slots: Size = in_slot.count(count => count > 0)
  var spare_slots = covered_slots
  prove in_slot == range_list(0, @slots.size).map(each => @times_covered(open, each))
  for kind, count in needed {
    invariant spare_slots == @covered(open).size - @area(needed, kind)
    invariant every each in 0..kind { needed[each] <= of_kind[each] }

    area = i128(count) * @kinds[kind].cells.size
    proof @area_grows(needed, kind + 1, needed.size)
    if area > spare_slots or count > of_kind[kind] { return none }
    spare_slots -= Int(area)
  }

  prove every kind, count in needed {
    if count > 0 {
      any slot in 0..@slots.size { @times_covered(open, slot) > 0 }
    }
  } by {
    @supply_covers_a_slot(open, kind)
  }

  Choices { of_kind, in_slot, needed_slots: covered_slots - spare_slots, spare_slots }
}

// Returns how many of some positions are of each kind, and how many cover each slot.
fn Puzzle.count_positions(self, numbers: [Size]) -> (List<Int>, List<Int>) {
  proved require every number in numbers { number < @positions.size }
  claim result.0.size == @kinds.size and result.1.size == @slots.size
  claim every kind, count in result.0 { count == @supply(numbers, kind) }
  claim every slot, count in result.1 { count == @times_covered(numbers, slot) }

  var of_kind = List.filled(@kinds.size, 0), in_slot = List.filled(@slots.size, 0)
  for done, number in numbers {
    invariant every kind, count in of_kind { count == @supply(numbers[..done], kind) }
    invariant every slot, count in in_slot { count == @times_covered(numbers[..done], slot) }

    position = @positions[number]
    of_kind[position.kind] += 1
    spec before = in_slot
    for cell, slot in position.slots {
      invariant every each, count in in_slot {
        count == before[each] + Int(any i in 0..cell { position.slots[i] == each })
      }

      in_slot[slot] += 1
    }
  }

  (of_kind, in_slot)
}

// The next position is to place a piece of some kind, or to fill some slot.
type Goal = place(Size) | fill(Size)

fn Position.meets(self, goal: Goal) -> Bool {
  match goal {
    :place(kind) => @kind == kind
    :fill(slot) => @slots.has(slot)
  }
}

// Dead ends show soonest where there are the fewest choices, so this weighs a slot against the
// scarcest kind. A slot settles less, the more of them may stay empty.
fn Choices.goal(self, needed: [Int], slot: Size) -> Goal {
  proved require @are_enough_for(needed) and slot < @in_slot.size
  claim match result {
    :place(kind) => kind < @of_kind.size and @of_kind[kind] > 0
    :fill(filled) => filled == slot
  }

  kind = scarcest_kind(@of_kind, needed)
  is_by_kind = (@of_kind[kind] - needed[kind]) / (@spare_slots + 1) < @in_slot[slot]
  if is_by_kind { :place(kind) } else { :fill(slot) }
}

// Of the kinds that are needed, returns the one with the fewest positions to spare.
fn scarcest_kind(of_kind: [Int], needed: [Int]) -> Size {
  proved require of_kind.size == needed.size and any count in needed { count > 0 }
  proved require every kind, count in needed { 0 <= count <= of_kind[kind] < Int.max_value() }
  claim result < needed.size and needed[result] > 0

  fewest(List.filled_by(needed.size, kind => if needed[kind] > 0 {
    of_kind[kind] - needed[kind] + 1
  } else {
    0
  }))
}

// Returns where the least count is, apart from zeros.
fn fewest(counts: [Int]) -> Size {
  proved require not counts.is_empty()
  claim result < counts.size
  claim if (any count in counts { 0 < count < Int.max_value() }) { counts[result] > 0 }

  counts.find_min_by(count => if count > 0 { count } else { Int.max_value() })
    else panic("a piece is needed, and it has a position")
}
