// Why either way of picking a position gives up only at a dead end.

part of orientations

spec fn Puzzle.can_pick(self, open: [Size], needed: [Int]) -> Bool {
  needed.size == @kinds.size
    and (every number in open { number < @positions.size })
    and (every count in needed { count >= 0 })
    and any count in needed { count > 0 }
}

spec fn Puzzle.can_steer(self, scout: Scout) -> Bool {
  scout.priorities.size == @positions.size and scout.trouble.size == @slots.size
}

// Any open position may be picked, but none only if they have too little room.
spec fn Puzzle.is_safe_pick(self, picked: Size?, open: [Size], needed: [Int]) -> Bool {
  if picked is some(at) { at < open.size } else { not @has_room(open, needed) }
}

// The counts are those of these open positions.
spec fn Puzzle.offers(self, choices: Choices, open: [Size], needed: [Int]) -> Bool {
  choices.of_kind.size == @kinds.size
    and choices.in_slot.size == @slots.size
    and (every kind, count in choices.of_kind { count == @supply(open, kind) })
    and (every slot, count in choices.in_slot { count == @times_covered(open, slot) })
    and choices.needed_slots == @area(needed, needed.size)
}

// Some piece is needed, each has a position, and those cover some slot.
spec fn Choices.are_enough_for(self, needed: [Int]) -> Bool {
  @of_kind.size == needed.size
    and (any count in needed { count > 0 })
    and (every kind, count in needed { 0 <= count <= @of_kind[kind] < Int.max_value() })
    and any count in @in_slot { 0 < count < Int.max_value() }
}

proof fn Puzzle.supply_covers_a_slot(self, open: [Size], kind: Int) {
  require kind < @kinds.size, @supply(open, kind) > 0
  claim any slot in 0..@slots.size { @times_covered(open, slot) > 0 }

  if open.first_where(each => @kind_of(each) == kind) is some(number) {
    slot = @positions[number].slots[0]
    prove @times_covered(open, slot) > 0
  }
}

proof fn Puzzle.goal_can_be_met(self, open: [Size], goal: Goal) {
  require every number in open { number < @positions.size }
  require match goal {
    :place(kind) => @supply(open, kind) > 0
    :fill(slot) => @times_covered(open, slot) > 0
  }

  claim any number in open { @positions[number].meets(goal) }

  if goal is :fill(slot) {
    prove any number in open { @covers(number, slot) }
  }
}
