// What the search looks for, in terms of the numbers of positions.

part of orientations

// Each piece has one of these positions, and they can all be used together.
spec fn Puzzle.is_solution(
  self,
  numbers: [Size],
  fits: pure fn(Side<Label, Mark>, Side<Label, Mark>) -> Bool,
) -> Bool {
  numbers.size == @pieces.size and @is_partial(numbers, fits)
}

// These positions can be used together, and there are pieces for them all.
spec fn Puzzle.is_partial(
  self,
  numbers: [Size],
  fits: pure fn(Side<Label, Mark>, Side<Label, Mark>) -> Bool,
) -> Bool {
  opaque
  numbers.all_distinct(number => number)
    and (every number in numbers { number < @positions.size })
    and (every a in numbers {
      every b in numbers { a == b or @are_compatible(a, b, fits) }
    })
    and every kind in 0..@kinds.size { @supply(numbers, kind) <= @demand(kind) }
}

spec fn Puzzle.supply(self, numbers: [Size], kind: Int) -> Int {
  numbers.count(number => @kind_of(number) == kind)
}

spec fn Puzzle.demand(self, kind: Int) -> Int { @pieces.count(piece => piece.kind == kind) }

spec fn Puzzle.kind_of(self, number: Size) -> Int {
  if number < @positions.size { @positions[number].kind } else { @kinds.size }
}

spec fn Puzzle.slots_of(self, number: Size) -> [Int] {
  if number < @positions.size { @positions[number].slots.map(slot => Int(slot)) } else { [] }
}

// A solution has just as many positions of each kind as there are pieces.
proof fn Puzzle.solution_meets_demand(
  self,
  solution: [Size],
  fits: pure fn(Side<Label, Mark>, Side<Label, Mark>) -> Bool,
) {
  require @is_solution(solution, fits)
  claim every kind in 0..@kinds.size { @supply(solution, kind) == @demand(kind) }

  @shortages_add_up(solution, @kinds.size)
}

proof fn Puzzle.shortages_add_up(self, numbers: [Size], end: Int) {
  require end >= 0, every kind in 0..end { @supply(numbers, kind) <= @demand(kind) }
  decreases end

  spec shortage =
    @pieces.count(piece => piece.kind < end) - numbers.count(number => @kind_of(number) < end)
  claim shortage >= 0
    and every kind in 0..end { @demand(kind) - @supply(numbers, kind) <= shortage }

  claim shortage == 0 or any kind in 0..end { @supply(numbers, kind) < @demand(kind) }

  if end == 0 { return }
  last = end - 1
  @shortages_add_up(numbers, last)
  counts_add(
    @pieces,
    piece => piece.kind < last,
    piece => piece.kind == last,
    piece => piece.kind < end,
  )
}

// If each of two positions can be added to the chosen ones, this says when both can.
proof fn Puzzle.adding_both(
  self,
  chosen: [Size],
  first: Size,
  second: Size,
  fits: pure fn(Side<Label, Mark>, Side<Label, Mark>) -> Bool,
) {
  require @is_partial(chosen + [first], fits), @is_partial(chosen + [second], fits)

  spec kind = @kind_of(first)
  claim @is_partial(chosen + [first] + [second], fits)
    == (@are_compatible(second, first, fits)
      and not (@kind_of(second) == kind and @demand(kind) - @supply(chosen, kind) == 1))

  both = chosen + [first] + [second]
  prove every each in 0..@kinds.size {
    @supply(both, each) == @supply(chosen + [first], each) + Int(@kind_of(second) == each)
      and @supply(both, each) == @supply(chosen + [second], each) + Int(kind == each)
  }

  if @are_compatible(second, first, fits) { @compatible_share_no_slot(second, first, fits) }
}

proof fn Puzzle.compatible_share_no_slot(
  self,
  a: Size,
  b: Size,
  fits: pure fn(Side<Label, Mark>, Side<Label, Mark>) -> Bool,
) {
  require @are_compatible(a, b, fits)
  claim a != b and every slot in @slots_of(a) { not @slots_of(b).has(slot) }

  @slots_decide(a, b, fits)
}

// The open positions are enough for each kind, and cover enough slots for all that's needed.
spec fn Puzzle.has_room(self, open: [Size], needed: [Int]) -> Bool {
  (every kind, count in needed { count <= @supply(open, kind) })
    and @area(needed, needed.size) <= @covered(open).size
    and @rooms_can_take(open, @area(needed, needed.size))
}

// How many cells the needed pieces of the first few kinds have.
spec fn Puzzle.area(self, needed: [Int], end: Int) -> Int {
  decreases end

  if end <= 0 or end > needed.size or end > @kinds.size { return 0 }
  @area(needed, end - 1) + needed[end - 1] * @kinds[end - 1].cells.size
}

spec fn Puzzle.covered(self, open: [Size]) -> [Int] {
  range_list(0, @slots.size).filter(slot => @times_covered(open, slot) > 0)
}

spec fn Puzzle.times_covered(self, open: [Size], slot: Int) -> Int {
  open.count(number => @covers(number, slot))
}

spec fn Puzzle.covers(self, number: Size, slot: Int) -> Bool { @slots_of(number).has(slot) }

proof fn Puzzle.area_grows(self, needed: [Int], start: Int, end: Int) {
  require 0 <= start <= end <= needed.size,
    needed.size == @kinds.size,
    every count in needed { count >= 0 }
  decreases end
  claim @area(needed, start) <= @area(needed, end)

  if start < end { @area_grows(needed, start, end - 1) }
}

proof fn Puzzle.area_is_supplied(self, rest: [Size], needed: [Int], end: Int) {
  require 0 <= end <= needed.size, needed.size == @kinds.size
  require every kind, count in needed { count <= @supply(rest, kind) }
  decreases end
  claim @area(needed, end)
    <= rest.sum(number => if @kind_of(number) < end { @slots_of(number).size } else { 0 })

  if end == 0 { return }
  @area_is_supplied(rest, needed, end - 1)
  @one_more_kind(rest, end - 1)
}

proof fn Puzzle.one_more_kind(self, rest: [Size], kind: Int) {
  require 0 <= kind < @kinds.size
  decreases rest.size
  claim rest.sum(number => if @kind_of(number) < kind + 1 { @slots_of(number).size } else { 0 })
    == rest.sum(number => if @kind_of(number) < kind { @slots_of(number).size } else { 0 })
      + @supply(rest, kind) * @kinds[kind].cells.size

  if not rest.is_empty() { @one_more_kind(rest[..rest.size - 1], kind) }
}

// If some open positions complete a solution, they have room. So `pick` gives up on no solution.
proof fn Puzzle.solution_needs_room(
  self,
  solution: [Size],
  chosen: [Size],
  open: [Size],
  needed: [Int],
  fits: pure fn(Side<Label, Mark>, Side<Label, Mark>) -> Bool,
) {
  require @is_solution(solution, fits), @needs(chosen, needed)
  require every number in solution { chosen.has(number) or open.has(number) }
  claim @has_room(open, needed)

  rest = solution.filter(number => open.has(number))
  prove solution.all_distinct(number => number)
  @solution_meets_demand(solution, fits)
  prove every kind, count in needed { count <= @supply(rest, kind) <= @supply(open, kind) } by {
    subset_counts_less(solution, chosen + rest, number => @kind_of(number) == kind)
    subset_counts_less(rest, open, number => @kind_of(number) == kind)
  }

  @area_is_supplied(rest, needed, needed.size)
  prove every number in rest {
    every slot in @slots_of(number) { @covered(open).has(slot) }
  } by {
    prove 0 <= slot < @slots.size and range_list(0, @slots.size)[slot] == slot
  }

  prove @are_all_compatible(rest, fits)
  @compatible_fit(rest, @covered(open), fits)
  prove @area(needed, needed.size) <= @area_of(rest)
  @compatible_fit_rooms(rest, open, @area(needed, needed.size), fits)
}

spec fn Puzzle.area_of(self, numbers: [Size]) -> Int {
  numbers.sum(number => @slots_of(number).size)
}

spec fn Puzzle.are_all_compatible(
  self,
  numbers: [Size],
  fits: pure fn(Side<Label, Mark>, Side<Label, Mark>) -> Bool,
) -> Bool {
  numbers.all_distinct(number => number) and every a in numbers {
    every b in numbers { a == b or @are_compatible(a, b, fits) }
  }
}

proof fn Puzzle.compatible_fit(
  self,
  rest: [Size],
  slots: [Int],
  fits: pure fn(Side<Label, Mark>, Side<Label, Mark>) -> Bool,
) {
  require @are_all_compatible(rest, fits)
  require every number in rest {
    every slot in @slots_of(number) { slots.has(slot) }
  }

  claim @area_of(rest) <= slots.size

  prove every j in 0..rest.size {
    every i in 0..j {
      every slot in @slots_of(rest[i]) { not @slots_of(rest[j]).has(slot) }
    }
  } by {
    @compatible_share_no_slot(rest[i], rest[j], fits)
  }

  parts_fit(rest.map(number => @slots_of(number)), slots)
}

// This is how many pieces of each kind are left once some positions are chosen.
spec fn Puzzle.needs(self, chosen: [Size], needed: [Int]) -> Bool {
  needed.size == @kinds.size
    and every kind, count in needed { count == @demand(kind) - @supply(chosen, kind) }
}
