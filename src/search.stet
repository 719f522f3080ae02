// The search for packings.
//
// It picks a position, finds the packings that use it, and then those that don't. So none is missed
// or found twice, whichever it picks. It doesn't recurse, since there may be very many pieces.

part of orientations

// Positions are held by their numbers in the Puzzle. One is open at a depth if it could be added to
// that many of the chosen ones, and hasn't been tried with them yet. Those are the first
// `open_counts[depth]` in `order`, so going back has nothing to restore.
type Search { chosen: List<Size>, order: List<Size>, open_counts: List<Size> }

fn Search.new(position_count: Size) -> Search {
  Search {
    chosen: [],
    order: List<Size>.filled_by(position_count, number => number),
    open_counts: [position_count],
  }
}

// Returns the positions of the next packing, in no particular order.
fn Puzzle.next_solution(
  self,
  edit search: Search,
  fits: pure fn(Side<Label, Mark>, Side<Label, Mark>) -> Bool,
) -> List<Size>? {
  loop {
    depth = search.chosen.size
    open_count = search.open_counts[depth]

    // Any open position will do for the last piece.
    if depth + 1 == @pieces.size and open_count > 0 {
      last = search.close(open_count - 1)
      return search.chosen + [last]
    }

    needed = @still_needed(search.chosen)
    if @pick(search.order[..open_count], needed) is some(at) {
      number = search.close(at)
      @choose(edit search, number, needed[@positions[number].kind] == 1, fits)
    } else if depth > 0 {
      search.go_back()
    } else {
      return none
    }
  }
}

// Takes a position out of those that are open, and returns it.
fn Search.close(edit self, at: Size) -> Size {
  last = @open_counts[@chosen.size] - 1
  @order.swap(at, last)
  @open_counts[@chosen.size] = last
  @order[last]
}

fn Search.go_back(edit self) {
  @open_counts.truncate(@chosen.size)
  @chosen.truncate(@chosen.size - 1)
}

// Goes one deeper, and leaves open just the positions that can be used along with this one.
fn Puzzle.choose(
  self,
  edit search: Search,
  number: Size,
  is_last_of_kind: Bool,
  fits: pure fn(Side<Label, Mark>, Side<Label, Mark>) -> Bool,
) {
  placed = @positions[number]
  cell_in = @cells_by_slot(placed)
  var kept: Size = 0
  for at in 0..search.open_counts[search.chosen.size] {
    position = @positions[search.order[at]]
    if is_last_of_kind and position.kind == placed.kind { continue }
    if @can_join(position, placed, cell_in, fits) {
      search.order.swap(kept, at)
      kept += 1
    }
  }

  search.chosen.push(number)
  search.open_counts.push(kept)
}

// Returns how many pieces of each kind have no position yet.
fn Puzzle.still_needed(self, chosen: [Size]) -> List<Int> {
  var needed = List.filled(@kinds.size, 0)
  for piece in @pieces { needed[piece.kind] += 1 }
  for number in chosen { needed[@positions[number].kind] -= 1 }
  needed
}

// Says which of the open positions to try next, or returns none if they have too little room for
// the pieces that are needed.
fn Puzzle.pick(self, open: [Size], needed: [Int]) -> Size? {
  (of_kind, in_slot) = @count_positions(open)
  var spare_slots: Int = in_slot.count(count => count > 0)
  for kind, count in needed {
    spare_slots -= count * @kinds[kind].cells.size
    if spare_slots < 0 or of_kind[kind] < count { return none }
  }

  // Dead ends show soonest at the kind or the slot that has the fewest choices, and that doesn't
  // depend on how the container lies. A slot settles less, the more of them may stay empty.
  kind = fewest(List.filled_by(needed.size, each => if needed[each] > 0 {
    of_kind[each] - needed[each] + 1
  } else {
    0
  }))

  slot = fewest(in_slot)
  if (of_kind[kind] - needed[kind]) / (spare_slots + 1) < in_slot[slot] {
    open.find_where(number => @positions[number].kind == kind)
  } else {
    open.find_where(number => @positions[number].slots.has(slot))
  }
}

// Returns how many of some positions are of each kind, and how many cover each slot.
fn Puzzle.count_positions(self, numbers: [Size]) -> (List<Int>, List<Int>) {
  var of_kind = List.filled(@kinds.size, 0), in_slot = List.filled(@slots.size, 0)
  for number in numbers {
    position = @positions[number]
    of_kind[position.kind] += 1
    for slot in position.slots { in_slot[slot] += 1 }
  }

  (of_kind, in_slot)
}

// Returns where the least count is, apart from zeros.
fn fewest(counts: [Int]) -> Size {
  counts.find_min_by(count => if count > 0 { count } else { Int.max_value() })
    else panic("a piece is needed, and it has a position")
}
