// The search for packings.
//
// It picks a position, finds the packings that use it, and then those that don't. So none is missed
// or found twice, whichever it picks. It doesn't recurse, since there may be very many pieces.
// picking.stet says which it picks, and scouts.stet gets it as far as the first packing.

part of orientations

// Positions are held by their numbers in the Puzzle. One is open at a depth if it could be added to
// that many of the chosen ones, and hasn't been tried with them yet. Those are the first
// `open_counts[depth]` in `order`, so going back has nothing to restore.
type Search { chosen: List<Size>, order: List<Size>, open_counts: List<Size> }
  claim @order.all_distinct(number => number) and @open_counts.size == @chosen.size + 1
  claim every j, count in @open_counts {
    count <= @order.size and every i in 0..j { count <= @open_counts[i] }
  }
  // Each chosen position comes just after those that are still open at its depth.
  claim every i, number in @chosen {
    @open_counts[i] < @order.size and @order[@open_counts[i]] == number
  }

fn Search.new(position_count: Size) -> Search {
  claim result.chosen.is_empty()
  claim every number: Size { result.is_open(0, number) == (number < position_count) }

  Search {
    chosen: [],
    order: List<Size>.filled_by(position_count, number => number),
    open_counts: [position_count],
  }
}

// Returns the positions of the next packing, in no particular order.
fn Puzzle.next_solution(
  self,
  edit search: Search,
  fits: pure fn(Side<Label, Mark>, Side<Label, Mark>) -> Bool,
) -> List<Size>? {
  proved require @is_searched_by(search, fits)
  claim @is_searched_by(search, fits)
  claim if result is some(found) { @is_solution(found, fits) }
  claim result is none or steps_left(search.open_counts) < steps_left(old search.open_counts)

  // The search passes just the solution that it returns, and only returns none if none is left.
  claim every solution: List<Size> {
    if @is_solution(solution, fits) {
      Int((old search).has_ahead(solution))
        == if result is some(found) {
          Int(search.has_ahead(solution)) + Int(have_same_items(solution, found))
        } else {
          0
        }
    }
  }

  while not @is_at_solution(search) {
    decreases steps_left(search.open_counts)
    invariant steps_left(search.open_counts) <= steps_left(old search.open_counts)
    invariant every solution: List<Size> {
      if @is_solution(solution, fits) {
        search.has_ahead(solution) == (old search).has_ahead(solution)
      }
    }

    if @advance(edit search, fits) == :exhausted { return none }
  }

  spec start = search
  last = search.close(search.open().size - 1)
  prove every solution: List<Size> {
    if @is_solution(solution, fits) {
      Int(start.has_ahead(solution))
        == Int(search.has_ahead(solution)) + Int(have_same_items(solution, search.chosen + [last]))
    }
  } by {
    @finishing_drops(start, search, last, solution, fits)
  }

  search.chosen + [last]
}

// Any open position will do for the last piece.
fn Puzzle.is_at_solution(self, search: Search) -> Bool {
  search.chosen.size + 1 >= @pieces.size and not search.open().is_empty()
}

// What one step of a search did. If it took a piece back, this has the number of that position.
type Step = placed | took_back(Size) | exhausted

// Takes the next step, when no scout is steering.
fn Puzzle.advance(
  self,
  edit search: Search,
  fits: pure fn(Side<Label, Mark>, Side<Label, Mark>) -> Bool,
) -> Step {
  proved require @is_searched_by(search, fits) and not @is_at_solution(search)
  claim @keeps_solutions(old search, search, result == :exhausted, fits)
  claim result == :exhausted or steps_left(search.open_counts) < steps_left(old search.open_counts)

  needed = @still_needed(search.chosen)
  proof @search_can_pick(search, needed, fits)
  @take_step(edit search, @pick(search.open(), needed), needed, fits)
}

// Chooses the open position that was picked. If none was, it goes back from the dead end.
fn Puzzle.take_step(
  self,
  edit search: Search,
  picked: Size?,
  needed: [Int],
  fits: pure fn(Side<Label, Mark>, Side<Label, Mark>) -> Bool,
) -> Step {
  proved require @is_searched_by(search, fits) and not @is_at_solution(search)
  proved require @needs(search.chosen, needed) and @is_safe_pick(picked, search.open(), needed)
  claim @keeps_solutions(old search, search, result == :exhausted, fits)
  claim result == :exhausted or steps_left(search.open_counts) < steps_left(old search.open_counts)
  claim if result is :took_back(number) { number < @positions.size }

  if picked is some(at) {
    @choose(edit search, at, needed, fits)
    return :placed
  }

  prove every solution: List<Size> {
    if @is_solution(solution, fits) { not search.leads_to(search.chosen.size, solution) }
  } by {
    @dead_end_leads_nowhere(search, needed, solution, fits)
  }

  last = search.chosen.last() else return :exhausted
  search.go_back()
  :took_back(last)
}

fn Search.open(self) -> [Size] { @order[..@open_counts[@chosen.size]] }

// Takes a position out of those that are open, and returns it.
fn Search.close(edit self, at: Size) -> Size {
  proved require at < @open().size
  claim (old self).closes_to(self, result) and @order.get(@open().size) == result
  claim steps_left(@open_counts) + tree_size(@open().size) < steps_left(old @open_counts)

  last = @open_counts[@chosen.size] - 1
  @order.swap(at, last)
  @open_counts[@chosen.size] = last
  @order[last]
}

fn Search.go_back(edit self) {
  proved require not @chosen.is_empty()
  claim steps_left(@open_counts) < steps_left(old @open_counts)
  claim @is_above(old self, (old @chosen)[(old @chosen).size - 1])
  claim every solution: List<Size> {
    (old self).has_ahead(solution)
      == (@has_ahead(solution) or (old self).leads_to(old @chosen.size, solution))
  }

  @open_counts.truncate(@chosen.size)
  @chosen.truncate(@chosen.size - 1)
}

// Adds one of the open positions to the chosen ones.
fn Puzzle.choose(
  self,
  edit search: Search,
  at: Size,
  needed: [Int],
  fits: pure fn(Side<Label, Mark>, Side<Label, Mark>) -> Bool,
) {
  proved require @is_searched_by(search, fits) and search.chosen.size + 1 < @pieces.size
  proved require at < search.open().size and @needs(search.chosen, needed)
  claim steps_left(search.open_counts) < steps_left(old search.open_counts)
  claim @is_searched_by(search, fits)
  claim every solution: List<Size> {
    if @is_solution(solution, fits) {
      search.has_ahead(solution) == (old search).has_ahead(solution)
    }
  }

  first = search.close(at)
  spec middle = search
  proof @open_is_new(old search, first, fits)
  prove every number in search.open() { number < @positions.size } by {
    @open_is_new(search, number, fits)
  }

  @go_deeper(edit search, first, needed[@positions[first].kind] == 1, fits)

  prove every number: Size {
    if middle.is_open(middle.chosen.size, number) {
      search.is_open(search.chosen.size, number) == @is_partial(search.chosen + [number], fits)
    }
  } by {
    @adding_both(middle.chosen, first, number, fits)
  }

  prove every solution: List<Size> {
    if @is_solution(solution, fits) {
      search.has_ahead(solution) == (old search).has_ahead(solution)
    }
  } by {
    @choosing_keeps(old search, middle, search, first, solution, fits)
  }

  prove every depth in 0..search.chosen.size { search.chosen[..depth] == middle.chosen[..depth] }
}

// Chooses a position that's closed, and leaves open just those that can be used along with it.
fn Puzzle.go_deeper(
  self,
  edit search: Search,
  first: Size,
  is_last_of_kind: Bool,
  fits: pure fn(Side<Label, Mark>, Side<Label, Mark>) -> Bool,
) {
  proved require first < @positions.size
    and every number in search.open() { number < @positions.size }
  proved require search.order.get(search.open().size) == first
  claim (old search).is_above(search, first)
  claim steps_left(search.open_counts)
    <= steps_left(old search.open_counts) + tree_size((old search).open().size)
  claim every number: Size {
    search.is_open(search.chosen.size, number)
      == ((old search).is_open(old search.chosen.size, number)
        and @stays_open(number, first, is_last_of_kind, fits))
  }

  open_count = search.open().size
  kept = @move_usable_forward(edit search.order, open_count, first, is_last_of_kind, fits)
  proof trees_grow(kept, open_count)
  search.chosen.push(first)
  search.open_counts.push(kept)
}

// Reorders the first few positions so that those which can be used with `first` are at the start,
// and returns how many those are.
fn Puzzle.move_usable_forward(
  self,
  edit order: List<Size>,
  count: Size,
  first: Size,
  is_last_of_kind: Bool,
  fits: pure fn(Side<Label, Mark>, Side<Label, Mark>) -> Bool,
) -> Size {
  proved require count <= order.size and order.all_distinct(number => number)
  proved require first < @positions.size and every at in 0..count { order[at] < @positions.size }
  claim result <= count and is_shuffled(order, old order, count)
  claim every at in 0..count {
    @stays_open(order[at], first, is_last_of_kind, fits) == (at < result)
  }

  placed = @positions[first]
  cell_in = @cells_by_slot(placed)
  var kept: Size = 0
  for at in 0..count {
    invariant kept <= at and is_shuffled(order, old order, count)

    // Of the positions that have been tested, the usable ones come first.
    invariant every i in 0..at {
      @stays_open(order[i], first, is_last_of_kind, fits) == (i < kept)
    }

    position = @positions[order[at]]
    if is_last_of_kind and position.kind == placed.kind { continue }
    proof @slots_decide(order[at], first, fits)
    if @can_join(position, placed, cell_in, fits) {
      order.swap(kept, at)
      kept += 1
    }
  }

  kept
}

// Returns how many pieces of each kind have no position yet.
fn Puzzle.still_needed(self, chosen: [Size]) -> List<Int> {
  proved require every number in chosen { number < @positions.size }
  claim @needs(chosen, result)

  var needed = List.filled(@kinds.size, 0)
  for piece in @pieces { needed[piece.kind] += 1 }
  for number in chosen { needed[@positions[number].kind] -= 1 }
  needed
}
