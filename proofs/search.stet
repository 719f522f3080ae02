// Why the search finds each solution once.

part of orientations

spec fn Search.is_open(self, depth: Int, number: Size) -> Bool {
  opaque
  0 <= depth < @open_counts.size and any at in 0..@open_counts[depth] { @order[at] == number }
}

// The solution has the first few chosen positions, and its others are open at that depth.
spec fn Search.leads_to(self, depth: Int, solution: [Size]) -> Bool {
  opaque
  0 <= depth <= @chosen.size
    and (every i in 0..depth { solution.has(@chosen[i]) })
    and every number in solution { @chosen[..depth].has(number) or @is_open(depth, number) }
}

// The search has yet to find this solution.
spec fn Search.has_ahead(self, solution: [Size]) -> Bool {
  opaque
  any depth in 0..@chosen.size + 1 { @leads_to(depth, solution) }
}

// Some piece is left, and each open position could be added at its depth.
spec fn Puzzle.is_searched_by(
  self,
  search: Search,
  fits: pure fn(Side<Label, Mark>, Side<Label, Mark>) -> Bool,
) -> Bool {
  opaque

  search.chosen.size < @pieces.size and every depth in 0..search.chosen.size + 1 {
    @is_partial(search.chosen[..depth], fits) and every number: Size {
      if search.is_open(depth, number) { @is_partial(search.chosen[..depth] + [number], fits) }
    }
  }
}

// The search passed no solution on the way, so it can be dropped or kept at any point. If it's
// over, none was ahead.
spec fn Puzzle.keeps_solutions(
  self,
  before: Search,
  after: Search,
  is_over: Bool,
  fits: pure fn(Side<Label, Mark>, Side<Label, Mark>) -> Bool,
) -> Bool {
  @is_searched_by(after, fits) and every solution: List<Size> {
    if @is_solution(solution, fits) {
      before.has_ahead(solution) == (not is_over and after.has_ahead(solution))
    }
  }
}

spec fn Search.closes_to(self, later: Search, closed: Size) -> Bool {
  later.chosen == @chosen
    and @is_open(@chosen.size, closed)
    and every depth in 0..@chosen.size + 1 {
      every number: Size {
        later.is_open(depth, number)
          == (@is_open(depth, number) and not (depth == @chosen.size and number == closed))
      }
    }
}

// The other search is one deeper than this one, and is the same up to there.
spec fn Search.is_above(self, deeper: Search, last: Size) -> Bool {
  deeper.chosen == @chosen + [last] and every depth in 0..@chosen.size + 1 {
    every number: Size { deeper.is_open(depth, number) == @is_open(depth, number) }
  }
}

spec fn Puzzle.stays_open(
  self,
  number: Size,
  first: Size,
  is_last_of_kind: Bool,
  fits: pure fn(Side<Label, Mark>, Side<Label, Mark>) -> Bool,
) -> Bool {
  @are_compatible(number, first, fits)
    and not (is_last_of_kind and @kind_of(number) == @kind_of(first))
}

// Only the first few items have changed places.
spec fn is_shuffled(order: [Size], before: [Size], count: Int) -> Bool {
  order.size == before.size
    and 0 <= count <= order.size
    and order.all_distinct(number => number)
    and (every at in count..order.size { order[at] == before[at] })
    and every number: Size { order[..count].has(number) == before[..count].has(number) }
}

// A solution can be reached from only one depth, since a chosen position isn't open at its own.
proof fn Search.only_deepest_leads(self, solution: [Size]) {
  require @leads_to(@chosen.size, solution), @chosen.all_distinct(number => number)
  claim every depth in 0..@chosen.size { not @leads_to(depth, solution) }
}

// Closing a position gives up just the solutions that would add it to the chosen ones.
proof fn Search.closing_drops(self, later: Search, closed: Size, solution: [Size]) {
  require @closes_to(later, closed), @chosen.all_distinct(number => number)

  spec is_dropped = @leads_to(@chosen.size, solution) and solution.has(closed)

  require not @chosen.has(closed)

  claim later.has_ahead(solution) == (@has_ahead(solution) and not is_dropped)
  claim if is_dropped { @has_ahead(solution) }

  // No other depth can still reach a solution that's dropped.
  if is_dropped { @only_deepest_leads(solution) }
}

proof fn Search.deepening_adds(self, deeper: Search, last: Size, solution: [Size]) {
  require @is_above(deeper, last)
  claim deeper.has_ahead(solution)
    == (@has_ahead(solution) or deeper.leads_to(deeper.chosen.size, solution))
}

// Some of a solution's positions can be used together too.
proof fn Puzzle.part_is_partial(
  self,
  some_of: [Size],
  solution: [Size],
  fits: pure fn(Side<Label, Mark>, Side<Label, Mark>) -> Bool,
) {
  require @is_partial(solution, fits)
  require some_of.all_distinct(number => number), every number in some_of { solution.has(number) }
  claim @is_partial(some_of, fits)

  prove every kind in 0..@kinds.size { @supply(some_of, kind) <= @supply(solution, kind) } by {
    subset_counts_less(some_of, solution, number => @kind_of(number) == kind)
  }
}

proof fn Puzzle.open_is_new(
  self,
  search: Search,
  number: Size,
  fits: pure fn(Side<Label, Mark>, Side<Label, Mark>) -> Bool,
) {
  require @is_searched_by(search, fits), search.is_open(search.chosen.size, number)
  claim @is_partial(search.chosen + [number], fits) and number < @positions.size
  claim search.chosen.all_distinct(each => each) and not search.chosen.has(number)
}

// The solutions that closing a position gave up are just those that choosing it can reach.
proof fn Puzzle.choosing_keeps(
  self,
  start: Search,
  middle: Search,
  end: Search,
  first: Size,
  solution: [Size],
  fits: pure fn(Side<Label, Mark>, Side<Label, Mark>) -> Bool,
) {
  require @is_searched_by(start, fits), start.closes_to(middle, first), middle.is_above(end, first)
  require @keeps_usable(middle, end, fits), @is_solution(solution, fits)
  claim end.has_ahead(solution) == start.has_ahead(solution)

  depth = start.chosen.size
  start.closing_drops(middle, first, solution)
  middle.deepening_adds(end, first, solution)
  if start.leads_to(depth, solution) and solution.has(first) {
    prove every number in solution {
      if not end.chosen.has(number) { end.is_open(depth + 1, number) }
    } by {
      @part_is_partial(end.chosen + [number], solution, fits)
    }
  }
}

// At its new depth, the deeper search has just the open positions that can still be added.
spec fn Puzzle.keeps_usable(
  self,
  search: Search,
  deeper: Search,
  fits: pure fn(Side<Label, Mark>, Side<Label, Mark>) -> Bool,
) -> Bool {
  every number: Size {
    deeper.is_open(deeper.chosen.size, number)
      == (search.is_open(search.chosen.size, number)
        and @is_partial(deeper.chosen + [number], fits))
  }
}

// Closing a position for the last piece gives up just the one solution that it completes.
proof fn Puzzle.finishing_drops(
  self,
  start: Search,
  end: Search,
  last: Size,
  solution: [Size],
  fits: pure fn(Side<Label, Mark>, Side<Label, Mark>) -> Bool,
) {
  require @is_searched_by(start, fits), start.closes_to(end, last)
  require start.chosen.size + 1 == @pieces.size, @is_solution(solution, fits)
  claim Int(start.has_ahead(solution))
    == Int(end.has_ahead(solution)) + Int(have_same_items(solution, start.chosen + [last]))

  (depth, found) = (start.chosen.size, start.chosen + [last])
  start.closing_drops(end, last, solution)
  if start.leads_to(depth, solution) and solution.has(last) {
    pigeonhole(found, number => number, solution)
  }
}

proof fn Puzzle.dead_end_leads_nowhere(
  self,
  search: Search,
  needed: [Int],
  solution: [Size],
  fits: pure fn(Side<Label, Mark>, Side<Label, Mark>) -> Bool,
) {
  require @needs(search.chosen, needed),
    not @has_room(search.open(), needed),
    @is_solution(solution, fits)
  claim not search.leads_to(search.chosen.size, solution)

  if search.leads_to(search.chosen.size, solution) {
    @solution_needs_room(solution, search.chosen, search.open(), needed, fits)
  }
}

// While some piece is left, its kind is needed. No kind is needed less than zero times.
proof fn Puzzle.something_is_needed(
  self,
  chosen: [Size],
  needed: [Int],
  fits: pure fn(Side<Label, Mark>, Side<Label, Mark>) -> Bool,
) {
  require @is_partial(chosen, fits), chosen.size < @pieces.size, @needs(chosen, needed)
  claim (every count in needed { 0 <= count <= @pieces.size }) and any count in needed { count > 0 }

  @shortages_add_up(chosen, @kinds.size)
  prove @pieces.count(piece => piece.kind < @kinds.size) == @pieces.size
}

proof fn Puzzle.search_can_pick(
  self,
  search: Search,
  needed: [Int],
  fits: pure fn(Side<Label, Mark>, Side<Label, Mark>) -> Bool,
) {
  require @is_searched_by(search, fits), @needs(search.chosen, needed)
  claim @can_pick(search.open(), needed)

  @something_is_needed(search.chosen, needed, fits)
  prove every number in search.open() { number < @positions.size } by {
    @open_is_new(search, number, fits)
  }
}

proof fn Puzzle.search_can_start(
  self,
  search: Search,
  fits: pure fn(Side<Label, Mark>, Side<Label, Mark>) -> Bool,
) {
  require not @pieces.is_empty(), search.chosen.is_empty()
  require every number: Size { search.is_open(0, number) == (number < @positions.size) }
  claim @is_searched_by(search, fits)
  claim every solution: List<Size> {
    if @is_solution(solution, fits) { search.has_ahead(solution) }
  }

  prove every kind in 0..@kinds.size { @demand(kind) >= 1 }
}

// No search from these counts of open positions takes more steps than this.
spec fn steps_left(open_counts: [Size]) -> Int {
  opaque

  claim result >= 0

  open_counts.sum(count => tree_size(count))
}

// Each open position is chosen or isn't.
spec fn tree_size(count: Int) -> Int {
  claim result >= 1

  if count <= 0 { 1 } else { 1 + 2 * tree_size(count - 1) }
}

proof fn trees_grow(small: Int, large: Int) {
  require 0 <= small <= large
  decreases large
  claim tree_size(small) <= tree_size(large)

  if small < large { trees_grow(small, large - 1) }
}
