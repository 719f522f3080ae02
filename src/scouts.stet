// Getting the search to its first packing.
//
// One bad choice near the start can keep a search busy for years, although a packing is easy to
// find, or to rule out, from another start. So until there's an answer, the search takes turns with
// scouts: short searches that start afresh and choose differently. Each is a complete search, so
// the first one to reach a packing carries on to list them all, and one that runs out shows that
// there are none. Turns are measured in work and not time, so every run takes the same course.

part of orientations

// The numbers below were tuned on the puzzles in tests/easy_puzzles.tests. Changing one can't lose
// a packing, but it can change their order.

// A scout can only take over if it gets stuck with less than a quarter of the pieces placed. One
// that gets farther hasn't shown that the start is what's hard.
const early_divisor = 4

// For each unit of a scout's work, the search gets this many, and more in later rounds. It's the
// one that keeps its progress.
const base_search_share = 4

// A kind's rank is drawn from this many steps for each cell after its first. That's enough for ties
// to be rare, and single cells always have the lowest rank.
const ranks_per_cell = 64

// Positions of the same rank are put in a random order, by a draw from this many numbers.
const tie_breakers = 1024

// Seeking trouble finds a part that can't be filled, but most trays are best filled from their
// corners. So only one scout in this many does it.
const rounds_per_seeker = 3

// A slot's choices are multiplied by this before they're divided by its trouble. Trouble is a u32,
// so the quotient never rounds down to zero.
const trouble_scale = 1 << 32

// What steers a scout. It only affects how soon there's an answer, and the order of the packings.
type Scout {
  // Of the positions that could come next, it tries the one with the highest priority.
  priorities: List<(Int, Int)>,
  // How often this scout and earlier ones have had to take a piece back out of each slot.
  trouble: List<u32>,
  // Whether it goes to a troublesome slot even if another has fewer choices.
  seeks_trouble: Bool,
}

// An unfinished search gives the most pieces that it had placed during its turn.
type Progress = at_solution | exhausted | unfinished(Int)

// Returns a search that has every solution ahead, or none if there's no solution.
fn Puzzle.start_search(
  self,
  fits: pure fn(Side<Label, Mark>, Side<Label, Mark>) -> Bool,
) -> Search? {
  proved require not @pieces.is_empty()
  claim if result is some(search) { @is_searched_by(search, fits) }
  claim every solution: List<Size> {
    if @is_solution(solution, fits) { result is some(search) and search.has_ahead(solution) }
  }

  // This is enough to place every piece, if none is taken back.
  one_try = @pieces.size.saturating_mul(@positions.size + @slots.size)
  var search = Search.new(@positions.size), trouble = List.filled(@slots.size, u32(0))
  var shallowest = @pieces.size / early_divisor
  proof @search_can_start(search, fits)
  for round in 1..Int.max_value() {
    invariant trouble.size == @slots.size
    invariant every solution: List<Size> {
      if @is_solution(solution, fits) { search.has_ahead(solution) }
    }

    // Scouts get 1, 2, 1, 4, 1, 2, 1, 8… tries, since some answers take many starts and some take a
    // long one. Their share shrinks, so that they add little to a search that has to be long.
    work = one_try.saturating_mul(round & -round)
    share = base_search_share + round.isqrt()
    match @run_search(edit search, work.saturating_mul(share), fits) {
      :at_solution => break
      :exhausted => return none
      :unfinished(depth) => shallowest = min(shallowest, depth)
    }

    var scout = @new_scout(round, trouble), fresh = Search.new(@positions.size)
    match @run_scout(edit scout, edit fresh, work, fits) {
      :at_solution => return fresh
      :exhausted => return none
      // A scout that gets stuck early, and earlier than any search has, has found what's hard. It
      // has the least left to try, so it takes over.
      :unfinished(depth) => if depth < shallowest { (search, shallowest) = (fresh, depth) }
    }

    trouble = scout.trouble
  }

  search
}

// How much work is left of a turn, and the most pieces that have been placed during it.
type Budget { work_left: Int, deepest: Int = 0 }

// Pays for a search's next step, or returns false if the turn is over. A step looks at each open
// position and each slot.
fn Budget.pay_for_step(edit self, search: Search, slot_count: Size) -> Bool {
  if @work_left < 0 { return false }
  @work_left -= search.open().size + slot_count
  @deepest = max(@deepest, search.chosen.size)
  true
}

// Advances a search until it's one step from a solution, or has done about this much work.
fn Puzzle.run_search(
  self,
  edit search: Search,
  work: Int,
  fits: pure fn(Side<Label, Mark>, Side<Label, Mark>) -> Bool,
) -> Progress {
  proved require @is_searched_by(search, fits)
  claim @keeps_solutions(old search, search, result == :exhausted, fits)

  var budget = Budget { work_left: work }
  while not @is_at_solution(search) {
    decreases steps_left(search.open_counts)
    invariant @keeps_solutions(old search, search, false, fits)

    if not budget.pay_for_step(search, @slots.size) { return :unfinished(budget.deepest) }
    if @advance(edit search, fits) == :exhausted { return :exhausted }
  }

  :at_solution
}

// Gives a scout its turn. It picks the positions, and learns where pieces have to be taken back.
fn Puzzle.run_scout(
  self,
  edit scout: Scout,
  edit search: Search,
  work: Int,
  fits: pure fn(Side<Label, Mark>, Side<Label, Mark>) -> Bool,
) -> Progress {
  proved require @is_searched_by(search, fits) and @can_steer(scout)
  claim @keeps_solutions(old search, search, result == :exhausted, fits) and @can_steer(scout)

  var budget = Budget { work_left: work }
  while not @is_at_solution(search) {
    decreases steps_left(search.open_counts)
    invariant @keeps_solutions(old search, search, false, fits) and @can_steer(scout)

    if not budget.pay_for_step(search, @slots.size) { return :unfinished(budget.deepest) }
    needed = @still_needed(search.chosen)
    proof @search_can_pick(search, needed, fits)
    match @take_step(edit search, @pick_for_scout(scout, search.open(), needed), needed, fits) {
      :placed => {}
      :took_back(number) => scout.blame(@positions[number].slots)
      :exhausted => return :exhausted
    }
  }

  :at_solution
}

// Each scout ranks the kinds anew. Large ones tend to come first, since small ones fit in what
// those leave.
fn Puzzle.new_scout(self, round: Int, take trouble: List<u32>) -> Scout {
  proved require trouble.size == @slots.size
  claim @can_steer(result)

  var rng = random.new(round)
  ranks = @kinds.map(kind => rng.below(ranks_per_cell * (kind.cells.size - 1) + 1))
  Scout {
    priorities: @positions.map(position => (ranks[position.kind], rng.below(tie_breakers))),
    trouble,
    seeks_trouble: round % rounds_per_seeker == 0,
  }
}

// Says which of the open positions a scout tries next, or returns none at a dead end.
fn Puzzle.pick_for_scout(self, scout: Scout, open: [Size], needed: [Int]) -> Size? {
  proved require @can_steer(scout) and @can_pick(open, needed)
  claim @is_safe_pick(result, open, needed)

  choices = try @count_choices(open, needed)

  // This takes longer than the rest of a step, so a search that has to be long goes without it.
  if not @rooms_might_take(open, choices.needed_slots) { return none }

  goal = choices.goal(needed, scout.hardest_slot(choices.in_slot))
  open.find_max_by(number => (@positions[number].meets(goal), scout.priorities[number]))
}

fn Scout.blame(edit self, slots: [Size]) {
  proved require every slot in slots { slot < @trouble.size }
  claim @trouble.size == old @trouble.size and @priorities == old @priorities

  for slot in slots { @trouble[slot] = @trouble[slot].saturating_add(1) }
}

// Returns a slot that has few choices and has given much trouble. So a scout starts where earlier
// ones got stuck, and not with the easy part that they filled first.
fn Scout.hardest_slot(self, in_slot: [Int]) -> Size {
  proved require in_slot.size == @trouble.size and not in_slot.is_empty()
  claim result < in_slot.size

  ease = List.filled_by(in_slot.size, slot => {
    choices = in_slot[slot]
    for_its_trouble = i128(choices) * trouble_scale / (Int(@trouble[slot]) + 1)
    (choices == 0, if @seeks_trouble { 0 } else { choices }, for_its_trouble)
  })

  ease.find_min_by(key => key) else panic("a piece is needed, and it has a position")
}
