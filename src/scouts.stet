// Getting the search to its first packing.
//
// One bad choice near the start can keep a search busy for years, although a packing is easy to
// find, or to rule out, from another start. So until there's an answer, the search takes turns with
// scouts: short searches that start afresh and choose differently. Each is a complete search, so
// the first one to reach a packing carries on to list them all, and one that runs out shows that
// there are none. Turns are measured in work and not time, so every run takes the same course.

part of orientations

// The numbers below were tuned on the puzzles in tests/easy_puzzles.tests. Changing one can't lose
// a packing, but it can change their order.

// A scout can only take over if it gets stuck with less than a quarter of the pieces placed. One
// that gets farther hasn't shown that the start is what's hard.
const early_divisor = 4

// The search gets at least this many times the work of each scout, since it keeps its progress.
const least_search_share = 4

// A kind's rank is drawn from this many steps for each cell after its first. That's enough for ties
// to be rare, and single cells always have the lowest rank.
const ranks_per_cell = 64

// Positions of the same rank are put in a random order, by a draw from this many numbers.
const tie_breakers = 1024

// Seeking trouble finds a part that can't be filled, but most trays are best filled from their
// corners. So only one scout in this many does it.
const rounds_per_seeker = 3

// A slot's choices are multiplied by this before they're divided by its trouble. Trouble is a u32,
// so the quotient never rounds down to zero.
const trouble_scale = 1 << 32

// What steers a scout. It only affects how soon there's an answer, and the order of the packings.
type Scout {
  // Of the positions that could come next, it tries the one with the highest priority.
  priorities: List<(Int, Int)>,
  // How often this scout and earlier ones have had to take a piece back out of each slot.
  trouble: List<u32>,
  // Whether it goes to a troublesome slot even if another has fewer choices.
  seeks_trouble: Bool,
}

// An unfinished search gives the most pieces that it had placed during its turn.
type Progress = at_solution | exhausted | unfinished(Int)

// Returns a search that has every solution ahead, or none if there's no solution.
fn Puzzle.start_search(
  self,
  fits: pure fn(Side<Label, Mark>, Side<Label, Mark>) -> Bool,
) -> Search? {
  proved require not @pieces.is_empty()
  claim if result is some(search) { @is_searched_by(search, fits) }
  claim every solution: List<Size> {
    if @is_solution(solution, fits) { result is some(search) and search.has_ahead(solution) }
  }

  // This is enough to place every piece, if none is taken back.
  one_try = @pieces.size.saturating_mul(@positions.size + @slots.size)
  var search = Search.new(@positions.size), no_scout: Scout? = none, scout: Scout? = none
  var shallowest = @pieces.size / early_divisor
  proof @search_can_start(search, fits)
  for round in 1..Int.max_value() {
    invariant every solution: List<Size> {
      if @is_solution(solution, fits) { search.has_ahead(solution) }
    }

    // Scouts get 1, 2, 1, 4, 1, 2, 1, 8… tries, since some answers take many starts and some take a
    // long one. Their share shrinks, so that they add little to a search that has to be long.
    work = one_try.saturating_mul(round & -round)
    share = least_search_share + round.isqrt()
    match @work_on(edit search, edit no_scout, work.saturating_mul(share), fits) {
      :at_solution => break
      :exhausted => return none
      :unfinished(depth) => shallowest = min(shallowest, depth)
    }

    scout = @next_scout(scout, round)
    var fresh = Search.new(@positions.size)
    match @work_on(edit fresh, edit scout, work, fits) {
      :at_solution => return fresh
      :exhausted => return none
      // A scout that gets stuck early, and earlier than any search has, has found what's hard. It
      // has the least left to try, so it takes over.
      :unfinished(depth) => if depth < shallowest { (search, shallowest) = (fresh, depth) }
    }
  }

  search
}

// Advances a search until it's one step from a solution, or has done about this much work.
fn Puzzle.work_on(
  self,
  edit search: Search,
  edit scout: Scout?,
  work: Int,
  fits: pure fn(Side<Label, Mark>, Side<Label, Mark>) -> Bool,
) -> Progress {
  proved require @is_searched_by(search, fits) and @can_steer(scout)
  claim @is_searched_by(search, fits)
    and @can_steer(scout)
    and (scout is none) == (old scout is none)
  claim every solution: List<Size> {
    if @is_solution(solution, fits) {
      (old search).has_ahead(solution) == (result != :exhausted and search.has_ahead(solution))
    }
  }

  var work_left = work, deepest = 0
  while not @is_at_solution(search) {
    decreases steps_left(search.open_counts)

    // No solution is passed on the way, so a search can be dropped or kept at any point.
    invariant every solution: List<Size> {
      if @is_solution(solution, fits) {
        search.has_ahead(solution) == (old search).has_ahead(solution)
      }
    }

    if work_left < 0 { return :unfinished(deepest) }
    work_left -= search.open().size + @slots.size

    (depth, last) = (search.chosen.size, search.chosen.last())
    deepest = max(deepest, depth)
    if not @advance(edit search, scout, fits) { return :exhausted }
    if search.chosen.size < depth and last is some(taken_back) and edit scout is some(learner) {
      learner.blame(@positions[taken_back].slots)
    }
  }

  :at_solution
}

// Each scout ranks the kinds anew. Large ones tend to come first, since small ones fit in what
// those leave.
fn Puzzle.next_scout(self, take previous: Scout?, round: Int) -> Scout {
  proved require @can_steer(previous)
  claim @can_steer(result)

  var rng = random.new(round)
  ranks = @kinds.map(kind => rng.below(ranks_per_cell * (kind.cells.size - 1) + 1))
  Scout {
    priorities: @positions.map(position => (ranks[position.kind], rng.below(tie_breakers))),
    trouble: previous?.trouble else List.filled(@slots.size, u32(0)),
    seeks_trouble: round % rounds_per_seeker == 0,
  }
}

fn Scout.blame(edit self, slots: [Size]) {
  proved require every slot in slots { slot < @trouble.size }
  claim @trouble.size == old @trouble.size and @priorities == old @priorities

  for slot in slots { @trouble[slot] = @trouble[slot].saturating_add(1) }
}

// Returns a slot that has few choices and has given much trouble. So a scout starts where earlier
// ones got stuck, and not with the easy part that they filled first.
fn Scout.hardest_slot(self, in_slot: [Int]) -> Size {
  proved require in_slot.size == @trouble.size and not in_slot.is_empty()
  claim result < in_slot.size

  ease = List.filled_by(in_slot.size, slot => {
    choices = in_slot[slot]
    for_its_trouble = i128(choices) * trouble_scale / (Int(@trouble[slot]) + 1)
    (choices == 0, if @seeks_trouble { 0 } else { choices }, for_its_trouble)
  })

  ease.find_min_by(key => key) else panic("a piece is needed, and it has a position")
}
