// Which turns a puzzle or a kit allows, and whether its cells are squares or cubes.

part of orientations

// The allowed turns. Any shift is allowed too.
pub type Moves { pub readonly grid: Grid, pub readonly turns: List<Turn> }
  // The identity is first, and no turn is listed twice.
  claim @turns.size > 0 and @turns[0] == Turn.identity()
  claim @turns.all_distinct(turn => turn)
  // The turns form a group. Without that, "the same shape" wouldn't be an equivalence.
  claim every turn in @turns { @turns.has(turn.inverse()) }
  claim every first in @turns {
    every second in @turns { @turns.has(first.then(second)) }
  }
  // No turn stands squares on their edges.
  claim @grid == :cubes or keep_squares_flat(@turns)

// The 24 rotations of a cube.
pub const cubes: Moves = generate(:cubes, [Turn.about(:z), Turn.about(:x)])

// The 24 rotations of a cube, and their 24 mirror images.
pub const cubes_with_mirrors: Moves =
  generate(:cubes, [Turn.about(:z), Turn.about(:x), Turn.mirror(:x)])

// The 4 rotations of a square.
pub const squares: Moves = generate(:squares, [Turn.about(:z)])

// The 4 rotations of a square, and their 4 mirror images. A square's top stays on top.
pub const squares_with_mirrors: Moves = generate(:squares, [Turn.about(:z), Turn.mirror(:x)])

// Each of those has the grid that its name says, and just the turns that it should.
claim cubes.grid == :cubes and cubes_with_mirrors.grid == :cubes
claim squares.grid == :squares and squares_with_mirrors.grid == :squares
claim cubes.turns.size == 24 and cubes_with_mirrors.turns.size == 48
claim squares.turns.size == 4 and squares_with_mirrors.turns.size == 8

claim every turn: Turn {
  stays_upright = turn.face(:up) == :up
  cubes_with_mirrors.turns.has(turn)
    and cubes.turns.has(turn) != turn.is_mirrored()
    and squares_with_mirrors.turns.has(turn) == stays_upright
    and squares.turns.has(turn) == (stays_upright and not turn.is_mirrored())
}

// This turn would stand squares on their edges.
pub data LeavesPlane { turn: Turn }

pub LeavesPlane is Shown {
  fn text(self) -> Text { "the turn {@turn} takes squares out of their plane" }
}

// Allows the given turns, and all that can be done by repeating and combining them. For bricks
// that have to stay upright, write `Moves.generated_by(:cubes, [Turn.about(:z)])`.
pub fn Moves.generated_by(grid: Grid, generators: [Turn]) -> Moves fails LeavesPlane {
  claim fails == (grid == :squares and any turn in generators { turn.face(:up).axis != :z })
  claim if succeeds {
    result.grid == grid and every turn in generators { result.turns.has(turn) }
  }

  // Nothing more is allowed than has to be: any group that has the generators has all these turns.
  claim if succeeds {
    every group: Moves {
      if group.has_all(generators) { group.has_all(result.turns) }
    }
  }

  claim never panics
  claim terminates

  if grid == :squares and generators.first_where(each => each.face(:up).axis != :z) is some(turn) {
    fail LeavesPlane { turn }
  }

  generate(grid, generators)
}

fn generate(grid: Grid, generators: [Turn]) -> Moves {
  proved require grid == :cubes or keep_squares_flat(generators)
  claim result.grid == grid and every turn in generators { result.turns.has(turn) }
  claim every group: Moves {
    if group.has_all(generators) { group.has_all(result.turns) }
  }

  claim terminates

  var turns: List<Turn> = [Turn.identity()]
  for turn in generators { turns.push_unique(turn) }

  // Each turn is combined with all those before it. The list stops growing at 48 or sooner.
  var done: Size = 0
  while done < turns.size {
    decreases 6 * 6 * 6 - done
    invariant turns.size <= 6 * 6 * 6 by { turns_are_few(turns) }
    invariant every i in 0..done { turns.has(turns[i].inverse()) }
    invariant every i in 0..done {
      every j in 0..done { turns.has(turns[i].then(turns[j])) }
    }

    add_combinations(edit turns, done)
    done += 1
  }

  Moves { grid, turns }
}

// Adds the inverse of one turn, and what it makes with itself and with each turn before it.
fn add_combinations(edit turns: List<Turn>, index: Size) {
  require index < turns.size
  claim (old turns).is_prefix_of(turns)
  claim if (old turns).all_distinct(turn => turn) { turns.all_distinct(turn => turn) }
  claim if keep_squares_flat(old turns) { keep_squares_flat(turns) }
  claim every group: Moves {
    if group.has_all(old turns) { group.has_all(turns) }
  }

  claim turns.has(turns[index].inverse())
  claim every i in 0..=index {
    turns.has(turns[index].then(turns[i])) and turns.has(turns[i].then(turns[index]))
  }

  newest = turns[index]
  turns.push_unique(newest.inverse())
  for earlier in 0..index + 1 {
    invariant if keep_squares_flat(old turns) { keep_squares_flat(turns) }
    invariant every group: Moves {
      if group.has_all(old turns) { group.has_all(turns) }
    }

    invariant every i in 0..earlier {
      turns.has(newest.then((old turns)[i])) and turns.has((old turns)[i].then(newest))
    }

    turns.push_unique(newest.then(turns[earlier]))
    turns.push_unique(turns[earlier].then(newest))
  }
}

spec fn Moves.has_all(self, turns: [Turn]) -> Bool {
  every turn in turns { @turns.has(turn) }
}

spec fn keep_squares_flat(turns: [Turn]) -> Bool {
  every turn in turns { turn.face(:up).axis == :z }
}

// A turn is three faces, so it can be numbered by three digits in base 6.
proof fn turns_are_few(turns: [Turn]) {
  require turns.all_distinct(turn => turn)
  claim turns.size <= 6 * 6 * 6

  pigeonhole_in_range(
    turns,
    turn => Int(turn.to_east) * 36 + Int(turn.to_north) * 6 + Int(turn.to_up),
    0,
    6 * 6 * 6,
  )
}
