import orientations {
  LeavesPlane, Moves, Turn, cubes, cubes_with_mirrors, squares, squares_with_mirrors,
}

expect cubes.turns.size == 24 and cubes_with_mirrors.turns.size == 48
expect squares.turns.size == 4 and squares_with_mirrors.turns.size == 8

test "each standard set has just the turns that it should" {
  turn = each(cubes_with_mirrors.turns)
  stays_upright = turn.face(:up) == :up
  expect cubes.turns.has(turn) == not turn.is_mirrored()
  expect squares.turns.has(turn) == (stays_upright and not turn.is_mirrored())
  expect squares_with_mirrors.turns.has(turn) == stays_upright
}

test "with no generators, a shape can only be shifted" {
  expect Moves.generated_by(:cubes, []).turns == [Turn.identity()]
}

test "squares can be turned over, but not stood on edge" {
  expect Moves.generated_by(:squares, [Turn.about(:z), Turn.about(:x, 2)]).turns.size == 8
  expect Moves.generated_by(:squares, [Turn.about(:z), Turn.about(:x)]) fails LeavesPlane { .. }
  expect "{LeavesPlane { turn: Turn.about(:x) }}"
    == "the turn (x, -z, y) takes squares out of their plane"
}

// The symmetries of a cube are known to have 98 subgroups.
test "adding one generator at a time finds every group of turns" {
  var groups: List<Set<Turn>> = [Set.of([Turn.identity()])], done = 0
  while done < groups.size {
    for turn in cubes_with_mirrors.turns {
      groups.push_unique(Set.of(Moves.generated_by(:cubes, groups[done].keys() + [turn]).turns))
    }

    done += 1
  }

  expect groups.size == 98
}

test "one generator allows just its own repeats" {
  generator = each(cubes_with_mirrors.turns)
  var repeats = Set<Turn>(), turn = generator
  while not repeats.has(turn) {
    repeats.add(turn)
    turn = turn.then(generator)
  }

  expect Set.of(Moves.generated_by(:cubes, [generator]).turns) == repeats
}

test "a refusal names the turn that would stand squares on edge" {
  expect Moves.generated_by(:squares, [Turn.about(:z), Turn.about(:y)]) fails LeavesPlane { turn }
    and "{turn}" == "(z, y, -x)"
}
