// The orbit-stabilizer theorem: equally many turns lead to each orientation.

part of orientations

// Counts the turns that lead to any of some orientations, by taking those one at a time.
proof fn Shape.count_turns_to(
  self,
  targets: [Orientation<Label, Mark>],
  moves: Moves,
  symmetry_count: Int,
) {
  require every found in targets { @has_orientation(found, moves) }
  require targets.all_distinct(found => found.shape)
  require symmetry_count == @turns_like(Turn.identity(), moves).size
  decreases targets.size
  claim moves.turns.count(turn => targets.any(found => found.shape == @oriented(turn)))
    == targets.size * symmetry_count

  if targets.is_empty() { return }
  rest = targets[1..]
  first = targets[0].pose.turn
  @count_turns_to(rest, moves, symmetry_count)
  @no_orientation_has_more_turns(first, Turn.identity(), moves)
  @no_orientation_has_more_turns(Turn.identity(), first, moves)
  counts_add(
    moves.turns,
    turn => @oriented(turn) == @oriented(first),
    turn => rest.any(found => found.shape == @oriented(turn)),
    turn => targets.any(found => found.shape == @oriented(turn)),
  )
}

// Undoing `a` and then doing `b` takes each turn that's like `a` to its own turn that's like `b`.
proof fn Shape.no_orientation_has_more_turns(self, a: Turn, b: Turn, moves: Moves) {
  require moves.turns.has(a), moves.turns.has(b)
  claim @turns_like(a, moves).size <= @turns_like(b, moves).size

  bridge = a.inverse().then(b)
  prove moves.turns.has(a.inverse())
  prove moves.turns.has(bridge)
  turns_associate(a, a.inverse(), b)
  prove a.then(bridge) == b
  prove every turn in @turns_like(a, moves) { @turns_like(b, moves).has(turn.then(bridge)) } by {
    @like_turns_stay_alike(turn, a, bridge)
    prove moves.turns.has(turn.then(bridge))
  }

  // The bridge can be undone, so it never takes two turns to the same one.
  prove every turn: Turn { turn.then(bridge).then(bridge.inverse()) == turn } by {
    turns_associate(turn, bridge, bridge.inverse())
  }

  filter_stays_distinct(moves.turns, turn => @oriented(turn) == @oriented(a))
  pigeonhole(@turns_like(a, moves), turn => turn.then(bridge), @turns_like(b, moves))
}

proof fn Shape.like_turns_stay_alike(self, a: Turn, b: Turn, next: Turn) {
  require @oriented(a) == @oriented(b)
  claim @oriented(a.then(next)) == @oriented(b.then(next))

  @moving_keeps_orientations(@oriented(a), @pose_at_origin(a), next)
  @moving_keeps_orientations(@oriented(b), @pose_at_origin(b), next)
}

// The allowed turns that give the same orientation as this one.
spec fn Shape.turns_like(self, turn: Turn, moves: Moves) -> [Turn] {
  claim every other in result {
    moves.turns.has(other) and @oriented(other) == @oriented(turn)
  }

  moves.turns.filter(other => @oriented(other) == @oriented(turn))
}
