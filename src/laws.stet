// The rules that compare several calls.

part of orientations

// Distinct orientations times symmetries equals the number of allowed turns.
pub proof fn Shape.orientations_times_symmetries(self, moves: Moves) {
  claim @orientations(moves).size * @symmetries(moves).size == moves.turns.size

  @count_turns_to(@orientations(moves), moves, @symmetries(moves).size)
}
