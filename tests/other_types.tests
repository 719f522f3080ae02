// The proofs are checked for a few types. These tests give the same shapes other kinds of label and
// marking, and expect the same answers.
import orientations { Shape }
import ./samples { MovesSketch, Sample, Sketch }

// This keeps the order of the samples' labels and markings, which are 0 and 1.
fn in_words(shape: Sample) -> Shape<List<Text>, (Text, Bool)> {
  shape.relabeled(label => List.filled(label, "a"), mark => ("same", mark == 1))
}

test "lists and tuples give the same canonical form" (sketch: Sketch, allowed: MovesSketch) {
  (shape, moves) = (sketch.shape(), allowed.moves())
  expect in_words(shape).canonical(moves) == in_words(shape.canonical(moves))
}

fn as_optional(number: Int) -> Int? {
  if number == 0 { none } else { number }
}

fn with_optionals(shape: Sample) -> Shape<Int?, Int?> { shape.relabeled(as_optional, as_optional) }

test "a marking of none isn't a blank face" (first: Sketch, second: Sketch, allowed: MovesSketch) {
  moves = allowed.moves()
  (fixed, piece) = (first.shape(moves.grid), second.shape(moves.grid))
  expect with_optionals(piece).symmetries(moves) == piece.symmetries(moves)
  expect with_optionals(fixed)
      .placements(with_optionals(piece), moves, (ours, theirs) => ours.mark == theirs.mark)
    == fixed.placements(piece, moves, (ours, theirs) => ours.mark == theirs.mark)
}
