// Choosing one orientation to stand for a shape.

part of orientations

// Returns the least of the shape's orientations. Two shapes have equal canonical forms exactly when
// an allowed turn and a shift make them identical, so it can be the key of a Map or a Set.
// Variants have no `<`, so use `relabeled` on those first.
pub fn Shape.canonical<Label: Ordered, Mark: Ordered>(self, moves: Moves) -> Shape<Label, Mark> {
  claim @has_least(result, moves)
  claim never panics
  claim terminates

  @least_orientation(moves).shape
}

// Returns a pose that takes the shape to its canonical form.
pub fn Shape.canonical_pose<Label: Ordered, Mark: Ordered>(self, moves: Moves) -> Pose {
  claim moves.turns.has(result.turn) and @moves_onto(@canonical(moves), result)
  claim never panics
  claim terminates

  @least_orientation(moves).pose
}

// This doesn't call `orientations`, which would hold up to 48 copies of the shape at once.
fn Shape.least_orientation<Label: Ordered, Mark: Ordered>(
  self,
  moves: Moves,
) -> Orientation<Label, Mark> {
  claim @has_orientation(result, moves) and @has_least(result.shape, moves)

  var least_turn = Turn.identity(), least = @oriented(least_turn)
  for done in 1..moves.turns.size {
    invariant every i in 0..done { least.is_at_most(@oriented(moves.turns[i])) }

    next = @oriented(moves.turns[done])
    proof next.order_is_total(least)
    prove every i in 0..done {
      if next.precedes(least) { next.precedes(@oriented(moves.turns[i])) }
    } by {
      next.order_is_transitive(least, @oriented(moves.turns[i]))
    }

    if next.is_before(least) { (least_turn, least) = (moves.turns[done], next) }
  }

  Orientation { pose: @pose_at_origin(least_turn), shape: least }
}

// The first cell that differs decides. Callers may have saved canonical forms, so this order and
// the two below mustn't change.
fn Shape.is_before<Label: Ordered, Mark: Ordered>(self, other: Shape<Label, Mark>) -> Bool {
  require @cells.size == other.cells.size
  claim result == @precedes(other)

  for i, cell in @cells {
    if cell != other.cells[i] { return cell.is_before(other.cells[i]) }
  }

  false
}

fn Cell.is_before<Label: Ordered, Mark: Ordered>(self, other: Cell<Label, Mark>) -> Bool {
  claim result == @precedes(other)

  if @at != other.at { return @at < other.at }
  if @label != other.label { return @label < other.label }
  @marks.is_before(other.marks)
}

// A blank face comes before a marked one.
fn Marks.is_before<Mark: Ordered>(self, other: Marks<Mark>) -> Bool {
  claim result == @precedes(other)

  for face in Face.all {
    if @on(face) == other.on(face) { continue }
    ours = @on(face) else return true
    theirs = other.on(face) else return false
    return ours < theirs
  }

  false
}

spec fn Shape.has_least<Label: Ordered, Mark: Ordered>(
  self,
  least: Shape<Label, Mark>,
  moves: Moves,
) -> Bool {
  (any turn in moves.turns { least == @oriented(turn) })
    and every turn in moves.turns { least.is_at_most(@oriented(turn)) }
}

spec fn Shape.is_at_most<Label: Ordered, Mark: Ordered>(self, other: Shape<Label, Mark>) -> Bool {
  self == other or @precedes(other)
}

// The order that NOTES.md promises. It names each coordinate and each face, and calls none of the
// code above, so that reordering Point's fields or Face's rows can't change it too.
spec fn Shape.precedes<Label: Ordered, Mark: Ordered>(self, other: Shape<Label, Mark>) -> Bool {
  @cells.size == other.cells.size and any i in 0..@cells.size {
    @cells[i].precedes(other.cells[i]) and every j in 0..i { @cells[j] == other.cells[j] }
  }
}

spec fn Cell.precedes<Label: Ordered, Mark: Ordered>(self, other: Cell<Label, Mark>) -> Bool {
  if @at.x != other.at.x { return @at.x < other.at.x }
  if @at.y != other.at.y { return @at.y < other.at.y }
  if @at.z != other.at.z { return @at.z < other.at.z }
  if @label != other.label { return @label < other.label }
  @marks.precedes(other.marks)
}

spec fn Marks.precedes<Mark: Ordered>(self, other: Marks<Mark>) -> Bool {
  if @east != other.east { return Marks.mark_precedes(@east, other.east) }
  if @west != other.west { return Marks.mark_precedes(@west, other.west) }
  if @north != other.north { return Marks.mark_precedes(@north, other.north) }
  if @south != other.south { return Marks.mark_precedes(@south, other.south) }
  if @up != other.up { return Marks.mark_precedes(@up, other.up) }
  Marks.mark_precedes(@down, other.down)
}

spec fn Marks.mark_precedes<Mark: Ordered>(first: Mark?, second: Mark?) -> Bool {
  second is some(later) and if first is some(earlier) { earlier < later } else { true }
}
