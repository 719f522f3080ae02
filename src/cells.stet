// One square or cube, with its label and markings.

part of orientations

// What's on each face of a cell. A marking has no direction of its own.
pub data Marks<Mark: Key + Copy + Owned> {
  east: Mark? = none,
  west: Mark? = none,
  north: Mark? = none,
  south: Mark? = none,
  up: Mark? = none,
  down: Mark? = none,
}

// Returns the marking on a face, or none if the face is blank.
pub fn Marks.on(self, face: Face) -> Mark? {
  match face {
    :east => @east
    :west => @west
    :north => @north
    :south => @south
    :up => @up
    :down => @down
  }
}

// Most claims read markings through `on`, so this ties it to the fields that callers write.
claim every marks: Marks<Int> {
  marks == Marks {
    east: marks.on(:east),
    west: marks.on(:west),
    north: marks.on(:north),
    south: marks.on(:south),
    up: marks.on(:up),
    down: marks.on(:down),
  }
}

fn Marks.map<Mark, NewMark: Key + Copy + Owned>(
  self,
  new_mark: fn(Mark) -> NewMark,
) -> Marks<NewMark> {
  Marks {
    east: @east.map(new_mark),
    west: @west.map(new_mark),
    north: @north.map(new_mark),
    south: @south.map(new_mark),
    up: @up.map(new_mark),
    down: @down.map(new_mark),
  }
}

// The caller chooses the types of labels and markings. Use `()` for one that isn't needed.
pub data Cell<Label: Key + Copy + Owned, Mark: Key + Copy + Owned> {
  at: Point,
  label: Label,
  marks: Marks<Mark> = Marks {},
}
