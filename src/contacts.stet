// Where two shapes touch.

part of orientations

// One face of one cell.
pub data Side<Label: Key + Copy + Owned, Mark: Key + Copy + Owned> {
  at: Point,
  face: Face,
  label: Label,
  mark: Mark?,
}

pub fn Cell.side(self, face: Face) -> Side<Label, Mark> {
  Side { at: @at, face, label: @label, mark: @marks.on(face) }
}

// Two faces that are pressed together. Sharing only an edge of a cube, or a corner, isn't a
// contact.
pub data Contact<Label: Key + Copy + Owned, Mark: Key + Copy + Owned> {
  ours: Side<Label, Mark>,
  theirs: Side<Label, Mark>,
}

// Returns every contact between this shape and another, as they stand.
pub fn Shape.contacts(self, other: Shape<Label, Mark>) -> List<Contact<Label, Mark>> {
  var contacts = List<Contact<Label, Mark>>()
  for theirs in other.cells {
    for face in Face.all {
      ours = @get(theirs.at.minus(face.step())) else continue
      contacts.push(Contact { ours: ours.side(face), theirs: theirs.side(face.opposite()) })
    }
  }

  contacts
}

// Says whether both shapes have a cell at some position.
pub fn Shape.overlaps(self, other: Shape<Label, Mark>) -> Bool {
  claim result == any ours in @cells {
    any theirs in other.cells { ours.at == theirs.at }
  }

  other.cells.any(cell => @has(cell.at))
}
