type Kit = Shape<Text, Text>

test "a contact has the two faces that are pressed together" {
  marks = Marks<Text> { up: "stud", down: "socket" }
  lower = Kit.new([Cell { at: origin, label: "red", marks }])
  upper = Kit.new([Cell { at: Point(0, 0, 1), label: "blue", marks }])
  expect lower.contacts(upper) == [
    Contact {
      ours: Side { at: origin, face: :up, label: "red", mark: "stud" },
      theirs: Side { at: Point(0, 0, 1), face: :down, label: "blue", mark: "socket" },
    },
  ]
}

test "cubes touch only across a face, and overlap only in the same place" {
  at = Point(each(-2..=2), each(-2..=2), each(-2..=2))
  (cube, other) = (Kit.filled([origin], "a"), Kit.filled([at], "b"))
  distance = at.x.abs() + at.y.abs() + at.z.abs()
  expect cube.contacts(other).size == Int(distance == 1)
  expect cube.overlaps(other) == (distance == 0)
}

test "a cube in a hollow touches on all six sides" {
  hollow = Kit.filled(Face.all.map(face => face.step()), "wall")
  expect hollow.contacts(Kit.filled([origin], "core")).map(contact => contact.ours.face) == Face.all
}
