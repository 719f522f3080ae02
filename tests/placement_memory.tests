// A call that finds few placements mustn't need memory for every pair of cells.
import orientations { Cell, Marks, Moves, Point, Pose, Side, Turn, cubes }
import tasks
import ./samples { Sample }

fn both_are_marked(ours: Side<Int, Int>, theirs: Side<Int, Int>) -> Bool {
  ours.mark is not none and theirs.mark is not none
}

// Only the first cell has a plug, on its underside.
fn with_one_plug(points: [Point]) -> Sample {
  Sample.new(List.filled_by(points.size, i => Cell<Int, Int> {
    at: points[i],
    label: 0,
    marks: if i == 0 { Marks { down: 1 } } else { Marks {} },
  }))
}

// The second rod can point three ways. In the fourth, their blank faces would touch.
test "two long rods are plugged together in a few megabytes" {
  rod = with_one_plug(List.filled_by(600, x => Point(x, 0)))
  poses = tasks.isolated(
    limits: tasks.Limits { memory: 16 << 20 },
    () => rod.placements(rod, cubes, both_are_marked),
  )

  expect poses.size == 3
}

// Each has 216 cells.
table Outline | width: Int | depth: Int {
  rod         | 216        | 1
  plate       | 18         | 12
  block       | 6          | 6
}

fn Outline.points(self, spacing: Int) -> List<Point> {
  List.filled_by(
    216,
    i => Point(
      i % @width * spacing,
      i / @width % @depth * spacing,
      i / (@width * @depth) * spacing,
    ),
  )
}

// If the spacings differ, each pair of cells has a shift of its own.
test "memory follows the number of cells, however thin or scattered the shapes are" {
  fixed = with_one_plug(each(Outline.all).points(each(1, 1000)))
  piece = with_one_plug(each(Outline.all).points(each(1, 2))).oriented(Turn.about(:x, 2))
  upright = Moves.generated_by(:cubes, [Turn.about(:z)])
  bytes_per_cell = 4096
  poses = tasks.isolated(
    limits: tasks.Limits { memory: bytes_per_cell * (fixed.cells.size + piece.cells.size) },
    () => fixed.placements(piece, upright, both_are_marked),
  )

  // The plugs decide the shift, so there's only one pose to try for each turn.
  plug = piece.cells.first_where(cell => cell.marks.up == 1) else panic("no plug")
  expected = upright.turns
    .map(turn => Pose { turn, shift: Point(0, 0, -1).minus(turn.point(plug.at)) })
    .filter(pose => fixed.contacts(piece.moved(pose)).size == 1)
  expect poses == expected and not poses.is_empty()
}
