// A search that finds few placements mustn't need memory for every pair of cells.
import orientations { Cell, Marks, Point, Side, cubes }
import tasks
import ./samples { Sample }

fn plugs_meet(ours: Side<Int, Int>, theirs: Side<Int, Int>) -> Bool {
  ours.mark is not none and theirs.mark is not none
}

// Only the first cell has a plug, on its underside.
fn with_one_plug(points: [Point]) -> Sample {
  Sample.new(List.filled_by(points.size, i => Cell<Int, Int> {
    at: points[i],
    label: 0,
    marks: if i == 0 { Marks { down: 1 } } else { Marks {} },
  }))
}

// The second rod can point three ways. In the fourth, their blank faces would touch.
test "two long rods are plugged together in a few megabytes" {
  rod = with_one_plug(List.filled_by(600, x => Point(x, 0)))
  poses = tasks.isolated(
    limits: tasks.Limits { memory: 16 << 20 },
    () => rod.placements(rod, cubes, plugs_meet),
  )

  expect poses.size == 3
}
