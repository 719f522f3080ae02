// Positions and directions on the grid. The axes are right-handed: x runs east, y north and z up.

part of orientations

pub type Axis = x | y | z

// A face of a cell, which is also the direction that it looks in. The first four are the edges of a
// square.
pub table Face | axis: Axis | is_positive: Bool {
  east         | :x         | true
  west         | :x         | false
  north        | :y         | true
  south        | :y         | false
  up           | :z         | true
  down         | :z         | false
}

pub fn Face.opposite(self) -> Face {
  claim result.axis == @axis and result != self

  match self {
    :east => :west
    :west => :east
    :north => :south
    :south => :north
    :up => :down
    :down => :up
  }
}

// Returns the shift from a cell to its neighbor across this face.
pub fn Face.step(self) -> Point {
  match self {
    :east => Point(1, 0, 0)
    :west => Point(-1, 0, 0)
    :north => Point(0, 1, 0)
    :south => Point(0, -1, 0)
    :up => Point(0, 0, 1)
    :down => Point(0, 0, -1)
  }
}

// The lowest Int is left out, since it has no mirror image.
pub type Coordinate = Int where it >= -0x7fff_ffff_ffff_ffff

// The position of a cell, or a shift. Points are ordered by x, then y, then z.
pub data Point { x: Coordinate, y: Coordinate, z: Coordinate }

Point is Ordered

// A shape lists its cells in this order, so saved canonical forms depend on it.
claim every a: Point {
  every b: Point {
    (a < b) == (a.x < b.x or (a.x == b.x and (a.y < b.y or (a.y == b.y and a.z < b.z))))
  }
}

pub Point is Shown {
  fn text(self) -> Text { "({@x}, {@y}, {@z})" }
}

pub fn Point.new(x: Coordinate, y: Coordinate, z: Coordinate = 0) -> Point { Point { x, y, z } }

pub const origin: Point = Point(0, 0, 0)

pub fn Point.plus(self, other: Point) -> Point { Point(@x + other.x, @y + other.y, @z + other.z) }

pub fn Point.minus(self, other: Point) -> Point { Point(@x - other.x, @y - other.y, @z - other.z) }

// Returns how far the point is from the origin in a direction.
pub fn Point.along(self, direction: Face) -> Coordinate {
  match direction {
    :east => @x
    :west => -@x
    :north => @y
    :south => -@y
    :up => @z
    :down => -@z
  }
}

// Unlike `plus`, this is exact, so it can't overflow.
spec fn is_sum(sum: Point, a: Point, b: Point) -> Bool {
  sum.x == a.x + b.x and sum.y == a.y + b.y and sum.z == a.z + b.z
}

spec fn Point.is_within(self, distance: Int) -> Bool {
  -distance <= @x <= distance and -distance <= @y <= distance and -distance <= @z <= distance
}

// Squares lie in the plane z = 0, and meet only at their four edges.
pub type Grid = squares | cubes

fn Grid.meets_at(self, face: Face) -> Bool { self == :cubes or face.axis != :z }

spec fn are_neighbors(from: Point, to: Point, face: Face, grid: Grid) -> Bool {
  is_sum(to, from, face.step()) and (grid == :cubes or from.z == to.z)
}

// A step is one cell along the face's axis, in the direction that its row gives.
claim every face: Face {
  length = if face.is_positive { 1 } else { -1 }
  face.step() == match face.axis {
    :x => Point(length, 0, 0)
    :y => Point(0, length, 0)
    :z => Point(0, 0, length)
  }
}

// The distance along a direction is the dot product with its step.
claim every point: Point {
  every face: Face {
    point.along(face) == point.x * face.step().x + point.y * face.step().y + point.z * face.step().z
  }
}
