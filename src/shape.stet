// Convex polygons in floats, measured in micrometers, for turning and sliding grains. A shape is
// rounded to an Outline before any rule is decided.
import ./outline { Outline, Point }

pub data Vector { x: F64, y: F64 }

pub fn Vector.of(point: Point) -> Vector { Vector { x: F64(point.x), y: F64(point.y) } }

// Returns the unit vector that's `angle` radians counterclockwise from the x axis.
pub fn Vector.toward(angle: F64) -> Vector { Vector { x: angle.cos(), y: angle.sin() } }

pub fn Vector.plus(self, other: Vector) -> Vector { Vector { x: @x + other.x, y: @y + other.y } }

pub fn Vector.minus(self, other: Vector) -> Vector { Vector { x: @x - other.x, y: @y - other.y } }

pub fn Vector.times(self, factor: F64) -> Vector { Vector { x: @x * factor, y: @y * factor } }

pub fn Vector.dot(self, other: Vector) -> F64 { @x * other.x + @y * other.y }

// This is positive if `other` points to the left of self.
pub fn Vector.cross(self, other: Vector) -> F64 { @x * other.y - @y * other.x }

pub fn Vector.length(self) -> F64 { @dot(self).sqrt() }

// Rotates this by the angle that takes the x axis to the unit vector `turn`.
pub fn Vector.turned(self, turn: Vector) -> Vector {
  Vector { x: @x * turn.x - @y * turn.y, y: @x * turn.y + @y * turn.x }
}

pub fn whole(number: F64) -> Int {
  number.round().to_int() else panic("a measurement isn't a finite number")
}

pub fn Vector.rounded(self) -> Point { Point { x: whole(@x), y: whole(@y) } }

// A convex polygon, whose corners go counterclockwise.
pub data Shape { corners: List<Vector> }

pub fn Shape.of(exact: Outline) -> Shape {
  Shape { corners: exact.corners.map(corner => Vector.of(corner)) }
}

pub fn Shape.rounded(self) -> Outline { Outline(@corners.map(corner => corner.rounded())) }

pub fn Shape.mapped(self, move: fn(Vector) -> Vector) -> Shape {
  Shape { corners: @corners.map(corner => move(corner)) }
}

pub fn Shape.next(self, at: Int) -> Int {
  if at + 1 == @corners.size { 0 } else { at + 1 }
}

// Returns the step from the corner `at` to the next one.
pub fn Shape.edge(self, at: Int) -> Vector { @corners[@next(at)].minus(@corners[at]) }

// Returns the center of mass.
pub fn Shape.center(self) -> Vector {
  first = @corners[0]
  var moment = Vector { x: 0.0, y: 0.0 }, weight = 0.0
  for at in 2..@corners.size {
    a = @corners[at - 1].minus(first)
    b = @corners[at].minus(first)
    moment = moment.plus(a.plus(b).times(a.cross(b)))
    weight += a.cross(b)
  }

  first.plus(moment.times(1.0 / (3.0 * weight)))
}

// Returns the longest distance across.
pub fn Shape.diameter(self) -> F64 {
  var longest = 0.0
  for a in @corners {
    for b in @corners { longest = max(longest, a.minus(b).length()) }
  }

  longest
}

// Returns the distance to the nearest edge from the origin, which is inside.
pub fn Shape.inner_radius(self) -> F64 {
  var least = F64.infinity()
  for at, corner in @corners {
    least = min(least, corner.cross(@edge(at)) / @edge(at).length())
  }

  least
}
