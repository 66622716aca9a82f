// Convex geometry in floats: where a line crosses a shape, and the sum of two shapes.
import ./shape { Shape, Vector }

// A point is inside an edge if its depth times the edge's length is more than this, in square
// micrometers. That's more than a float's error, and far less than a seat's clearance.
const tolerance = 1.0

// A convex shape with its bounding box, which rules most things out quickly.
pub type Zone { pub readonly shape: Shape, pub readonly low: Vector, pub readonly high: Vector }

pub fn Zone.new(take around: Shape) -> Zone {
  var low = around.corners[0], high = around.corners[0]
  for corner in around.corners {
    low = Vector { x: min(low.x, corner.x), y: min(low.y, corner.y) }
    high = Vector { x: max(high.x, corner.x), y: max(high.y, corner.y) }
  }

  Zone { shape: around, low, high }
}

// Its bounding box meets the box between these corners.
pub fn Zone.is_near(self, low: Vector, high: Vector) -> Bool {
  @low.x <= high.x and low.x <= @high.x and @low.y <= high.y and low.y <= @high.y
}

// Returns the zones that may reach into the box between these corners.
pub fn near_box(zones: [Zone], low: Vector, high: Vector) -> List<read Zone> {
  var near = List<read Zone>()
  for candidate in zones {
    if candidate.is_near(low, high) { near.push(candidate) }
  }

  near
}

// The part of a line from `start + step * from` to `start + step * to`.
pub data Span { from: F64, to: F64 }

// Returns the part of the line from `start` to `start + step` that's inside the zone. A line that
// runs along the zone's edge is outside.
pub fn Zone.crossing(self, start: Vector, step: Vector) -> Span? {
  end = start.plus(step)
  if max(start.x, end.x) < @low.x or min(start.x, end.x) > @high.x { return none }
  if max(start.y, end.y) < @low.y or min(start.y, end.y) > @high.y { return none }

  var from = -F64.infinity(), to = F64.infinity()
  for at, corner in @shape.corners {
    edge = @shape.edge(at)
    depth = edge.cross(start.minus(corner)) - tolerance
    rate = edge.cross(step)
    if depth <= 0.0 and depth + rate <= 0.0 { return none }
    if rate > 0.0 { from = max(from, -depth / rate) }
    if rate < 0.0 { to = min(to, -depth / rate) }
  }

  if from < to { Span { from, to } } else { none }
}

fn lowest_corner(of: Shape) -> Int {
  of.corners.find_min_by(corner => (corner.y, corner.x)) else panic("a shape has corners")
}

// Walks around both shapes from their lowest corners, taking their edges in order of direction.
pub fn minkowski_sum(a: Shape, b: Shape) -> Shape {
  var at_a = lowest_corner(a), left_a = a.corners.size
  var at_b = lowest_corner(b), left_b = b.corners.size
  var corners = List<Vector>()
  corners.reserve(left_a + left_b)
  while left_a + left_b > 0 {
    corners.push(a.corners[at_a].plus(b.corners[at_b]))
    if left_b == 0 or (left_a > 0 and a.edge(at_a).cross(b.edge(at_b)) >= 0.0) {
      at_a = a.next(at_a)
      left_a -= 1
    } else {
      at_b = b.next(at_b)
      left_b -= 1
    }
  }

  Shape { corners }
}

// The sum of two shapes has the edges of both. This returns how far a point is inside those that
// come from a, if that's more than `least`.
pub fn depth_in_sum(point: Vector, a: Shape, b: Shape, least: F64) -> F64? {
  var depth = F64.infinity()
  for at, corner in a.corners {
    edge = a.edge(at)
    var most = -F64.infinity()
    for other in b.corners {
      most = max(most, edge.cross(point.minus(corner.plus(other))))
    }

    depth = min(depth, (most - tolerance) / edge.length())
    if depth <= least { return none }
  }

  depth
}
