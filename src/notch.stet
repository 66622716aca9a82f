// Pushes a grain into a notch, and measures how snugly it sits there.
//
// A grain at a fixed angle hits a neighbor just when its center is inside a certain convex zone,
// the Minkowski sum of the neighbor and the grain turned upside down. So the grain's seat is the
// point on a zone's edge that's nearest the bottom of the notch and inside no other zone.
import math { tau }
import ./casing { Case }
import ./outline { Outline }
import ./shape { Shape, Vector, whole }
import ./tube { Frame }

// A grain is seated at least this far from the others, in micrometers, so that rounding it to the
// grid can't make it overlap. That leaves it well within touching distance.
const clearance = 4.0

// A point is inside an edge if its depth times the edge's length is more than this, in square
// micrometers. That's more than a float's error, and far less than the clearance.
const tolerance = 1.0

// A convex shape with its bounding box, which rules most things out quickly.
type Zone { shape: Shape, low: Vector, high: Vector }

fn Zone.new(take around: Shape) -> Zone {
  var low = around.corners[0], high = around.corners[0]
  for corner in around.corners {
    low = Vector { x: min(low.x, corner.x), y: min(low.y, corner.y) }
    high = Vector { x: max(high.x, corner.x), y: max(high.y, corner.y) }
  }

  Zone { shape: around, low, high }
}

// Its bounding box meets the box between these corners.
fn Zone.is_near(self, low: Vector, high: Vector) -> Bool {
  @low.x <= high.x and low.x <= @high.x and @low.y <= high.y and low.y <= @high.y
}

// The stretch of a line from `start + step * from` to `start + step * to`.
data Span { from: F64, to: F64 }

// Returns the part of the line from `start` to `start + step` that's inside the zone. A line that
// runs along the zone's edge is outside.
fn Zone.crossing(self, start: Vector, step: Vector) -> Span? {
  end = start.plus(step)
  if max(start.x, end.x) < @low.x or min(start.x, end.x) > @high.x { return none }
  if max(start.y, end.y) < @low.y or min(start.y, end.y) > @high.y { return none }

  var from = -F64.infinity(), to = F64.infinity()
  for at, corner in @shape.corners {
    edge = @shape.edge(at)
    depth = edge.cross(start.minus(corner)) - tolerance
    rate = edge.cross(step)
    if depth <= 0.0 and depth + rate <= 0.0 { return none }
    if rate > 0.0 { from = max(from, -depth / rate) }
    if rate < 0.0 { to = min(to, -depth / rate) }
  }

  if from < to { Span { from, to } } else { none }
}

fn lowest_corner(of: Shape) -> Int {
  of.corners.find_min_by(corner => (corner.y, corner.x)) else panic("a shape has corners")
}

// Walks around both shapes from their lowest corners, taking their edges in order of direction.
fn minkowski_sum(a: Shape, b: Shape) -> Shape {
  var at_a = lowest_corner(a), left_a = a.corners.size
  var at_b = lowest_corner(b), left_b = b.corners.size
  var corners = List<Vector>()
  corners.reserve(left_a + left_b)
  while left_a + left_b > 0 {
    corners.push(a.corners[at_a].plus(b.corners[at_b]))
    if left_b == 0 or (left_a > 0 and a.edge(at_a).cross(b.edge(at_b)) >= 0.0) {
      at_a = a.next(at_a)
      left_a -= 1
    } else {
      at_b = b.next(at_b)
      left_b -= 1
    }
  }

  Shape { corners }
}

// A gap that's longer than this counts as open water, however long it is.
fn feeler_length(grain_width: F64) -> F64 { 0.3 * grain_width }

// The grains around a notch, as seen from the bottom of it, which is `height` up the tube.
pub type Notch { view: Frame, height: F64, neighbors: List<Zone> }

// `widest` is the longest distance across any grain that will be tried here.
pub fn Notch.new(built: Case, view: Frame, widest: F64) -> Notch {
  reach = 1.5 * widest + feeler_length(widest)
  var neighbors = List<Zone>()
  built.for_each_obstacle(obstacle => {
    bounds = obstacle.bounds
    middle = Vector { x: F64(bounds.left + bounds.right), y: F64(bounds.bottom + bounds.top) }
    local = view.to_local(middle.times(0.5))
    margin = reach + F64(bounds.width() + bounds.height()) / 2.0
    if local.x.abs() < margin and local.y > -margin {
      corners = obstacle.corners.map(corner => view.to_local(Vector.of(corner)))
      neighbors.push(Zone(Shape { corners }))
    }
  })

  Notch { view, height: built.tube.height_of(view.origin), neighbors }
}

// Returns the neighbors that may reach into the box between these corners.
fn Notch.neighbors_near(self, low: Vector, high: Vector) -> List<read Zone> {
  var near = List<read Zone>()
  for neighbor in @neighbors {
    if neighbor.is_near(low, high) { near.push(neighbor) }
  }

  near
}

// Where a grain's center may go, which is at most `half_width` to either side of the origin.
data Window { half_width: F64, bottom: F64, top: F64 }

// Returns the part of a line that's in the window.
fn Window.part_of(self, start: Vector, step: Vector) -> Span? {
  var from = 0.0, to = 1.0
  limits = [
    (start.y - @bottom, step.y),
    (@half_width - start.x, -step.x),
    (@half_width + start.x, step.x),
    (@top - start.y, -step.y),
  ]

  for (room, rate) in limits {
    if room < 0.0 and room + rate < 0.0 { return none }
    if rate > 0.0 { from = max(from, -room / rate) }
    if rate < 0.0 { to = min(to, -room / rate) }
  }

  if from <= to { Span { from, to } } else { none }
}

// Returns the nearest positions before and after `start` that are inside none of the spans.
fn escape(blocked: [Span], start: F64) -> [F64; 2] {
  var back = start, ahead = start
  while blocked.first_where(span => span.from < back < span.to) is some(span) { back = span.from }
  while blocked.first_where(span => span.from < ahead < span.to) is some(span) { ahead = span.to }
  [back, ahead]
}

// Returns the point in the window that's nearest the origin, on a zone's edge and inside no zone.
fn nearest_free_point(zones: [Zone], window: Window) -> Vector? {
  var nearest: Vector? = none, least = F64.infinity(), blocked = List<Span>()
  for owner, zone in zones {
    for at, start in zone.shape.corners {
      step = zone.shape.edge(at)
      allowed = window.part_of(start, step) else continue
      ideal = (-start.dot(step) / step.dot(step)).clamp(allowed.from, allowed.to)
      if start.plus(step.times(ideal)).length() >= least { continue }

      blocked.clear()
      for index, other in zones {
        if index != owner and other.crossing(start, step) is some(span) { blocked.push(span) }
      }

      for position in escape(blocked, ideal) {
        point = start.plus(step.times(position))
        if allowed.from <= position <= allowed.to and point.length() < least {
          nearest = point
          least = point.length()
        }
      }
    }
  }

  nearest
}

// The sum of two shapes has the edges of both. This returns how far a point is inside those that
// come from a, if that's more than `least`.
fn depth_in_sum(point: Vector, a: Shape, b: Shape, least: F64) -> F64? {
  var depth = F64.infinity()
  for at, corner in a.corners {
    edge = a.edge(at)
    var most = -F64.infinity()
    for other in b.corners {
      most = max(most, edge.cross(point.minus(corner.plus(other))))
    }

    depth = min(depth, (most - tolerance) / edge.length())
    if depth <= least { return none }
  }

  depth
}

// Returns which neighbor a grain sinks deepest into when its center is at this point, or none if it
// hits none. `flipped` is the grain turned upside down.
fn worst_hit(neighbors: [read Zone], flipped: Zone, center: Vector) -> Int? {
  low = center.minus(flipped.high)
  high = center.minus(flipped.low)
  var worst: Int? = none, deepest = 0.0
  for at, neighbor in neighbors {
    if not neighbor.is_near(low, high) { continue }
    in_grain = depth_in_sum(center, flipped.shape, neighbor.shape, deepest) else continue
    in_neighbor = depth_in_sum(center, neighbor.shape, flipped.shape, deepest) else continue
    worst = at
    deepest = min(in_grain, in_neighbor)
  }

  worst
}

// Returns the place in the window that's nearest the origin, where a grain's center can be without
// its hitting any of the others. `flipped` is the grain turned upside down.
//
// A pebble may be over hundreds of specks, and only a few of them hold it up. So this places it
// among just those that it has hit so far, until it hits no other.
fn settle(flipped: Zone, take others: List<read Zone>, window: Window) -> Vector? {
  var zones = List<Zone>(), center = Vector { x: 0.0, y: 0.0 }
  while worst_hit(others, flipped, center) is some(at) {
    zones.push(Zone(minkowski_sum(others.swap_remove(at).shape, flipped.shape)))
    center = try nearest_free_point(zones, window)
  }

  center
}

// Returns where the center of a grain comes to rest. The grain is centered on the origin.
fn Notch.seat(self, turned: Shape) -> Vector {
  inner_radius = turned.inner_radius()
  flipped = Zone(turned.mapped(corner => corner.times(-1.0 - clearance / inner_radius)))
  half_width = (flipped.high.x - flipped.low.x) / 2.0
  others = @neighbors_near(
    Vector { x: -half_width, y: 0.0 }.minus(flipped.high),
    Vector { x: half_width, y: F64.infinity() }.minus(flipped.low),
  )

  // The bottom of a notch is on a grain or the collar, so there's always a first hit.
  settle(flipped, others, Window { half_width, bottom: 0.0, top: F64.infinity() })
    else panic("a grain that's lowered straight into a notch lands on something")
}

// Returns the outline of a grain that's turned by this fraction of a full turn, and then pushed as
// far into the notch as it will go.
fn Notch.push_in(self, loose: Outline, fraction: F64) -> Outline {
  turn = Vector.toward(tau * fraction)
  turned = Shape.of(loose).mapped(corner => corner.turned(turn))
  center = @seat(turned)
  turned.mapped(corner => @view.to_flat(corner.plus(center))).rounded()
}

// Returns the grain's outline when it's pushed in at each of this many angles, which are spread
// evenly around a whole turn.
pub fn Notch.seats(self, loose: Outline, angles: Int) -> List<Outline> {
  claim result.size == angles

  List.filled_by(angles, angle => @push_in(loose, F64(angle) / F64(angles)))
}

// Rounding a grain's corners moves its center by far less than this many micrometers.
const rounding_margin = 25.0

// The corners of a polygon that nearly fills a circle of radius 1.
const disc_corners: List<Vector> = List.filled_by(16, at => Vector.toward(tau * F64(at) / 16.0))

// Returns true only if, at any angle, the grain's seat would have its center higher than `top`, or
// a corner higher than `mouth`. This costs about as much as one angle.
//
// However it's turned, the grain covers a disc around its center. So it's shut out if there's no
// place for that disc, as far to the side as any seat can be, and as high as it may be.
pub fn Notch.shuts_out(self, loose: Outline, top: F64, mouth: F64) -> Bool {
  // Most notches have so much room above them that it isn't worth looking.
  if min(top, mouth) - @height > F64(loose.bounds.width() + loose.bounds.height()) { return false }

  body = Shape.of(loose)
  radius = body.inner_radius()
  half_width = (1.0 + clearance / radius) * body.diameter() / 2.0
  headroom = min(top, mouth - radius) - @height + rounding_margin

  // The disc starts as high as it may be, where it often hits nothing, with the window below it.
  lift = Vector { x: 0.0, y: headroom }
  flipped = Zone(Shape { corners: disc_corners.map(it => it.times(radius).minus(lift)) })

  // Leaving out a neighbor can only let the disc in, and those that are buried seldom matter.
  others = @neighbors_near(
    Vector { x: -half_width - radius, y: -radius / 6.0 },
    Vector { x: half_width + radius, y: headroom + radius },
  )

  settle(flipped, others, Window { half_width, bottom: -headroom, top: 0.0 }) is none
}

const feelers_per_edge = 3

// Returns the average gap around a seated grain, in millionths of the longest that counts. Gaps are
// measured straight out from its edges. A grain in open water scores a million, and one that's
// walled in on every side scores 0.
pub fn Notch.slack(self, seated: Outline) -> Int {
  body = Zone(Shape.of(seated).mapped(corner => @view.to_local(corner)))
  reach = feeler_length(F64(seated.area()).sqrt())
  border = Vector { x: reach, y: reach }
  in_reach = @neighbors_near(body.low.minus(border), body.high.plus(border))
  var open = 0.0, perimeter = 0.0
  for at, corner in body.shape.corners {
    edge = body.shape.edge(at)
    length = edge.length()
    feeler = Vector { x: edge.y, y: -edge.x }.times(reach / length)
    for index in 0..feelers_per_edge {
      start = corner.plus(edge.times((F64(index) + 0.5) / F64(feelers_per_edge)))
      var gap = 1.0
      for neighbor in in_reach {
        if neighbor.crossing(start, feeler) is some(span) { gap = min(gap, span.from) }
      }

      open += gap * length / F64(feelers_per_edge)
    }

    perimeter += length
  }

  whole(1e6 * open / perimeter)
}
