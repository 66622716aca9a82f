// Finds a place for a grain that hits none of its neighbors. Places are as seen from the bottom of
// a notch, which is the origin.
//
// A grain at a fixed angle hits a neighbor just when its center is inside a certain convex zone,
// the Minkowski sum of the neighbor and the grain turned upside down. So if it can't be at its
// goal, the nearest place where it can is on a zone's edge and inside no other zone.
import ./shape { Vector }
import ./zone { Span, Zone, depth_in_sum, minkowski_sum }

// Where the center of a grain that's this wide may go: up to half its width to either side of the
// origin, and from the origin up to `top`.
pub data Window { width: F64, top: F64 = F64.infinity() }

pub fn Window.half_width(self) -> F64 { @width / 2.0 }

// Returns the part of a line that's in the window.
fn Window.part_of(self, start: Vector, step: Vector) -> Span? {
  var from = 0.0, to = 1.0
  limits = [
    (start.y, step.y),
    (@half_width() - start.x, -step.x),
    (@half_width() + start.x, step.x),
    (@top - start.y, -step.y),
  ]

  for (room, rate) in limits {
    if room < 0.0 and room + rate < 0.0 { return none }
    if rate > 0.0 { from = max(from, -room / rate) }
    if rate < 0.0 { to = min(to, -room / rate) }
  }

  if from <= to { Span { from, to } } else { none }
}

// Returns the nearest positions before and after `start` that are inside none of the spans.
fn escape(blocked: [Span], start: F64) -> [F64; 2] {
  var back = start, ahead = start
  while blocked.first_where(span => span.from < back < span.to) is some(span) { back = span.from }
  while blocked.first_where(span => span.from < ahead < span.to) is some(span) { ahead = span.to }
  [back, ahead]
}

// Returns the point in the window that's nearest the goal, on a zone's edge and inside no zone.
fn nearest_free_point(zones: [Zone], window: Window, goal: Vector) -> Vector? {
  var nearest: Vector? = none, least = F64.infinity(), blocked = List<Span>()
  for owner, zone in zones {
    for at, start in zone.shape.corners {
      step = zone.shape.edge(at)
      allowed = window.part_of(start, step) else continue
      from_goal = start.minus(goal)
      ideal = (-from_goal.dot(step) / step.dot(step)).clamp(allowed.from, allowed.to)
      if from_goal.plus(step.times(ideal)).length() >= least { continue }

      blocked.clear()
      for index, other in zones {
        if index != owner and other.crossing(start, step) is some(span) { blocked.push(span) }
      }

      for position in escape(blocked, ideal) {
        distance = from_goal.plus(step.times(position)).length()
        if allowed.from <= position <= allowed.to and distance < least {
          nearest = start.plus(step.times(position))
          least = distance
        }
      }
    }
  }

  nearest
}

// Returns which neighbor a grain sinks deepest into when its center is at this point, or none if it
// hits none. `flipped` is the grain turned upside down.
fn worst_hit(neighbors: [read Zone], flipped: Zone, center: Vector) -> Int? {
  low = center.minus(flipped.high)
  high = center.minus(flipped.low)
  var worst: Int? = none, deepest = 0.0
  for at, neighbor in neighbors {
    if not neighbor.is_near(low, high) { continue }
    in_grain = depth_in_sum(center, flipped.shape, neighbor.shape, deepest) else continue
    in_neighbor = depth_in_sum(center, neighbor.shape, flipped.shape, deepest) else continue
    worst = at
    deepest = min(in_grain, in_neighbor)
  }

  worst
}

// Returns the place in the window that's nearest the goal, where a grain's center can be without
// its hitting any of the others, or none if there's no such place. The goal is tried first.
// `flipped` is the grain turned upside down.
//
// A pebble may be over hundreds of specks, and only a few of them hold it up. So this places it
// among just those that it has hit so far, until it hits no other.
pub fn settle(
  flipped: Zone,
  take others: List<read Zone>,
  window: Window,
  goal: Vector,
) -> Vector? {
  var zones = List<Zone>(), center = goal
  while worst_hit(others, flipped, center) is some(at) {
    zones.push(Zone(minkowski_sum(others.swap_remove(at).shape, flipped.shape)))
    center = try nearest_free_point(zones, window, goal)
  }

  center
}
