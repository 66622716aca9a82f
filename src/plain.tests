// Slow, plain versions of the scoring and the seating. They look at every outline in the case, and
// call nothing in notch.stet, seating.stet, score.stet or zone.stet.
import ./casing { Case }
import ./outline { Outline, are_apart, are_touching }
import ./shape { Shape, Vector }
import ./tube { Frame }

pub fn obstacles_in(built: Case) -> List<Outline> {
  (built.collar + built.stones.map(stone => stone.place)).flat_map(place => [
    place.earlier,
    place.here,
    place.later,
  ])
}

// Returns how much of a feeler is clear before it crosses an edge, from 0 to 1.
fn clear_share(start: Vector, feeler: Vector, walls: [Shape]) -> F64 {
  var share = 1.0
  for wall in walls {
    for at, corner in wall.corners {
      edge = wall.edge(at)
      along_feeler = corner.minus(start).cross(edge) / feeler.cross(edge)
      along_edge = corner.minus(start).cross(feeler) / feeler.cross(edge)
      if along_feeler >= 0.0 and 0.0 <= along_edge <= 1.0 { share = min(share, along_feeler) }
    }
  }

  share
}

// Returns the average gap around a grain, from 0 to 1, as NOTES.md defines it.
pub fn average_gap(seated: Outline, obstacles: [Outline]) -> F64 {
  body = Shape.of(seated)
  walls = obstacles.map(obstacle => Shape.of(obstacle))
  longest_gap = 0.3 * F64(seated.area()).sqrt()
  var total = 0.0, perimeter = 0.0
  for at, corner in body.corners {
    edge = body.edge(at)
    feeler = edge.turned(Vector { x: 0.0, y: -1.0 }).times(longest_gap / edge.length())
    for sixths in [1.0, 3.0, 5.0] {
      total += edge.length() * clear_share(corner.plus(edge.times(sixths / 6.0)), feeler, walls)
      perimeter += edge.length()
    }
  }

  total / perimeter
}

// Slides a seated grain over a grid, without turning it, to look for a free place that's nearer the
// bottom of the notch. Its center stays above the bottom, and within half its width to either side.
pub fn has_deeper_seat(seated: Outline, bottom: Frame, obstacles: [Outline]) -> Bool {
  local = Shape.of(seated).mapped(corner => bottom.to_local(corner))
  center = local.center()
  width = F64(local.rounded().bounds.width() - 4)
  for across in -5..=5 {
    for up in 0..10 {
      other = Vector { x: width * F64(across) / 10.0, y: center.length() * F64(up) / 10.0 }
      if other.length() > center.length() - 4.0 { continue }
      moved = local.mapped(corner => bottom.to_flat(corner.minus(center).plus(other))).rounded()
      if obstacles.all(it => are_apart(moved, it) and not are_touching(moved, it)) { return true }
    }
  }

  false
}

// Wraps a string around the spots, going counterclockwise from the leftmost.
fn hull(spots: [Vector]) -> Shape {
  sorted = spots.sorted_by(spot => (spot.x, spot.y))
  var corners = List<Vector>()
  for side in [copy sorted, sorted.reversed()] {
    var chain = List<Vector>()
    for spot in side {
      while chain.last_items(2) is [a, b] and b.minus(a).cross(spot.minus(a)) <= 0.0 {
        _ = chain.pop()
      }

      chain.push(spot)
    }

    corners.extend(chain[..chain.size - 1])
  }

  Shape { corners }
}

data Segment { start: Vector, step: Vector }

fn sides_of(polygon: Shape) -> List<Segment> {
  List.filled_by(polygon.corners.size, at => {
    Segment { start: polygon.corners[at], step: polygon.edge(at) }
  })
}

// Returns how far a spot is to the left of the side.
fn Segment.depth(self, spot: Vector) -> F64 { @step.cross(spot.minus(@start)) / @step.length() }

// Returns the spot that's this share of the way along, if it's between the ends.
fn Segment.at(self, share: F64) -> Vector? {
  if 0.0 <= share <= 1.0 { @start.plus(@step.times(share)) } else { none }
}

// Returns how near the bottom of a notch, which is the origin, a turned grain's center can get. The
// grain is centered on the origin too, and is first swollen until each edge has moved 4
// micrometers. This lists every place where it could come to rest, and takes the nearest one that's
// free.
pub fn distance_to_seat(turned: Shape, obstacles: [Shape]) -> F64 {
  origin = Vector { x: 0.0, y: 0.0 }
  nearest_side = sides_of(turned).map(side => side.depth(origin)).min_by(depth => depth)
  swollen = turned.corners.map(it => it.times(1.0 + 4.0 / (nearest_side else panic("no sides"))))
  across = swollen.map(it => it.x).sorted_by(x => x)
  half = (across[across.size - 1] - across[0]) / 2.0
  limits = [(-half, 1e6), (-half, 0.0), (half, 0.0), (half, 1e6)]
  window = sides_of(Shape { corners: limits.map(((x, y)) => Vector { x, y }) })

  // The grain hits an obstacle when its center is in one of these.
  zones = obstacles.map(obstacle => {
    sides_of(hull(obstacle.corners.flat_map(a => swollen.map(b => a.minus(b)))))
  })

  sides = (zones.flat_map(zone => copy zone) + window).filter(side => {
    window.all(it => max(it.depth(side.start), it.depth(side.start.plus(side.step))) >= 0.0)
  })

  var places = List<Vector>()
  for at, side in sides {
    shares: List<F64> = [0.0, -side.start.dot(side.step) / side.step.dot(side.step)]
    places.append(shares.filter_map(share => side.at(share)))
    for other in sides[..at] {
      share = other.start.minus(side.start).cross(side.step) / side.step.cross(other.step)
      if other.at(share) is some(place) { places.push(place) }
    }
  }

  free = places.filter(place => {
    window.all(side => side.depth(place) > -1e-6)
      and zones.all(zone => zone.any(side => side.depth(place) < 1e-6))
  })

  free.map(place => place.length()).min_by(distance => distance) else panic("nowhere is free")
}
