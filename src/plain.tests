// Slow, plain versions of the scoring and the seating. They look at every outline in the case, and
// call nothing in notch.stet.
import ./casing { Case }
import ./outline { Outline, are_apart, are_touching }
import ./shape { Shape, Vector }
import ./tube { Frame }

pub fn obstacles_in(built: Case) -> List<Outline> {
  (built.collar + built.stones.map(stone => stone.place)).flat_map(place => [
    place.earlier,
    place.here,
    place.later,
  ])
}

// Returns how much of a feeler is clear before it crosses an edge, from 0 to 1.
fn clear_share(start: Vector, feeler: Vector, walls: [Shape]) -> F64 {
  var share = 1.0
  for wall in walls {
    for at, corner in wall.corners {
      edge = wall.edge(at)
      along_feeler = corner.minus(start).cross(edge) / feeler.cross(edge)
      along_edge = corner.minus(start).cross(feeler) / feeler.cross(edge)
      if along_feeler >= 0.0 and 0.0 <= along_edge <= 1.0 { share = min(share, along_feeler) }
    }
  }

  share
}

// Returns the average gap around a grain, from 0 to 1, as NOTES.md defines it.
pub fn average_gap(seated: Outline, obstacles: [Outline]) -> F64 {
  body = Shape.of(seated)
  walls = obstacles.map(obstacle => Shape.of(obstacle))
  longest_gap = 0.3 * F64(seated.area()).sqrt()
  var total = 0.0, perimeter = 0.0
  for at, corner in body.corners {
    edge = body.edge(at)
    feeler = edge.turned(Vector { x: 0.0, y: -1.0 }).times(longest_gap / edge.length())
    for sixths in [1.0, 3.0, 5.0] {
      total += edge.length() * clear_share(corner.plus(edge.times(sixths / 6.0)), feeler, walls)
      perimeter += edge.length()
    }
  }

  total / perimeter
}

// Slides a seated grain over a grid, without turning it, to look for a free place that's nearer the
// bottom of the notch. Its center stays above the bottom, and within half its width to either side.
pub fn has_deeper_seat(seated: Outline, bottom: Frame, obstacles: [Outline]) -> Bool {
  local = Shape.of(seated).mapped(corner => bottom.to_local(corner))
  center = local.center()
  width = F64(local.rounded().bounds.width() - 4)
  for across in -5..=5 {
    for up in 0..10 {
      other = Vector { x: width * F64(across) / 10.0, y: center.length() * F64(up) / 10.0 }
      if other.length() > center.length() - 4.0 { continue }
      moved = local.mapped(corner => bottom.to_flat(corner.minus(center).plus(other))).rounded()
      if obstacles.all(it => are_apart(moved, it) and not are_touching(moved, it)) { return true }
    }
  }

  false
}
