// Measures how snugly a grain sits among its neighbors, by feeling for them from its edges.
import ./shape { Vector, whole }
import ./zone { Zone }

const feelers_per_edge = 3

// A gap that's longer than this counts as open water, however long it is.
pub fn feeler_length(grain_width: F64) -> F64 { 0.3 * grain_width }

// Returns the average gap around a seated grain, in millionths of the longest that counts. Gaps are
// measured straight out from its edges. A grain in open water scores a million, and one that's
// walled in on every side scores 0.
pub fn slack(body: Zone, area: Int, neighbors: [Zone]) -> Int {
  reach = feeler_length(F64(area).sqrt())
  margin = Vector { x: reach, y: reach }
  in_reach = zone.near_box(neighbors, body.low.minus(margin), body.high.plus(margin))
  var open = 0.0, perimeter = 0.0
  for at, corner in body.shape.corners {
    edge = body.shape.edge(at)
    length = edge.length()
    feeler = Vector { x: edge.y, y: -edge.x }.times(reach / length)
    for index in 0..feelers_per_edge {
      start = corner.plus(edge.times((F64(index) + 0.5) / F64(feelers_per_edge)))
      var gap = 1.0
      for neighbor in in_reach {
        if neighbor.crossing(start, feeler) is some(span) { gap = min(gap, span.from) }
      }

      open += gap * length / F64(feelers_per_edge)
    }

    perimeter += length
  }

  whole(1e6 * open / perimeter)
}
