// The grains around a notch, and where a new one comes to rest among them.
import math { tau }
import ./casing { Case }
import ./outline { Outline }
import ./score
import ./seating { Window, settle }
import ./shape { Shape, Vector }
import ./tube { Frame }
import ./zone { Zone }

// A grain is seated at least this far from the others, in micrometers, so that rounding it to the
// grid can't make it overlap. That leaves it well within touching distance.
const clearance = 4.0

// The grains around a notch, as seen from the bottom of it, which is `height` up the tube.
pub type Notch { view: Frame, height: F64, neighbors: List<Zone> }

// `widest` is the longest distance across any grain that will be tried here.
pub fn Notch.new(built: Case, view: Frame, widest: F64) -> Notch {
  reach = 1.5 * widest + score.feeler_length(widest)
  var neighbors = List<Zone>()
  built.for_each_obstacle(obstacle => {
    bounds = obstacle.bounds
    middle = Vector { x: F64(bounds.left + bounds.right), y: F64(bounds.bottom + bounds.top) }
    local = view.to_local(middle.times(0.5))
    margin = reach + F64(bounds.width() + bounds.height()) / 2.0
    if local.x.abs() < margin and local.y > -margin {
      corners = obstacle.corners.map(corner => view.to_local(Vector.of(corner)))
      neighbors.push(Zone(Shape { corners }))
    }
  })

  Notch { view, height: built.tube.height_of(view.origin), neighbors }
}

// Returns where the center of a grain comes to rest. The grain is centered on the origin.
fn Notch.seat(self, turned: Shape) -> Vector {
  inner_radius = turned.inner_radius()
  flipped = Zone(turned.mapped(corner => corner.times(-1.0 - clearance / inner_radius)))
  half_width = (flipped.high.x - flipped.low.x) / 2.0
  others = zone.near_box(
    @neighbors,
    Vector { x: -half_width, y: 0.0 }.minus(flipped.high),
    Vector { x: half_width, y: F64.infinity() }.minus(flipped.low),
  )

  // The bottom of a notch is on a grain or the collar, so there's always a first hit.
  settle(flipped, others, Window { half_width, bottom: 0.0, top: F64.infinity() })
    else panic("a grain that's lowered straight into a notch lands on something")
}

// Returns the outline of a grain that's turned by this fraction of a full turn, and then pushed as
// far into the notch as it will go.
fn Notch.push_in(self, loose: Outline, fraction: F64) -> Outline {
  turn = Vector.toward(tau * fraction)
  turned = Shape.of(loose).mapped(corner => corner.turned(turn))
  center = @seat(turned)
  turned.mapped(corner => @view.to_flat(corner.plus(center))).rounded()
}

// Returns the grain's outline when it's pushed in at each of this many angles, which are spread
// evenly around a whole turn.
pub fn Notch.seats(self, loose: Outline, angles: Int) -> List<Outline> {
  claim result.size == angles

  List.filled_by(angles, angle => @push_in(loose, F64(angle) / F64(angles)))
}

// Rounding a grain's corners moves its center by far less than this many micrometers.
const rounding_margin = 25.0

// The corners of a polygon that nearly fills a circle of radius 1.
const disc_corners: List<Vector> = List.filled_by(16, at => Vector.toward(tau * F64(at) / 16.0))

// Returns true only if, at any angle, the grain's seat would have its center higher than `top`, or
// a corner higher than `mouth`. This costs about as much as one angle.
//
// However it's turned, the grain covers a disc around its center. So it's shut out if there's no
// place for that disc, as far to the side as any seat can be, and as high as it may be.
pub fn Notch.shuts_out(self, loose: Outline, top: F64, mouth: F64) -> Bool {
  // Most notches have so much room above them that it isn't worth looking.
  if min(top, mouth) - @height > F64(loose.bounds.width() + loose.bounds.height()) { return false }

  body = Shape.of(loose)
  radius = body.inner_radius()
  half_width = (1.0 + clearance / radius) * body.diameter() / 2.0
  headroom = min(top, mouth - radius) - @height + rounding_margin

  // The disc starts as high as it may be, where it often hits nothing, with the window below it.
  lift = Vector { x: 0.0, y: headroom }
  flipped = Zone(Shape { corners: disc_corners.map(it => it.times(radius).minus(lift)) })

  // Leaving out a neighbor can only let the disc in, and those that are buried seldom matter.
  others = zone.near_box(
    @neighbors,
    Vector { x: -half_width - radius, y: -radius / 6.0 },
    Vector { x: half_width + radius, y: headroom + radius },
  )

  settle(flipped, others, Window { half_width, bottom: -headroom, top: 0.0 }) is none
}

// Returns the score of a seated grain, which is lower the snugger it is.
pub fn Notch.slack(self, seated: Outline) -> Int {
  body = Zone(Shape.of(seated).mapped(corner => @view.to_local(corner)))
  score.slack(body, seated.area(), @neighbors)
}
