// The grains around a notch, and where a new one comes to rest among them.
import math { tau }
import ./casing { Case }
import ./outline { Outline }
import ./score
import ./seating { Window, settle }
import ./shape { Shape, Vector }
import ./tube { Frame }
import ./zone { Zone }

// A grain is seated at least this far from the others, in micrometers, so that rounding it to the
// grid can't make it overlap. That leaves it well within touching distance.
const clearance = 4.0

// Returns how many times its real size a grain is while it's seated, which moves even its nearest
// edge out by the clearance.
fn swelling(inner_radius: F64) -> F64 { 1.0 + clearance / inner_radius }

// The grains around a notch, as seen from the bottom of it, which is `height` up the tube.
pub type Notch { view: Frame, height: F64, neighbors: List<Zone> }

// `widest` is the longest distance across any grain that will be tried here.
pub fn Notch.new(built: Case, view: Frame, widest: F64) -> Notch {
  // A seat's center is at most half a grain to the side, and never below the bottom. Its corners
  // are less than a whole grain from there, even when it's swollen, and its feelers go on from
  // those.
  reach = 1.5 * widest + score.feeler_length(widest)
  var neighbors = List<Zone>()
  built.for_each_obstacle(obstacle => {
    bounds = obstacle.bounds
    middle = Vector { x: F64(bounds.left + bounds.right), y: F64(bounds.bottom + bounds.top) }
    local = view.to_local(middle.times(0.5))
    margin = reach + F64(bounds.width() + bounds.height()) / 2.0
    if local.x.abs() < margin and local.y > -margin {
      corners = obstacle.corners.map(corner => view.to_local(Vector.of(corner)))
      neighbors.push(Zone(Shape { corners }))
    }
  })

  Notch { view, height: built.tube.height_of(view.origin), neighbors }
}

// Returns where the center of a grain comes to rest. The grain is centered on the origin.
fn Notch.seat(self, turned: Shape) -> Vector {
  scale = swelling(turned.inner_radius())
  flipped = Zone(turned.mapped(corner => corner.times(-scale)))
  window = Window { width: flipped.high.x - flipped.low.x }
  others = zone.near_box(
    @neighbors,
    Vector { x: -window.half_width(), y: 0.0 }.minus(flipped.high),
    Vector { x: window.half_width(), y: window.top }.minus(flipped.low),
  )

  // The window has no top, so there's always a place above the others.
  settle(flipped, others, window, goal: Vector { x: 0.0, y: 0.0 })
    else panic("a grain that's lowered straight into a notch lands on something")
}

// Returns the outline of a grain that's turned by this fraction of a full turn, and then pushed as
// far into the notch as it will go.
fn Notch.push_in(self, loose: Outline, fraction: F64) -> Outline {
  turn = Vector.toward(tau * fraction)
  turned = Shape.of(loose).mapped(corner => corner.turned(turn))
  center = @seat(turned)
  turned.mapped(corner => @view.to_flat(corner.plus(center))).rounded()
}

// Returns the grain's outline when it's pushed in at each of this many angles, which are spread
// evenly around a whole turn.
pub fn Notch.seats(self, loose: Outline, angles: Int) -> List<Outline> {
  claim result.size == angles

  List.filled_by(angles, angle => @push_in(loose, F64(angle) / F64(angles)))
}

// Rounding a grain's corners moves its center by far less than this many micrometers.
const rounding_margin = 25.0

// The corners of a polygon that nearly fills a circle of radius 1.
const disc_corners: List<Vector> = List.filled_by(16, at => Vector.toward(tau * F64(at) / 16.0))

// A neighbor counts as buried if it ends this share of the disc's radius below the bottom of the
// notch. The disc is seldom stopped by those, and looking at them takes time. Any depth would be
// safe, since leaving out a neighbor can only let the disc in.
const buried_depth = 1.0 / 6.0

// Returns true only if, at any angle, the grain's seat would have its center higher than `top`, or
// a corner higher than `mouth`. This costs about as much as one angle.
//
// However it's turned, the grain covers a disc around its center. So a seat with room would be a
// free place for that disc too, and if the disc has none, the grain has no such seat.
pub fn Notch.shuts_out(self, loose: Outline, top: F64, mouth: F64) -> Bool {
  body = Shape.of(loose)
  radius = body.inner_radius()
  disc = Zone(Shape { corners: disc_corners.map(corner => corner.times(radius)) })

  // This window holds the center of every seat with room. At no angle is the swollen grain wider
  // than its diameter, and a corner is always at least a radius above the center.
  window = Window {
    width: swelling(radius) * body.diameter(),
    top: min(top, mouth - radius) - @height + rounding_margin,
  }

  others = zone.near_box(
    @neighbors,
    Vector { x: -window.half_width() - radius, y: -buried_depth * radius },
    Vector { x: window.half_width() + radius, y: window.top + radius },
  )

  // Any free place will do, and the top of the window is the likeliest. A disc is the same upside
  // down, so it needn't be flipped.
  settle(disc, others, window, goal: Vector { x: 0.0, y: window.top }) is none
}

// Returns the score of a seated grain, which is lower the snugger it is.
pub fn Notch.slack(self, seated: Outline) -> Int {
  body = Zone(Shape.of(seated).mapped(corner => @view.to_local(corner)))
  score.slack(body, seated.area(), @neighbors)
}
