// The tube, slit along its seam and laid flat. A cone unrolls into a fan without stretching, so a
// grain has the same shape on paper as on the tube.
//
// The origin is the middle of the tail, and y points toward the mouth. A spot on the tube is named
// by its `lap`, which goes from -0.5 to 0.5 between the two sides of the seam, and its `height`
// along the wall. All lengths are in micrometers.
import ./outline { Outline, Point }
import ./shape { Shape, Vector }

// The fan's angle, in radians, is the tube's widening divided by its length. If it were much more
// than this, the copies of the fan on either side would meet behind its tip.
pub const widest_flare = 2

// `tail` and `mouth` are the distances around the two ends.
pub data Tube { tail: Int, mouth: Int, length: Int }
  where 0 < tail <= mouth, length > 0, mouth - tail <= widest_flare * length

// A view of the flat tube from one spot on it, with y pointing toward the mouth.
pub data Frame { origin: Vector, turn: Vector }

pub fn Frame.to_flat(self, local: Vector) -> Vector { local.turned(@turn).plus(@origin) }

pub fn Frame.to_local(self, flat: Vector) -> Vector {
  flat.minus(@origin).turned(Vector { x: @turn.x, y: -@turn.y })
}

// Returns the fan's angle, in radians.
pub fn Tube.flare(self) -> F64 { F64(@mouth - @tail) / F64(@length) }

pub fn Tube.area(self) -> Int { (@tail + @mouth) * @length / 2 }

pub fn Tube.frame(self, lap: F64, height: F64 = 0.0) -> Frame {
  angle = lap * @flare()
  arc = lap * F64(@tail)
  chord = if angle == 0.0 { arc } else { arc * (angle / 2.0).sin() / (angle / 2.0) }
  on_tail = Frame { origin: Vector.toward(-angle / 2.0).times(chord), turn: Vector.toward(-angle) }
  Frame { ..on_tail, origin: on_tail.to_flat(Vector { x: 0.0, y: height }) }
}

// This is the distance from the fan's tip, less the tail's. It's written in terms of the
// tail's curvature, since a straight tube has no tip.
pub fn Tube.height_of(self, flat: Vector) -> F64 {
  curvature = @flare() / F64(@tail)
  from_tip = Vector { x: curvature * flat.x, y: 1.0 + curvature * flat.y }
  (curvature * flat.dot(flat) + 2.0 * flat.y) / (1.0 + from_tip.length())
}

pub fn Tube.lap_of(self, flat: Vector) -> F64 {
  if @mouth == @tail { return flat.x / F64(@tail) }
  flat.x.atan2(flat.y + F64(@tail) / @flare()) / @flare()
}

// Sines and cosines are counted in parts of this, which is as fine as a float near 1 can be.
const trig_unit = 1 << 52

fn in_trig_units(ratio: F64) -> Int {
  (ratio * F64(trig_unit)).round().to_int_clamped(-trig_unit, trig_unit)
}

// Going around the tube by `laps`, which is 1 or -1, takes `from` to `to`, rounded to the grid.
// A straight tube's pattern repeats exactly. A cone's is turned clockwise about the fan's tip, by
// the fan's angle.
pub spec fn Tube.carries(self, from: Point, to: Point, laps: Int) -> Bool {
  widening = @mouth - @tail
  if widening == 0 { return to.x == from.x + laps * @tail and to.y == from.y }

  // The tip is at y = -tail * length / widening. These are measured from it, times the widening.
  from_x = widening * from.x
  from_y = widening * from.y + @tail * @length
  to_x = widening * to.x
  to_y = widening * to.y + @tail * @length

  angle = F64(widening) / F64(@length)
  cos = in_trig_units(angle.cos())
  sin = laps * in_trig_units(angle.sin())
  micrometer = widening * trig_unit
  2 * (cos * from_x + sin * from_y - trig_unit * to_x).abs() <= micrometer
    and 2 * (cos * from_y - sin * from_x - trig_unit * to_y).abs() <= micrometer
}

fn nearest_quotient(dividend: i128, divisor: i128) -> Int {
  require divisor > 0
  claim 2 * (dividend - result * divisor).abs() <= divisor

  Int((2 * dividend + divisor).floor_div(2 * divisor))
}

// Measures a point from the fan's tip. It's multiplied by the widening, to keep it whole.
fn Tube.from_tip(self, point: Point) -> (i128, i128) {
  widening = i128(@mouth - @tail)
  (widening * point.x, widening * point.y + i128(@tail) * @length)
}

// This decides whether grains meet across the seam, so it takes nothing from floats but one angle's
// sine and cosine.
fn Tube.carry(self, point: Point, laps: Int) -> Point {
  claim @carries(point, result, laps)

  if @mouth == @tail { return Point { x: point.x + laps * @tail, y: point.y } }
  (x, y) = @from_tip(point)
  tip = i128(@tail) * @length
  micrometer = i128(@mouth - @tail) * trig_unit
  cos = in_trig_units(@flare().cos())
  sin = laps * in_trig_units(@flare().sin())
  Point {
    x: nearest_quotient(x * cos + y * sin, micrometer),
    y: nearest_quotient(y * cos - x * sin - tip * trig_unit, micrometer),
  }
}

// The point is less than one lap from the middle of the picture, on either side. Two such points
// are less than two laps apart, so only one copy on each side is needed to tell if they meet.
pub spec fn Tube.is_within_a_lap(self, point: Point) -> Bool {
  widening = @mouth - @tail
  if widening == 0 { return point.x.abs() < @tail }
  angle = F64(widening) / F64(@length)
  widening * point.x.abs() * in_trig_units(angle.cos())
    < (widening * point.y + @tail * @length) * in_trig_units(angle.sin())
}

pub fn Tube.has_in_reach(self, point: Point) -> Bool {
  claim result == @is_within_a_lap(point)

  if @mouth == @tail { return point.x.abs() < @tail }
  (x, y) = @from_tip(point)
  x.abs() * in_trig_units(@flare().cos()) < y * in_trig_units(@flare().sin())
}

// The handle's strip is `width` wide, and half of it lies along the seam at each side of the
// picture. `side` is -1 for the left and 1 for the right. An outline is clear of that half if it's
// wholly inward of it or wholly beyond the seam, though it may touch either line.
pub spec fn Tube.is_clear_of_half_strip(self, spot: Outline, side: Int, width: Int) -> Bool {
  widening = @mouth - @tail
  if widening == 0 {
    return (every corner in spot.corners { 2 * side * corner.x <= @tail - width })
      or every corner in spot.corners { 2 * side * corner.x >= @tail }
  }

  // A cone's seam starts at the fan's tip, and leans by half the fan's angle. The line that it's on
  // goes on behind the tip, where there's no strip.
  angle = F64(widening) / F64(@length) / 2.0
  cos = in_trig_units(angle.cos())
  sin = in_trig_units(angle.sin())
  tip = @tail * @length
  (every corner in spot.corners {
    2 * ((widening * corner.y + tip) * sin - side * widening * corner.x * cos)
      >= width * widening * trig_unit
  })
    or (every corner in spot.corners {
      (widening * corner.y + tip) * sin <= side * widening * corner.x * cos
    })
    or every corner in spot.corners {
      (widening * corner.y + tip) * cos + side * widening * corner.x * sin <= 0
    }
}

// Returns how far a point is inward from the seam at one side of a cone's picture, and how far
// along the seam from the tip. Both are multiplied by the widening and by `trig_unit`.
fn Tube.from_seam(self, point: Point, side: Int) -> (i128, i128) {
  (x, y) = @from_tip(point)
  cos = in_trig_units((@flare() / 2.0).cos())
  sin = in_trig_units((@flare() / 2.0).sin())
  (y * sin - side * x * cos, y * cos + side * x * sin)
}

pub fn Tube.misses_half_strip(self, spot: Outline, side: Int, width: Int) -> Bool {
  claim result == @is_clear_of_half_strip(spot, side, width)

  if @mouth == @tail {
    return spot.corners.all(corner => @tail - 2 * side * corner.x >= width)
      or spot.corners.all(corner => @tail - 2 * side * corner.x <= 0)
  }

  micrometer = i128(@mouth - @tail) * trig_unit
  spot.corners.all(corner => 2 * @from_seam(corner, side).0 >= width * micrometer)
    or spot.corners.all(corner => @from_seam(corner, side).0 <= 0)
    or spot.corners.all(corner => @from_seam(corner, side).1 <= 0)
}

// An outline on the tube, along with where it comes around again a lap earlier and a lap later.
pub type Place {
  pub readonly here: Outline,
  pub readonly earlier: Outline,
  pub readonly later: Outline,
}

// Corner for corner, the copies are one lap to either side on this tube.
pub spec fn Tube.has_true_copies(self, place: Place) -> Bool {
  place.earlier.corners.size == place.here.corners.size
    and place.later.corners.size == place.here.corners.size
    and every at, corner in place.here.corners {
      @carries(corner, place.earlier.corners[at], -1)
        and @carries(corner, place.later.corners[at], 1)
    }
}

pub fn Tube.with_copies(self, take here: Outline) -> Place {
  claim result.here == old here and @has_true_copies(result)

  earlier = Outline(here.corners.map(corner => @carry(corner, -1)))
  later = Outline(here.corners.map(corner => @carry(corner, 1)))
  Place { here, earlier, later }
}

pub fn Place.for_each_copy(self, visit: fn(Outline)) {
  visit(@earlier)
  visit(@here)
  visit(@later)
}

const collar_pieces = 48
pub const collar_depth = 1600.0

// The case starts from a collar below the tail. It's made of straight pieces, so a grain rests on
// it just as it does on another grain. The pieces overlap a little, to leave no crack.
pub fn Tube.collar(self) -> List<Place> {
  claim every piece in result { @has_true_copies(piece) }

  half = 0.505 * F64(@tail) / F64(collar_pieces)
  piece = Shape {
    corners: [
      Vector { x: -half, y: -collar_depth },
      Vector { x: half, y: -collar_depth },
      Vector { x: half, y: 0.0 },
      Vector { x: -half, y: 0.0 },
    ],
  }

  List.filled_by(collar_pieces, at => {
    view = @frame((F64(at) + 0.5) / F64(collar_pieces) - 0.5)
    @with_copies(piece.mapped(corner => view.to_flat(corner)).rounded())
  })
}
