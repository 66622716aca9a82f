import math { pi }

// This unrolls into a quarter of a ring, whose tip is 100 mm below the origin.
fn quarter() -> Tube { Tube { tail: 157_080, mouth: 314_160, length: 100_000 } }

fn straight() -> Tube { Tube { tail: 80_000, mouth: 80_000, length: 50_000 } }

fn is_at(spot: Vector, x: F64, y: F64) -> Bool { spot.minus(Vector { x, y }).length() < 1.0 }

test "a cone unrolls into a fan" {
  side = (pi / 4.0).sin()
  expect is_at(quarter().frame(0.5).origin, 100_000.0 * side, 100_000.0 * (side - 1.0))
  expect is_at(quarter().frame(-1.0, 100_000.0).origin, -200_000.0, -100_000.0)
}

test "a straight tube unrolls into a rectangle" {
  expect is_at(straight().frame(-0.5, 50_000.0).origin, -40_000.0, 50_000.0)
}

test "a spot's lap and height can be measured back" (lap: i8, height: u16) {
  for tube in [quarter(), straight()] {
    spot = tube.frame(F64(lap) / 128.0, F64(height)).origin
    expect (tube.height_of(spot) - F64(height)).abs() < 1e-6
    expect (tube.lap_of(spot) - F64(lap) / 128.0).abs() < 1e-9
  }
}

test "an outline comes around again, turned by the fan's angle" {
  corners = [Point { x: 0, y: 0 }, Point { x: 1000, y: 0 }, Point { x: 0, y: 2000 }]
  on_cone = quarter().with_copies(Outline(corners))
  expect on_cone.later.corners[1] == Point { x: 100_000, y: -101_000 }
  expect on_cone.earlier.corners[2] == Point { x: -102_000, y: -100_000 }
  expect straight().with_copies(Outline(corners)).later.corners[2] == Point { x: 80_000, y: 2000 }
}

type Millimeters = Int where 1 <= it <= 10_000

// The copies are worked out in whole numbers, and the frames in floats, so each checks the other.
test "on any tube, a copy is at the same height and one lap away" (
  tail: Millimeters,
  length: Millimeters,
  widening: u16,
  lap: i8,
  height: u8,
) {
  mouth = tail + Int(widening) % (widest_flare * length + 1)
  any_tube = Tube { tail: 1000 * tail, mouth: 1000 * mouth, length: 1000 * length }
  point = any_tube.frame(F64(lap) / 256.0, F64(any_tube.length * height) / 255.0).origin.rounded()
  flat = Vector.of(point)
  for laps in [-1, 1] {
    expected = any_tube.frame(any_tube.lap_of(flat) + F64(laps), any_tube.height_of(flat)).origin
    expect Vector.of(any_tube.carry(point, laps)).minus(expected).length() < 0.71
  }
}

test "a spot is in reach if it's less than a lap from the middle" {
  widest = Tube { tail: 40_000, mouth: 140_000, length: 50_000 }
  on = each(quarter(), straight(), widest)
  lap = each(-1.4, -1.001, -0.999, 0.0, 0.999, 1.001, 1.4)
  point = on.frame(lap, each(0.0, 50_000.0)).origin.rounded()
  expect on.has_in_reach(point) == (lap.abs() < 1.0)
}

test "the collar has no crack, even at the seam" {
  collar = each(quarter(), straight()).collar()
  expect collar.size == 48
  for at in 1..collar.size {
    expect not outline.are_apart(collar[at - 1].here, collar[at].here)
  }

  expect not outline.are_apart(collar[collar.size - 1].here, collar[0].later)
}

// Returns a sliver that lies square to the seam at one side, between these two distances inward
// from it.
fn Tube.sliver(self, side: Int, height: F64, outer: Int, inner: Int) -> Outline {
  seam = @frame(F64(side) / 2.0, height)
  corners = [(outer, 0.0), (inner, 0.0), (inner, 100.0)]
  Outline(
    corners.map(((inward, y)) => seam.to_flat(Vector { x: F64(-side * inward), y }).rounded())
  )
}

test "an outline may touch the border of the handle's strip, but not cross it" {
  side = each(-1, 1)
  (outer, inner, is_clear) = each(
    (2500, 6000, true),
    (2499, 6000, false),
    (1000, 2000, false),
    (-3000, 3000, false),
    (-3000, 1, false),
    (-3000, 0, true),
  )

  spot = straight().sliver(side, 1000.0, outer, inner)
  expect straight().misses_half_strip(spot, side, 5000) == is_clear
  expect straight().misses_half_strip(spot, -side, 5000)
}

test "on any tube, the strip is as wide at every height, measured square to the seam" (
  tail: Millimeters,
  length: Millimeters,
  widening: u16,
  share: u8,
  height: u8,
) {
  mouth = tail + Int(widening) % (widest_flare * length + 1)
  on = Tube { tail: 1000 * tail, mouth: 1000 * mouth, length: 1000 * length }
  half = max(1, on.tail / 4 * share / 255)
  up = F64(on.length * height) / 255.0
  for side in [-1, 1] {
    expect on.misses_half_strip(on.sliver(side, up, half + 1, half + 200), side, 2 * half)
    expect not on.misses_half_strip(on.sliver(side, up, half - 1, half + 200), side, 2 * half)
    expect not on.misses_half_strip(on.sliver(side, up, -200, 1), side, 2 * half)
    expect on.misses_half_strip(on.sliver(side, up, -200, -1), side, 2 * half)
  }
}

test "the strip doesn't go on behind the fan's tip" {
  // This tube's tip is 20 mm below its tail.
  widest = Tube { tail: 40_000, mouth: 140_000, length: 50_000 }
  side = each(-1, 1)
  expect widest.misses_half_strip(widest.sliver(side, -45_000.0, -2000, 2000), side, 20_000)
}
