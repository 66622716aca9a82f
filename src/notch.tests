import ./fixtures { block_around, lay, polygon }
import ./grain { Mix, Mineral }
import ./plain
import ./rim { Rim }
import ./tube { Tube }

fn straight() -> Tube { Tube { tail: 40_000, mouth: 40_000, length: 50_000 } }

// Returns a notch at this lap, between two blocks that are 3 mm apart and 4 mm tall.
fn slot(lap: F64) -> Notch {
  var built = Case(straight())
  for side in [-3500, 3500] {
    x = shape.whole(lap * 40_000.0) + side
    wall = block_around(if x > 20_000 { x - 40_000 } else { x }, 2004, 2000, 2000)
    lay(edit built, wall)
  }

  Notch(built, straight().frame(lap), 6000.0)
}

test "a long grain bridges a slot, but drops in when it's turned" {
  notch = slot(each(0.0, 0.5))
  expect notch.push_in(block_around(0, 0, 2000, 1000), 0.0).bounds.bottom == 4008
  expect notch.push_in(block_around(0, 0, 2000, 1000), 0.25).bounds.bottom == 8
}

type Angles = Int where 1 <= it <= 48

test "a grain is tried at angles that are spread evenly around a whole turn" (angles: Angles) {
  for at, seated in slot(0.0).seats(block_around(0, 0, 2000, 1000), angles) {
    degrees = F64(360 * at) / F64(angles)
    long_side = Vector.toward(degrees.to_radians()).times(4000.0)
    expect Shape.of(seated).edge(0).minus(long_side).length() < 1.5
  }
}

test "a grain slides aside to get past a wall" {
  var built = Case(straight())
  wall = block_around(-2200, 2004, 2000, 2000)
  lay(edit built, wall)
  seated = Notch(built, straight().frame(0.0), 3000.0).push_in(block_around(0, 0, 1000, 1000), 0.0)
  expect seated.bounds.left == -196 and seated.bounds.bottom == 4
}

test "a grain on a slope comes to rest straight out from the bottom of the notch" {
  side = each(-1, 1)
  diamond = polygon([(0, 4), (4000, 4004), (0, 8004), (-4000, 4004)])
  var built = Case(straight())
  lay(edit built, diamond)
  notch = Notch(built, straight().frame(F64(side) * 0.05, 6004.0), 3000.0)
  expect notch.push_in(block_around(0, 0, 1000, 500), 0.0)
    == block_around(side * 2756, 6760, 1000, 500)
}

test "any grain that's pushed in can be cemented there" (seed: Int, turns: [u8; 12], lap: i8) {
  cone = Tube { tail: 40_000, mouth: each(40_000, 70_000, 140_000), length: 50_000 }
  mix = Mix { sizes: [1000, 4000, 10_000], minerals: Mineral.all }
  var built = Case(cone)
  for at, loose in mix.heap_of(turns.size, seed) {
    notch = Notch(built, cone.frame(F64(lap) / 256.0), 10_000.0)
    built.cement(loose, notch.push_in(loose.outline, F64(turns[at]) / 256.0))
  }

  expect built.stones.size == turns.size
}

test "a grain is seated at the nearest place that's free" (seed: Int, turns: [u8; 24]) {
  set_time_limit(120s)
  cone = Tube { tail: 20_000, mouth: each(20_000, 70_000), length: 50_000 }
  mix = Mix { sizes: [1000, 1000, 2000, 5000], minerals: Mineral.all }
  var built = Case(cone), rim = Rim(cone, 1000)
  for at, loose in mix.heap_of(turns.size, seed) {
    // Each grain goes beside the seam, so they pile up there and make notches of every kind.
    bottom = rim.frame((Int(turns[at]) % 31 - 15).floor_mod(rim.heights.size))
    notch = Notch(built, bottom, Shape.of(loose.outline).diameter())
    fraction = F64(turns[at]) / 256.0
    turned = Shape.of(loose.outline).mapped(corner => corner.turned(Vector.toward(tau * fraction)))
    obstacles =
      plain.obstacles_in(built).map(it => Shape.of(it).mapped(flat => bottom.to_local(flat)))
    expect (notch.seat(turned).length() - plain.distance_to_seat(turned, obstacles)).abs() < 0.5

    spot = notch.push_in(loose.outline, fraction)
    built.cement(loose, spot)
    rim.raise(spot)
  }
}

test "slack is the share of a grain's sides that's open" {
  notch = slot(0.0)
  expect notch.slack(block_around(0, 20_000, 1000, 1000)) == 1_000_000

  // This fills the slot, so only its top is open.
  filling = notch.slack(block_around(0, 1500, 1496, 1496))
  expect 250_000 < filling < 255_000
  expect filling < notch.slack(block_around(0, 1500, 1200, 1496))
}

test "a grain at the very side of a notch feels a speck at the end of its reach" {
  side = each(-1, 1)
  speck = block_around(side * 7250, 354, 50, 350)
  var built = Case(straight())
  lay(edit built, speck)

  // Its center is half its width to the side, and a gap counts for up to 1,273 micrometers.
  seated = block_around(side * 3000, 1504, 3000, 1500)
  notch = Notch(built, straight().frame(0.0), Shape.of(seated).diameter())
  gap = plain.average_gap(seated, plain.obstacles_in(built))
  expect gap < plain.average_gap(seated, plain.obstacles_in(Case(straight()))) - 0.002
  expect (F64(notch.slack(seated)) / 1e6 - gap).abs() < 1e-5
}

test "a grain is shut out if the disc inside it is too high, or would pass the mouth" {
  // The square can only sit on the blocks, with its center 6 mm up and its top 8 mm up.
  notch = slot(each(0.0, 0.5))
  square = block_around(0, 0, 2000, 2000)
  expect notch.shuts_out(square, top: 5000.0, mouth: 50_000.0)
  expect notch.shuts_out(square, top: 50_000.0, mouth: 7000.0)
  expect not notch.shuts_out(square, top: 6008.0, mouth: 8008.0)

  // This one drops into the slot, if it's turned.
  expect not notch.shuts_out(block_around(0, 0, 2000, 1000), top: 2008.0, mouth: 4008.0)
}

// Each seat is given just the room that it needs, which is as hard as the test can be.
test "a grain isn't shut out of a seat that it has" (seed: Int, turns: [u8; 40]) {
  set_time_limit(120s)
  scale = each(1, 500)
  cone = Tube { tail: 20_000 * scale, mouth: each(20_000, 120_000) * scale, length: 50_000 * scale }
  sizes = [1000, 1000, 1000, 2000, 5000].map(size => size * scale)
  var built = Case(cone), rim = Rim(cone, 1000 * scale)
  for at, loose in Mix { sizes, minerals: Mineral.all }.heap_of(turns.size, seed) {
    bottom = rim.frame((Int(turns[at]) % 31 - 15).floor_mod(rim.heights.size))
    notch = Notch(built, bottom, Shape.of(loose.outline).diameter())
    spots = notch.seats(loose.outline, 12)
    for spot in spots {
      top = cone.height_of(Shape.of(spot).center())
      heights = spot.corners.map(corner => cone.height_of(Vector.of(corner)))
      mouth = heights.max_by(height => height) else panic("a grain has corners")
      expect not notch.shuts_out(loose.outline, top, mouth)
    }

    spot = spots[Int(turns[at]) % spots.size]
    built.cement(loose, spot)
    rim.raise(spot)
  }
}
