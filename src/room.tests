import ./casing { Case }
import ./fixtures { block, block_around, lay, polygon }

test "a grain may reach the mouth, but not pass it" {
  // This tube's tip is 40 mm below the origin, so its mouth goes through (±36, 8) and (0, 20) mm.
  cone = Tube { tail: 30_000, mouth: 45_000, length: 20_000 }
  (x, y) = each((0, 20_000), (36_000, 8000), (-36_000, 8000))
  top = each(-1, 1)
  spot = polygon([(0, 0), (10, 0), (x, y + top)])
  expect stays_below_mouth(cone, spot) == (top < 0)
}

test "a grain is only ruled out where there's less room than its width plus its height" {
  // The notch is at the bottom of a crack that's 1 mm wide and 20 mm deep.
  on = Tube { tail: 40_000, mouth: 40_000, length: 50_000 }
  var built = Case(on)
  for left in [-9500, 500] { lay(edit built, block(left, 4, 9000, 20_000)) }
  target = Notch(built, on.frame(0.0), 5000.0)

  (top, is_ruled_out) = each((6999, true), (7000, false))
  room = Room { tube: on, bottom: 0, top_row: top, row_count: 50_000 }
  expect room.rules_out(target, block_around(0, 0, 2000, 1500)) == is_ruled_out
}
