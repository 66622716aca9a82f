import ./fixtures { polygon }

test "a grain may reach the mouth, but not pass it" {
  // This tube's tip is 40 mm below the origin, so its mouth goes through (±36, 8) and (0, 20) mm.
  cone = Tube { tail: 30_000, mouth: 45_000, length: 20_000 }
  (x, y) = each((0, 20_000), (36_000, 8000), (-36_000, 8000))
  top = each(-1, 1)
  spot = polygon([(0, 0), (10, 0), (x, y + top)])
  expect stays_below_mouth(cone, spot) == (top < 0)
}
