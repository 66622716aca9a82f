import ./fixtures { block, block_around, polygon }

fn square(x: Int, y: Int, side: Int) -> Outline { block(x, y, side, side) }

fn diamond(x: Int, y: Int, radius: Int) -> Outline {
  polygon([(x + radius, y), (x, y + radius), (x - radius, y), (x, y - radius)])
}

expect square(-3, 7, 10).area() == 100
expect diamond(5, 5, 10).bounds == Bounds { left: -5, right: 15, bottom: -5, top: 15 }

test "diamonds are apart just when their centers are far enough" (x: i8, y: i8) {
  expect are_apart(diamond(0, 0, 30), diamond(x, y, 20)) == (Int(x).abs() + Int(y).abs() > 50)
}

test "an outline inside another, or across it, isn't apart from it" {
  expect not are_apart(square(0, 0, 100), square(40, 40, 10))
  expect not are_apart(square(40, 40, 10), square(0, 0, 100))

  // Neither of these has a corner inside the other.
  wide = block_around(0, 0, 50, 5)
  tall = block_around(0, 0, 5, 50)
  expect not are_apart(wide, tall)
}

test "the line between two outlines may follow an edge of either" {
  expect are_apart(square(60, 60, 100), diamond(0, 0, 100))
  expect are_apart(diamond(0, 0, 100), square(60, 60, 100))
}

test "a corner touches an edge from 25 micrometers away, but no further" {
  floor = square(-1024, -2048, 2048)
  expect are_touching(floor, diamond(0, 525, 500)) and are_touching(diamond(0, 525, 500), floor)
  expect not are_touching(floor, diamond(0, 526, 500))
}

test "a corner beyond the end of an edge is measured from that end" {
  expect are_touching(square(0, 0, 100), square(115, 120, 100))
  expect not are_touching(square(0, 0, 100), square(116, 120, 100))
}
