// Outlines and cases that are built by hand, for the tests of any module.
import ./casing { Case }
import ./grain { Grain }
import ./outline { Outline, Point }

pub fn polygon(corners: [(Int, Int)]) -> Outline {
  Outline(corners.map(((x, y)) => Point { x, y }))
}

// Returns a rectangle whose lower left corner is at (x, y).
pub fn block(x: Int, y: Int, width: Int, height: Int) -> Outline {
  polygon([(x, y), (x + width, y), (x + width, y + height), (x, y + height)])
}

// Returns a rectangle whose center is at (x, y).
pub fn block_around(x: Int, y: Int, half_width: Int, half_height: Int) -> Outline {
  block(x - half_width, y - half_height, 2 * half_width, 2 * half_height)
}

pub fn slate(outline: Outline, number: Int = 0) -> Grain {
  Grain { number, mineral: :slate, outline }
}

// Cements a grain just where its outline is. The grains are numbered in order.
pub fn lay(edit built: Case, spot: Outline) { built.cement(slate(spot, built.stones.size), spot) }
