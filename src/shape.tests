import ./fixtures { block, polygon }

fn triangle() -> Shape { Shape.of(polygon([(10, 10), (100, 10), (10, 130)])) }

expect triangle().center().minus(Vector { x: 40.0, y: 50.0 }).length() < 1e-9
expect triangle().diameter() == 150.0
expect triangle().edge(2) == Vector { x: 0.0, y: -120.0 }

test "a quarter turn goes counterclockwise" {
  turned = triangle().mapped(corner => corner.turned(Vector.toward(90.0.to_radians())))
  expect turned.rounded().corners[1] == Point { x: -10, y: 100 }
}

test "the inner radius reaches the nearest edge" {
  expect Shape.of(block(-3, -2, 8, 6)).inner_radius() == 2.0
}
