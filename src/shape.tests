fn polygon(corners: [(F64, F64)]) -> Shape {
  Shape { corners: corners.map(((x, y)) => Vector { x, y }) }
}

fn triangle() -> Shape { polygon([(10.0, 10.0), (100.0, 10.0), (10.0, 130.0)]) }

expect triangle().center().minus(Vector { x: 40.0, y: 50.0 }).length() < 1e-9
expect triangle().diameter() == 150.0
expect triangle().edge(2) == Vector { x: 0.0, y: -120.0 }

test "a quarter turn goes counterclockwise" {
  turned = triangle().mapped(corner => corner.turned(Vector.toward(90.0.to_radians())))
  expect turned.rounded().corners[1] == Point { x: -10, y: 100 }
}

test "the inner radius reaches the nearest edge" {
  corners = [(-3.0, -2.0), (5.0, -2.0), (5.0, 4.0), (-3.0, 4.0)]
  expect Shape { corners: corners.map(((x, y)) => Vector { x, y }) }.inner_radius() == 2.0
}
