import ./fixtures { polygon }

// Its ten columns are 1,000 apart, from x = -4,500 to x = 4,500.
fn small_rim() -> Rim {
  Rim(Tube { tail: 10_000, mouth: 10_000, length: 9000 }, 6000)
}

fn roof(left: Int, right: Int) -> Outline {
  polygon([(left, 0), (right, 0), ((left + right) / 2, (right - left) / 2)])
}

test "a grain that crosses the seam raises the rim on both sides" {
  var edge = small_rim()
  edge.raise(each(roof(2000, 8000), roof(-8000, -2000)))
  expect edge.heights == [2500, 1500, 500, 0, 0, 0, 0, 500, 1500, 2500]
  expect edge.deepest_notch() == 4
}

test "a grain under an overhang doesn't lower the rim" {
  var edge = small_rim()
  edge.raise(roof(-3000, 3000))
  edge.raise(roof(-1000, 1000))
  expect edge.heights[5] == 2500
}

test "a narrow crack isn't a notch" {
  var edge = small_rim()
  edge.heights = [7, 0, 7, 7, 5, 4, 5, 7, 7, 7]
  expect edge.deepest_notch() == 5
}

test "a notch may lie across the seam" {
  var edge = small_rim()
  edge.heights = [1, 1, 7, 7, 5, 4, 5, 7, 7, 1]
  expect edge.deepest_notch() == 0
}

test "there's no notch once all are sealed" {
  var edge = small_rim()
  for column in [0, 3, 6] { edge.seal(column) }
  expect edge.deepest_notch() == 8
  edge.seal(8)
  expect edge.deepest_notch() is none
}

test "on a cone, heights are measured along the wall" {
  cone = Tube { tail: 60_000, mouth: 120_000, length: 40_000 }
  var edge = Rim(cone, 6000)
  view = edge.frame(110)
  edge.raise(Shape.of(roof(-3000, 3000)).mapped(corner => view.to_flat(corner)).rounded())
  expect (edge.heights[110] - 3000).abs() <= 1 and edge.heights.max() == edge.heights[110]
}

test "a column is as far around the tube as its frame is" {
  column = each(0..10)
  around = small_rim().way_around(column)
  from_left = small_rim().frame(column).origin.x + 5000.0
  expect (from_left - 10_000.0 * F64(around.part) / F64(around.whole)).abs() < 1e-6
}

test "a wide seal reaches across the seam" {
  var edge = small_rim()
  for column in edge.columns_near(1, reach: 2000) { edge.seal(column) }
  expect edge.heights == [9000, 9000, 9000, 9000, 0, 0, 0, 0, 0, 9000]
}
