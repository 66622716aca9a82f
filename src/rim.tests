import ./fixtures { polygon }

// Its ten columns are 1,000 apart, from x = -4,500 to x = 4,500.
fn small_rim() -> Rim {
  Rim(Tube { tail: 10_000, mouth: 10_000, length: 9000 }, 6000)
}

fn roof(left: Int, right: Int) -> Outline {
  polygon([(left, 0), (right, 0), ((left + right) / 2, (right - left) / 2)])
}

test "a grain that crosses the seam raises the rim on both sides" {
  var rim = small_rim()
  rim.raise(each(roof(2000, 8000), roof(-8000, -2000)))
  expect rim.heights == [2500, 1500, 500, 0, 0, 0, 0, 500, 1500, 2500]
  expect rim.deepest_notch() == 4
}

test "a grain under an overhang doesn't lower the rim" {
  var rim = small_rim()
  rim.raise(roof(-3000, 3000))
  rim.raise(roof(-1000, 1000))
  expect rim.heights[5] == 2500
}

test "a narrow crack isn't a notch" {
  var rim = small_rim()
  rim.heights = [7, 0, 7, 7, 5, 4, 5, 7, 7, 7]
  expect rim.deepest_notch() == 5
}

test "a notch may lie across the seam" {
  var rim = small_rim()
  rim.heights = [1, 1, 7, 7, 5, 4, 5, 7, 7, 1]
  expect rim.deepest_notch() == 0
}

test "there's no notch once all are sealed" {
  var rim = small_rim()
  for column in [0, 3, 6] { rim.seal(column) }
  expect rim.deepest_notch() == 8
  rim.seal(8)
  expect rim.deepest_notch() is none
}

test "on a cone, heights are measured along the wall" {
  cone = Tube { tail: 60_000, mouth: 120_000, length: 40_000 }
  var rim = Rim(cone, 6000)
  view = rim.frame(110)
  rim.raise(Shape.of(roof(-3000, 3000)).mapped(corner => view.to_flat(corner)).rounded())
  expect (rim.heights[110] - 3000).abs() <= 1 and rim.heights.max() == rim.heights[110]
}

test "a column is as far around the tube as its frame is" {
  column = each(0..10)
  around = small_rim().way_around(column)
  from_left = small_rim().frame(column).origin.x + 5000.0
  expect (from_left - 10_000.0 * F64(around.part) / F64(around.whole)).abs() < 1e-6
}

test "a wide seal reaches across the seam" {
  var rim = small_rim()
  for column in rim.columns_near(1, reach: 2000) { rim.seal(column) }
  expect rim.heights == [9000, 9000, 9000, 9000, 0, 0, 0, 0, 0, 9000]
}
