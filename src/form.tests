import ./fixtures { polygon }

test "a polygon isn't convex if it's dented, flat at a corner, clockwise or a star" {
  expect has_no_dent(polygon([(0, 0), (10, 0), (6, 6), (0, 10)]))
  expect not has_no_dent(polygon([(0, 0), (10, 0), (4, 4), (0, 10)]))
  expect not has_no_dent(polygon([(0, 0), (10, 0), (5, 5), (0, 10)]))
  expect not has_no_dent(polygon([(0, 0), (0, 10), (10, 0)]))

  // This turns left at every corner, but goes around twice.
  expect not has_no_dent(polygon([(0, 10), (-6, -8), (10, 3), (-10, 3), (6, -8)]))
}

test "a grain's longest measure is from 80% to 100% of its size" {
  wedge = polygon([(0, 0), (600, 0), (0, 800)])
  expect fits_size(wedge, 1000) and fits_size(wedge, 1250)
  expect not fits_size(wedge, 999) and not fits_size(wedge, 1251)
}

test "a grain keeps its form if it's turned and moved, but not stretched, flipped or chipped" {
  wedge = polygon([(0, 0), (600, 0), (0, 800)])
  expect keeps_form(polygon([(50, 50), (50, 650), (-750, 50)]), wedge)
  expect keeps_form(polygon([(0, 0), (603, 0), (0, 797)]), wedge)
  expect not keeps_form(polygon([(0, 0), (604, 0), (0, 800)]), wedge)
  expect not keeps_form(polygon([(0, 0), (600, 0), (0, 796)]), wedge)
  expect not keeps_form(polygon([(0, 0), (-600, 0), (0, 800)]), wedge)
  expect not keeps_form(wedge, polygon([(0, 0), (600, 0), (0, 800), (-100, 400)]))
}
