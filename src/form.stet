// Exact checks on a grain's own form, wherever it lies. Grains are made and turned in floats, and
// these decide whether the rounded result will do.
import ./outline { Outline, Point }

spec fn is_left_of(point: Point, from: Point, to: Point) -> Bool {
  (to.x - from.x) * (point.y - from.y) > (to.y - from.y) * (point.x - from.x)
}

// Each edge has all the other corners on its left, so they go once around, counterclockwise.
pub spec fn is_convex(polygon: Outline) -> Bool {
  corners = polygon.corners
  corners.size >= 3 and every at in 0..corners.size {
    every other in 0..corners.size {
      next = (at + 1) % corners.size
      other == at or other == next or is_left_of(corners[other], corners[at], corners[next])
    }
  }
}

pub fn has_no_dent(polygon: Outline) -> Bool {
  claim result == is_convex(polygon)

  corners = polygon.corners
  for at, from in corners {
    next = (at + 1) % corners.size
    to = corners[next]
    for other, point in corners {
      side = (to.x - from.x) * (point.y - from.y) - (to.y - from.y) * (point.x - from.x)
      if other != at and other != next and side <= 0 { return false }
    }
  }

  corners.size >= 3
}

spec fn distance_squared(a: Point, b: Point) -> Int {
  (a.x - b.x) * (a.x - b.x) + (a.y - b.y) * (a.y - b.y)
}

fn span_squared(from: Point, to: Point) -> Int {
  claim result == distance_squared(from, to)

  across = to.x - from.x
  up = to.y - from.y
  across * across + up * up
}

// The longest distance across is from 80% to 100% of the size.
pub spec fn has_size(polygon: Outline, size: Int) -> Bool {
  corners = polygon.corners
  (every a in corners {
    every b in corners { distance_squared(a, b) <= size * size }
  })
    and any a in corners {
      any b in corners { 100 * 100 * distance_squared(a, b) >= 80 * 80 * size * size }
    }
}

pub fn fits_size(polygon: Outline, size: Int) -> Bool {
  claim result == has_size(polygon, size)

  corners = polygon.corners
  corners.all(a => corners.all(b => span_squared(a, b) <= size * size))
    and corners.any(a => corners.any(b => 25 * span_squared(a, b) >= 16 * size * size))
}

spec fn is_just_over(squared: Int, least: Int) -> Bool {
  least >= 0 and least * least <= squared <= (least + 3) * (least + 3)
}

// Some range of 3 micrometers holds both lengths, which are given by their squares.
spec fn are_nearly_equal(first: Int, second: Int) -> Bool {
  any least: Int { is_just_over(first, least) and is_just_over(second, least) }
}

// Rounding both ends changes a length by up to 1.42 micrometers, and the root loses up to 1 more.
fn keeps_length(before_squared: Int, after_squared: Int) -> Bool {
  claim if result { are_nearly_equal(before_squared, after_squared) }

  least = min(before_squared, after_squared).isqrt()
  if max(before_squared, after_squared) > (least + 3) * (least + 3) { return false }
  prove is_just_over(before_squared, least) and is_just_over(after_squared, least)
  true
}

// `placed` is `loose`, turned and moved: every two corners are as far apart as they were, to within
// 3 micrometers. Both go counterclockwise, so it isn't flipped over.
pub spec fn is_placing_of(placed: Outline, loose: Outline) -> Bool {
  is_convex(placed)
    and is_convex(loose)
    and placed.corners.size == loose.corners.size
    and every at in 0..loose.corners.size {
      every other in 0..at {
        before = distance_squared(loose.corners[at], loose.corners[other])
        are_nearly_equal(before, distance_squared(placed.corners[at], placed.corners[other]))
      }
    }
}

pub fn keeps_form(placed: Outline, loose: Outline) -> Bool {
  claim if result { is_placing_of(placed, loose) }

  if placed.corners.size != loose.corners.size { return false }
  for at in 0..loose.corners.size {
    for other in 0..at {
      before = span_squared(loose.corners[at], loose.corners[other])
      after = span_squared(placed.corners[at], placed.corners[other])
      if not keeps_length(before, after) { return false }
    }
  }

  has_no_dent(placed) and has_no_dent(loose)
}
