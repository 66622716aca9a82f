// Exact geometry on a grid of micrometers. This decides whether two grains overlap or touch, and
// uses no floats for that.

pub const micrometers_per_mm = 1000

pub fn millimeters(micrometers: Int) -> Text { "{F64(micrometers) / F64(micrometers_per_mm)}" }

// Two outlines touch if they come this close, in micrometers. It's finer than a hair.
pub const touch_distance = 25

pub data Point { x: Int, y: Int }

pub data Bounds { left: Int, right: Int, bottom: Int, top: Int }

pub fn Bounds.width(self) -> Int { @right - @left }

pub fn Bounds.height(self) -> Int { @top - @bottom }

// A polygon, whose corners go counterclockwise when y points up.
pub type Outline { pub readonly corners: List<Point>, pub readonly bounds: Bounds }
  claim every corner in @corners { is_within(corner, @bounds) }

spec fn is_within(point: Point, bounds: Bounds) -> Bool {
  bounds.left <= point.x <= bounds.right and bounds.bottom <= point.y <= bounds.top
}

pub fn Outline.new(take corners: List<Point>) -> Outline {
  require corners.size >= 3
  claim result.corners == old corners

  // The bounds are no wider or taller than they need to be.
  claim (any corner in result.corners { corner.x == result.bounds.left })
    and (any corner in result.corners { corner.x == result.bounds.right })
    and (any corner in result.corners { corner.y == result.bounds.bottom })
    and any corner in result.corners { corner.y == result.bounds.top }

  first = corners[0]
  var bounds = Bounds { left: first.x, right: first.x, bottom: first.y, top: first.y }
  for corner in corners {
    bounds = Bounds {
      left: min(bounds.left, corner.x),
      right: max(bounds.right, corner.x),
      bottom: min(bounds.bottom, corner.y),
      top: max(bounds.top, corner.y),
    }
  }

  Outline { corners, bounds }
}

// Returns the area, in square micrometers.
pub fn Outline.area(self) -> Int {
  var doubled = 0
  for at, from in @corners {
    to = @corners[(at + 1) % @corners.size]
    doubled += from.x * to.y - to.x * from.y
  }

  doubled / 2
}

// Going in the direction (x, y), all of a comes before any of b.
pub spec fn comes_before(a: [Point], b: [Point], x: Int, y: Int) -> Bool {
  every p in a {
    every q in b { p.x * x + p.y * y < q.x * x + q.y * y }
  }
}

// A straight line passes between the two outlines, and meets neither.
pub spec fn have_line_between(a: Outline, b: Outline) -> Bool {
  any x: Int {
    any y: Int { comes_before(a.corners, b.corners, x, y) }
  }
}

fn is_ahead(a: [Point], b: [Point], x: Int, y: Int) -> Bool {
  claim result == comes_before(a, b, x, y)

  a.all(p => b.all(q => p.x * x + p.y * y < q.x * x + q.y * y))
}

// If two convex outlines are apart, then one of them has an edge that the other is wholly outside.
pub fn are_apart(a: Outline, b: Outline) -> Bool {
  claim if result { have_line_between(a, b) }

  if a.bounds.right < b.bounds.left {
    prove comes_before(a.corners, b.corners, 1, 0)
    return true
  }

  if b.bounds.right < a.bounds.left {
    prove comes_before(a.corners, b.corners, -1, 0)
    return true
  }

  if a.bounds.top < b.bounds.bottom {
    prove comes_before(a.corners, b.corners, 0, 1)
    return true
  }

  if b.bounds.top < a.bounds.bottom {
    prove comes_before(a.corners, b.corners, 0, -1)
    return true
  }

  for at, from in a.corners {
    to = a.corners[(at + 1) % a.corners.size]
    if is_ahead(a.corners, b.corners, to.y - from.y, from.x - to.x) { return true }
  }

  for at, from in b.corners {
    to = b.corners[(at + 1) % b.corners.size]
    if is_ahead(a.corners, b.corners, from.y - to.y, to.x - from.x) { return true }
  }

  false
}

// An edge is divided into this many steps, so that a spot on it can be named by a whole number.
const edge_steps = 1 << 24

// The spot that's `step` steps along the edge is within 25 micrometers of the point.
spec fn is_beside(point: Point, from: Point, to: Point, step: Int) -> Bool {
  x = from.x * (edge_steps - step) + to.x * step - point.x * edge_steps
  y = from.y * (edge_steps - step) + to.y * step - point.y * edge_steps
  0 <= step <= edge_steps and x * x + y * y <= 25 * 25 * edge_steps * edge_steps
}

spec fn is_near_edge(point: Point, from: Point, to: Point) -> Bool {
  any step: Int { is_beside(point, from, to, step) }
}

spec fn has_corner_on(a: [Point], b: [Point]) -> Bool {
  any corner in a {
    any at in 0..b.size { is_near_edge(corner, b[at], b[(at + 1) % b.size]) }
  }
}

// A corner of one outline is within 25 micrometers of an edge of the other.
pub spec fn are_in_contact(a: Outline, b: Outline) -> Bool {
  has_corner_on(a.corners, b.corners) or has_corner_on(b.corners, a.corners)
}

fn touches_edge(point: Point, from: Point, to: Point) -> Bool {
  claim if result { is_near_edge(point, from, to) }

  edge_x = i128(to.x) - from.x
  edge_y = i128(to.y) - from.y
  point_x = i128(point.x) - from.x
  point_y = i128(point.y) - from.y
  along = point_x * edge_x + point_y * edge_y
  squared_length = edge_x * edge_x + edge_y * edge_y
  step: i128 = if along <= 0 {
    0
  } else if along >= squared_length {
    edge_steps
  } else {
    along * edge_steps / squared_length
  }

  x = edge_x * step - point_x * edge_steps
  y = edge_y * step - point_y * edge_steps
  reach = i128(touch_distance) * edge_steps
  if x * x + y * y > reach * reach { return false }
  prove is_beside(point, from, to, step)
  true
}

fn corner_touches(a: [Point], b: [Point]) -> Bool {
  claim if result { has_corner_on(a, b) }

  for corner in a {
    for at in 0..b.size {
      if touches_edge(corner, b[at], b[(at + 1) % b.size]) { return true }
    }
  }

  false
}

fn Bounds.is_near(self, other: Bounds) -> Bool {
  @left - touch_distance <= other.right
    and other.left - touch_distance <= @right
    and @bottom - touch_distance <= other.top
    and other.bottom - touch_distance <= @top
}

pub fn are_touching(a: Outline, b: Outline) -> Bool {
  claim if result { are_in_contact(a, b) }

  a.bounds.is_near(b.bounds)
    and (corner_touches(a.corners, b.corners) or corner_touches(b.corners, a.corners))
}
