// Reads a finished poster back, and checks the spec's rules on what's drawn. This is slow and plain
// on purpose, and calls none of the program's code.

pub data Spot { x: F64, y: F64 }
pub data Polygon { number: Int, corners: List<Spot> }

fn spots_in(points: Str) -> List<Spot> {
  points.words().map(pair => {
    [x, y] = pair.split(',').filter_map(it => it.to_float()) else panic("a corner is garbled")
    Spot { x, y }
  })
}

// Returns the grains that are drawn from the group with this id up to the next id, in order.
pub fn grains_in(svg: Str, id: Str) -> List<Polygon> {
  group = svg.cut_text("<g id='{id}'").1 else panic("the poster has no {id}")
  group.cut_text("<g id=").0.split_text("<polygon class='grain-").list()[1..].map(element => {
    [number, _, points, ..] = element.split('\'').list() else panic("a polygon has no points")
    Polygon {
      number: number.to_int() else panic("a grain has no number"),
      corners: spots_in(points),
    }
  })
}

// Returns each piece of lettering on the poster, in order.
pub fn lettering_in(svg: Str) -> List<Text> {
  svg.split_text("<text ").list()[1..].map(element => {
    rest = element.cut('>').1 else panic("a text has no words")
    "{rest.cut('<').0}"
  })
}

fn Polygon.edges(self) -> List<(Spot, Spot)> {
  List.filled_by(@corners.size, at => (@corners[at], @corners[(at + 1) % @corners.size]))
}

fn is_left_of(spot: Spot, from: Spot, to: Spot) -> Bool {
  (to.x - from.x) * (spot.y - from.y) > (to.y - from.y) * (spot.x - from.x)
}

fn Polygon.has(self, spot: Spot) -> Bool {
  @edges().all(((from, to)) => is_left_of(spot, from, to))
}

fn distance(a: Spot, b: Spot) -> F64 { (a.x - b.x).hypot(a.y - b.y) }

fn Polygon.distance_to(self, spot: Spot) -> F64 {
  var least = F64.infinity()
  for (from, to) in @edges() {
    along = (spot.x - from.x) * (to.x - from.x) + (spot.y - from.y) * (to.y - from.y)
    share = (along / distance(from, to).powi(2)).clamp(0.0, 1.0)
    foot = Spot { x: from.x + share * (to.x - from.x), y: from.y + share * (to.y - from.y) }
    least = min(least, distance(foot, spot))
  }

  least
}

fn Polygon.diameter(self) -> F64 {
  spans = @corners.flat_map(a => @corners.map(b => distance(a, b)))
  spans.max_by(span => span) else panic("a grain has corners")
}

// The size is in micrometers. This allows 3 more either way, since a grain's corners are rounded
// when it's placed, and again in its copy across the seam.
pub fn Polygon.has_size(self, size: Int) -> Bool {
  0.8 * F64(size) - 3.0 <= @diameter() <= F64(size) + 3.0
}

pub fn Polygon.area(self) -> F64 {
  @edges().sum(((from, to)) => (from.x * to.y - to.x * from.y) / 2.0)
}

pub fn Polygon.is_convex(self) -> Bool {
  @edges().all(((from, to)) => @corners.count(it => is_left_of(it, from, to)) == @corners.size - 2)
}

// Returns the direction of the first edge, in degrees.
pub fn Polygon.heading(self) -> F64 {
  (@corners[1].y - @corners[0].y).atan2(@corners[1].x - @corners[0].x).to_degrees()
}

pub fn overlap(a: Polygon, b: Polygon) -> Bool {
  a.has(b.corners[0]) or b.has(a.corners[0]) or a.edges().any(((p, q)) => {
    b.edges().any(((r, s)) => {
      is_left_of(r, p, q) != is_left_of(s, p, q) and is_left_of(p, r, s) != is_left_of(q, r, s)
    })
  })
}

// The usual gap is 25 micrometers, and 2 more since a copy across the seam is rounded.
fn touch(a: Polygon, b: Polygon, gap: F64 = 27.0) -> Bool {
  a.corners.any(it => b.distance_to(it) <= gap) or b.corners.any(it => a.distance_to(it) <= gap)
}

pub data Cone { tail: F64, mouth: F64, length: F64 }

fn Cone.angle(self) -> F64 { (@mouth - @tail) / @length }

fn Cone.tip(self) -> Spot { Spot { x: 0.0, y: -@tail / @angle() } }

fn Cone.height(self, spot: Spot) -> F64 {
  if @angle() == 0.0 { spot.y } else { distance(spot, @tip()) + @tip().y }
}

// Returns how many times around the tube a spot is from the middle of the picture.
fn Cone.laps(self, spot: Spot) -> F64 {
  if @angle() == 0.0 { spot.x / @tail } else { spot.x.atan2(spot.y - @tip().y) / @angle() }
}

// Carries a grain around the tube by whole laps, to be as near the other as it can.
fn Cone.beside(self, moved: Polygon, other: Polygon) -> Polygon {
  laps = (@laps(other.corners[0]) - @laps(moved.corners[0])).round()
  corners = moved.corners.map(spot => {
    if @angle() == 0.0 { return Spot { x: spot.x + laps * @tail, y: spot.y } }
    bearing = (@laps(spot) + laps) * @angle()
    radius = distance(spot, @tip())
    Spot { x: radius * bearing.sin(), y: radius * bearing.cos() + @tip().y }
  })

  Polygon { number: moved.number, corners }
}

fn Cone.lowest(self, grain: Polygon) -> F64 {
  if @angle() == 0.0 {
    grain.corners.map(spot => spot.y).min_by(y => y) else panic("a grain has corners")
  } else {
    grain.distance_to(@tip()) + @tip().y
  }
}

// The collar is made of 48 straight pieces, whose ends stand a little above the true curve.
fn Cone.is_on_collar(self, grain: Polygon) -> Bool {
  @lowest(grain) <= 27.0 + @tail * @angle() * (0.505 / 48.0).powi(2) / 2.0
}

// Returns the first rule that the drawn case breaks.
pub fn Cone.fault_in(self, drawn: [Polygon]) -> Text? {
  for at, grain in drawn {
    if not grain.corners.all(spot => 0.0 <= @height(spot) <= @length + 1.0) {
      return "grain {grain.number} is off the end of the tube"
    }

    var is_resting = @is_on_collar(grain)
    for earlier in drawn[..at] {
      near = @beside(earlier, grain)
      if earlier.number == grain.number {
        if near.corners.any(spot => grain.distance_to(spot) > 2.0) {
          return "the halves of grain {grain.number} don't meet"
        }
      } else if overlap(near, grain) {
        return "grains {earlier.number} and {grain.number} overlap"
      } else if touch(near, grain) {
        is_resting = true
      }
    }

    if not is_resting { return "grain {grain.number} floats" }

    // Wherever a grain passes one side of the picture, it has to come in at the other.
    is_cut = grain.corners.any(spot => @laps(spot).abs() > 0.5)
      and grain.corners.any(spot => @laps(spot).abs() < 0.5)
    if is_cut and drawn.count(other => other.number == grain.number) != 2 {
      return "half of grain {grain.number} is missing"
    }
  }

  none
}

// Returns a spot as it's seen from the tail at this lap, facing the mouth.
fn Cone.seen_from(self, lap: F64, spot: Spot) -> Spot {
  if @angle() == 0.0 { return Spot { x: spot.x - lap * @tail, y: spot.y } }
  bearing = (@laps(spot) - lap) * @angle()
  radius = distance(spot, @tip())
  Spot { x: radius * bearing.sin(), y: radius * bearing.cos() + @tip().y }
}

// Returns the highest that the outline is at this x, or 0 if it isn't there.
fn Polygon.top_at(self, x: F64) -> F64 {
  var top = 0.0
  for (from, to) in @edges() {
    if (from.x < x) != (to.x < x) {
      top = max(top, from.y + (to.y - from.y) * (x - from.x) / (to.x - from.x))
    }
  }

  top
}

fn Polygon.center(self) -> Spot {
  first = @corners[0]
  var x = 0.0, y = 0.0, total = 0.0
  for (from, to) in @edges() {
    area = (from.x - first.x) * (to.y - first.y) - (from.y - first.y) * (to.x - first.x)
    x += area * (first.x + from.x + to.x) / 3.0
    y += area * (first.y + from.y + to.y) / 3.0
    total += area
  }

  Spot { x: x / total, y: y / total }
}

// How high the grains reach on one line from tail to mouth. That's between `low` and `high`, since
// a grain may be drawn only as a rounded copy, and the line may graze it.
data Sounding { low: F64 = 0.0, high: F64 = 0.0, may_be_closed: Bool }

// The rim, as it's measured from the drawn grains along evenly spaced lines.
type Skyline { cone: Cone, largest_grain: F64, soundings: List<Sounding> }

fn Skyline.at(self, line: Int) -> Sounding { @soundings[line.floor_mod(@soundings.size)] }

fn Skyline.lap(self, line: Int) -> F64 { (F64(line) + 0.5) / F64(@soundings.size) - 0.5 }

// Returns the lines that pass within this distance of a spot, and a few more.
fn Skyline.lines_near(self, spot: Spot, reach: F64) -> List<Int> {
  count = F64(@soundings.size)
  middle = ((@cone.laps(spot) + 0.5) * count).to_int_clamped(-1_000_000, 1_000_000)
  side = (1.1 * reach / @cone.tail * count).to_int_clamped(0, 1_000_000) + 2
  List.filled_by(2 * side + 1, at => middle - side + at)
}

fn Skyline.add(edit self, grain: Polygon) {
  for line in @lines_near(grain.center(), grain.diameter()) {
    seen = Polygon { ..grain, corners: grain.corners.map(it => @cone.seen_from(@lap(line), it)) }
    edit sounding = @soundings[line.floor_mod(@soundings.size)]
    sounding.low = max(sounding.low, min(seen.top_at(-2.0), seen.top_at(2.0)) - 2.0)
    sounding.high = max(sounding.high, max(seen.top_at(-2.0), seen.top_at(2.0)) + 10.0)
  }

  // A notch can only be closed where a grain that lands on this one might stick out of the mouth.
  if grain.corners.any(it => @cone.height(it) + 1.2 * @largest_grain > @cone.length) {
    for line in @lines_near(grain.center(), grain.diameter() + @largest_grain) {
      @soundings[line.floor_mod(@soundings.size)].may_be_closed = true
    }
  }
}

// Returns how high the deepest notch is, among those that must still be open. A notch takes three
// lines in a row.
fn Skyline.deepest(self) -> F64 {
  var deepest = F64.infinity()
  for line, sounding in @soundings {
    if sounding.may_be_closed or sounding.high >= deepest { continue }
    deepest = min(deepest, max(sounding.high, max(@at(line - 1).high, @at(line + 1).high)))
  }

  deepest
}

// Returns the lines under a grain that may be the middle of the deepest notch.
fn Skyline.deepest_lines_under(self, grain: Polygon) -> List<Int> {
  deepest = @deepest()
  half_width = grain.diameter() / 2.0 + 25.0
  @lines_near(grain.center(), half_width).filter(line => {
    center = @cone.seen_from(@lap(line), grain.center())
    center.x.abs() <= half_width
      and center.y >= @at(line).low - 2.0
      and [line - 1, line, line + 1].all(it => @at(it).low <= deepest)
  })
}

// Sizes are in micrometers.
fn Cone.bare_skyline(self, sizes: [Int]) -> Skyline {
  smallest = F64(sizes.min() else panic("there's a size"))
  largest_grain = F64(sizes.max() else panic("there's a size"))
  lines = (6.0 * @mouth / smallest).ceil().to_int_clamped(1, 1_000_000)
  bare = Sounding { may_be_closed: 1.2 * largest_grain > @length }
  Skyline { cone: self, largest_grain, soundings: List.filled(lines, bare) }
}

// Lays the drawn grains down again in order, and returns the first that didn't go over what was
// then the deepest notch. If the case is finished, no notch may be left open. Sizes are in
// micrometers.
pub fn Cone.notch_fault_in(self, drawn: [Polygon], sizes: [Int], is_finished: Bool) -> Text? {
  var skyline = @bare_skyline(sizes)
  for at, grain in drawn {
    if at > 0 and drawn[at - 1].number == grain.number { continue }
    if skyline.deepest_lines_under(grain).is_empty() {
      return "grain {grain.number} isn't in the deepest notch"
    }

    skyline.add(grain)
  }

  if is_finished and skyline.deepest() < @length { "a notch was left open" } else { none }
}

// A chart as it's written, with a digit in each cell. That's the position of its mix in `sizes`.
// Each mix has one size, by which its grains can be told from the others'.
pub data Pattern { rows: List<Text>, sizes: List<Int> }

// Returns whether the chart lets a grain go into the notch on this line. It walks up from the notch
// a cell at a time. No earlier grain is higher than `peak`.
fn Skyline.allows(self, pattern: Pattern, grain: Polygon, line: Int, peak: F64) -> Bool {
  rows = pattern.rows
  count = @soundings.size
  column = (2 * line.floor_mod(count) + 1) * rows[0].size / (2 * count)
  for at, row in reverse rows {
    top = @cone.length * F64(rows.size - at) / F64(rows.size)
    if top <= @at(line).low { continue }

    size = pattern.sizes[Int(row[column] - '0')]
    if grain.has_size(size) and @cone.height(grain.center()) <= top + 2.0 { return true }

    // Any grain of this cell's mix would have fitted, even on top of the highest one so far.
    if peak + 1.1 * F64(size) < top { return false }
  }

  false
}

// Lays the drawn grains down again in order, and returns the first that the chart doesn't allow.
pub fn Cone.design_fault_in(self, drawn: [Polygon], pattern: Pattern, sizes: [Int]) -> Text? {
  var skyline = @bare_skyline(sizes), peak = 0.0
  for at, grain in drawn {
    if at > 0 and drawn[at - 1].number == grain.number { continue }
    if not skyline.deepest_lines_under(grain)
        .any(line => skyline.allows(pattern, grain, line, peak)) {
      return "grain {grain.number} is of the wrong mix"
    }

    skyline.add(grain)
    for corner in grain.corners { peak = max(peak, @height(corner)) }
  }

  none
}

// Returns how far a grain reaches into a strip of this width that's centered on the seam. That's
// negative if it stops short.
fn Cone.depth_in_strip(self, grain: Polygon, width: F64) -> F64 {
  seam = if @laps(grain.center()) < 0.0 { -0.5 } else { 0.5 }
  across = grain.corners.map(spot => @seen_from(seam, spot).x).sorted_by(x => x)
  width / 2.0 + min(across[across.size - 1], -across[0])
}

// Compares a case with what's `left` of it once a strip is cleared, and returns the first grain
// that should have been picked off, or shouldn't have. `fault_in` finds those that float.
pub fn Cone.strip_fault_in(self, whole: [Polygon], left: [Polygon], width: F64) -> Text? {
  // A grain on a cone may be drawn twice, and each is rounded in its own way.
  rounding = if @angle() == 0.0 { 0.0 } else { 1.0 }
  var kept = List<Polygon>()
  for grain in whole {
    depth = @depth_in_strip(grain, width)
    if left.any(it => it.number == grain.number) {
      if depth > rounding { return "grain {grain.number} is in the strip" }
      kept.push(grain)
    } else if depth <= -rounding {
      is_resting =
        @lowest(grain) <= 23.0 or kept.any(it => touch(@beside(it, grain), grain, gap: 23.0))
      if is_resting { return "grain {grain.number} should have stayed" }
    }
  }

  if kept == left { none } else { "a grain was moved or added" }
}

// Returns what's between the first `start` and the next `end`.
fn between(svg: Str, start: Str, end: Str) -> Str {
  (svg.cut_text(start).1 else panic("the poster has no {start}")).cut_text(end).0
}

fn numbers_in(words: Str) -> List<F64> {
  words.words().map(word => word.to_float() else panic("{word} isn't a number"))
}

// This takes the arguments of a `translate`, and panics if a scale or a turn follows them.
fn moved_by(arguments: Str, spots: [Spot]) -> List<Spot> {
  [x, y] = numbers_in(arguments.trim_suffix(")")) else panic("a group isn't just moved")
  spots.map(spot => Spot { x: spot.x + x, y: spot.y + y })
}

// A line of lettering starts at `at` on the page, or has its middle there. `size` is its height.
pub data Line { words: Text, at: Spot, size: F64, is_centered: Bool }

// Returns each line of lettering, in order, moved by the groups that it's in.
pub fn lines_in(svg: Str) -> List<Line> {
  group = svg.cut_text("<g id='lettering'").1 else panic("the poster has no lettering")
  var origins: List<Spot> = [Spot { x: 0.0, y: 0.0 }], lines = List<Line>()
  for tag in group.split('<') {
    origin = copy (origins.last() else break)
    if tag.starts_with("g>") { origins.push(origin) }
    if tag.starts_with("g ") {
      origins.append(moved_by(between(tag, "translate(", "'"), [origin]))
    }

    if tag.starts_with("/g>") { _ = origins.pop() }
    if tag.starts_with("text ") {
      scale = numbers_in(between(tag, "scale(", ")"))[0]
      lines.push(Line {
        words: "{between(tag, ">", "<")}",
        at: moved_by(between(tag, "translate(", ")"), [origin])[0],
        size: scale * numbers_in(between(group, "font-size='", "'"))[0],
        is_centered: tag.contains("text-anchor='middle'"),
      })
    }
  }

  lines
}

// The widths of the characters from ' ' to 'z', in hundredths of their size. They're those of
// DejaVu Serif, which is a usual stand-in for the poster's fonts, and wider than Times New Roman.
const character_widths: List<Int> = [
  32, 41, 46, 84, 64, 96, 90, 28, 40, 40, 50, 84, 32, 34, 32, 34, 64, 64, 64, 64, 64, 64, 64, 64,
  64, 64, 34, 34, 84, 84, 84, 54, 100, 73, 74, 77, 81, 73, 70, 80, 88, 40, 41, 75, 67, 103, 88, 82,
  68, 82, 76, 69, 67, 85, 73, 103, 72, 67, 70, 40, 34, 40, 84, 50, 50, 60, 65, 57, 65, 60, 38, 65,
  65, 32, 32, 61, 32, 95, 65, 61, 65, 65, 48, 52, 41, 65, 57, 86, 57, 57, 53,
]

// Returns the box that a line's letters take up.
fn Line.box(self) -> Polygon {
  width = @size * F64(@words.bytes.sum(it => character_widths[Int(it - ' ')])) / 100.0
  left = if @is_centered { @at.x - width / 2.0 } else { @at.x }
  (bottom, top) = (@at.y - 0.25 * @size, @at.y + 0.8 * @size)
  corners = [(left, bottom), (left + width, bottom), (left + width, top), (left, top)]
  Polygon { number: 0, corners: corners.map(((x, y)) => Spot { x, y }) }
}

pub fn left_side_of(svg: Str) -> F64 { numbers_in(between(svg, "viewBox='", "'"))[0] }

// The cut runs along the bottom of the collar and back along the mouth, one whole lap each way.
fn Cone.is_cut_out_by(self, border: [Spot]) -> Bool {
  half = border.size / 2
  ends = [border[0], border[half - 1], border[half], border[border.size - 1]]
  border[..half].all(spot => (@height(spot) + 1600.0).abs() < 1.0)
    and border[half..].all(spot => (@height(spot) - @length).abs() < 1.0)
    and every at, lap in [-0.5, 0.5, 0.5, -0.5] { @seen_from(lap, ends[at]).x.abs() < 1.0 }
}

// Returns the first thing that's wrong with where the case, the heap and the lettering are.
pub fn Cone.layout_fault_in(self, svg: Str) -> Text? {
  [left, top, width, height] = numbers_in(between(svg, "viewBox='", "'")) else return "no view"
  paper = numbers_in("{between(svg, "width='", "mm")} {between(svg, "height='", "mm")}")
  if paper != [width / 1000.0, height / 1000.0] { return "it isn't life size" }

  border = spots_in(between(svg, "<clipPath id='unrolled'><path d='M", "z"))
  if not svg.contains("<g id='case' clip-path='url(#unrolled)'") or not @is_cut_out_by(border) {
    return "the case isn't cut to one lap of the tube"
  }

  if between(svg, "<g transform='", "'") != "scale(1 -1)" { return "the mouth isn't at the top" }
  fan = moved_by(between(svg, "<g transform='translate(", "'"), border)
  rejects = grains_in(svg, "heap").flat_map(it => it.corners)
  heap = moved_by(between(svg, "<g id='heap' transform='translate(", "'"), rejects)
  lines = lines_in(svg)
  drawn = fan + heap + lines.flat_map(line => line.box().corners)
  if not drawn.all(it => left < it.x < left + width and top < -it.y < top + height) {
    return "something is off the page"
  }

  for at, line in lines {
    box = line.box()
    if (fan + heap).any(it => box.has(it)) or lines[..at].any(it => overlap(box, it.box())) {
      return "something runs into the words {line.words}"
    }
  }

  fan_right = fan.map(it => it.x).max_by(x => x) else panic("the case has a border")
  if heap.all(it => it.x > fan_right) { none } else { "the heap isn't beside the case" }
}

fn block(number: Int, x: F64, y: F64) -> Polygon {
  corners = [(0.0, 0.0), (900.0, 0.0), (900.0, 900.0), (0.0, 900.0)]
  Polygon { number, corners: corners.map(((across, up)) => Spot { x: x + across, y: y + up }) }
}

test "the audit finds each kind of fault" {
  tube = Cone { tail: 8000.0, mouth: 8000.0, length: 2000.0 }
  cut = [block(0, 3500.0, 5.0), block(0, -4500.0, 5.0)]
  expect tube.fault_in(cut + [block(1, -3900.0, 910.0)]) is none
  expect tube.fault_in(cut + [block(1, -3900.0, 900.0)]) == "grains 0 and 1 overlap"
  expect tube.fault_in(cut + [block(1, -3900.0, 940.0)]) == "grain 1 floats"
  expect tube.fault_in(cut + [block(1, 0.0, 1200.0)]) == "grain 1 is off the end of the tube"
  expect tube.fault_in(cut[..1]) == "half of grain 0 is missing"
  expect tube.fault_in([cut[0], block(0, -4490.0, 5.0)]) == "the halves of grain 0 don't meet"
}

test "the audit finds a dent, and a grain of the wrong size" {
  var grain = block(0, 0.0, 0.0)
  expect grain.is_convex() and grain.has_size(1273) and grain.has_size(1590)
  expect not grain.has_size(1260) and not grain.has_size(1600)
  grain.corners[2] = Spot { x: 400.0, y: 400.0 }
  expect not grain.is_convex()
}

test "the audit finds a notch that was passed over" {
  tube = Cone { tail: 4000.0, mouth: 4000.0, length: 9000.0 }
  row = List.filled_by(4, at => block(at, F64(1000 * at - 1500), 5.0))
  upper = block(4, -1500.0, 910.0)
  expect tube.notch_fault_in(row + [upper], [1300], is_finished: false) is none
  expect tube.notch_fault_in(row[..3] + [upper], [1300], is_finished: false)
    == "grain 4 isn't in the deepest notch"
  expect tube.notch_fault_in(row, [1300], is_finished: true) == "a notch was left open"
}

test "the audit finds a grain of the wrong mix" {
  // This grain is of mix 0. It's left of the middle, and its center is 455 up.
  (rows, is_allowed) = each(
    ("01", true),
    ("10", false),
    ("1 0", true),
    ("0 1", false),
    ("0 0 0 0 0 0 0 1", true),
    ("{"1 ".repeat(20)}0", false),
  )

  tube = Cone { tail: 4000.0, mouth: 4000.0, length: 9000.0 }
  pattern = Pattern { rows: rows.words().map(row => "{row}"), sizes: [1300, 2000] }
  fault = tube.design_fault_in([block(0, -1500.0, 5.0)], pattern, pattern.sizes)
  expect (fault is none) == is_allowed
}

test "the audit finds a grain that's left in the strip, moved, or picked off for nothing" {
  tube = Cone { tail: 8000.0, mouth: 8000.0, length: 2000.0 }
  whole = [block(0, 2100.0, 5.0), block(1, -3001.0, 5.0), block(2, -2500.0, 910.0)]
  expect tube.strip_fault_in(whole, whole[..1], 2000.0) is none
  expect tube.strip_fault_in(whole, whole, 2000.0) == "grain 1 is in the strip"
  expect tube.strip_fault_in(whole, [], 2000.0) == "grain 0 should have stayed"
  expect tube.strip_fault_in(whole, whole[..2], 1000.0) == "grain 2 should have stayed"
  expect tube.strip_fault_in(whole, [block(0, 2099.0, 5.0)], 2000.0) == "a grain was moved or added"
}
