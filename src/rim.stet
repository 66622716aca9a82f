// The growing rim, kept as the height that the grains reach in each of many narrow columns around
// the tube.
import ./chart { Share }
import ./outline { Outline }
import ./shape { Shape, Vector, whole }
import ./tube { Frame, Tube }

const columns_per_grain = 6

// The columns are spaced evenly around the tube, starting at the seam.
data Columns { tube: Tube, count: Int }

// A column that's been closed has the mouth's height, however low its grains are.
pub type Rim { columns: Columns, pub readonly heights: List<Int> }
  claim @heights.size == @columns.count

// Returns the rim of a bare collar, with enough columns to find a notch for the smallest grain.
pub fn Rim.new(on: Tube, smallest_grain: Int) -> Rim {
  count = (on.mouth * columns_per_grain).ceil_div(smallest_grain)
  Rim { columns: Columns { tube: on, count }, heights: List.filled(count, 0) }
}

// A column's level is the highest of it and its two neighbors, so that a crack too narrow for any
// grain doesn't count as a notch.
pub fn Rim.level(self, column: Int) -> Int {
  last = @heights.size - 1
  left = @heights[if column == 0 { last } else { column - 1 }]
  right = @heights[if column == last { 0 } else { column + 1 }]
  max(@heights[column], max(left, right))
}

// Returns the column of the deepest notch, or none if no notch is open. The case may still be bare
// then, since a closed column only counts as being at the mouth.
pub fn Rim.deepest_notch(self) -> Int? {
  claim match result {
    some(notch) => 0 <= notch < @heights.size
      and @level(notch) < @columns.tube.length
      and every column in 0..@heights.size { @level(notch) <= @level(column) }
    none => every column in 0..@heights.size { @level(column) >= @columns.tube.length }
  }

  var deepest: Int? = none, lowest = @columns.tube.length
  for column in 0..@heights.size {
    invariant match deepest {
      some(notch) =>
        0 <= notch < column and @level(notch) == lowest and lowest < @columns.tube.length
      none => lowest == @columns.tube.length
    }

    if @level(column) < lowest {
      deepest = column
      lowest = @level(column)
    }
  }

  deepest
}

// A column outside the list is one of those in it, a lap earlier or later.
fn Columns.lap_of(self, column: Int) -> F64 { (F64(column) + 0.5) / F64(@count) - 0.5 }

// Returns how far around the tube a column is from the picture's left side, as `lap_of` places it.
pub fn Rim.way_around(self, column: Int) -> Share {
  Share { part: 2 * column + 1, whole: 2 * @columns.count }
}

fn Columns.column_of(self, flat: Vector) -> F64 { (@tube.lap_of(flat) + 0.5) * F64(@count) - 0.5 }

// Returns the view from the top of a column.
pub fn Rim.frame(self, column: Int) -> Frame {
  @columns.tube.frame(@columns.lap_of(column), F64(@heights[column]))
}

// Returns where the shape's upper side crosses x = 0.
fn top_at_zero(local: Shape) -> F64? {
  for at, from in local.corners {
    edge = local.edge(at)
    if from.x >= 0.0 and from.x + edge.x < 0.0 { return from.y - edge.y * from.x / edge.x }
  }

  none
}

data Top { column: Int, height: Int }

// Returns how high a grain reaches in each column that it crosses.
fn Columns.tops(self, spot: Outline) -> List<Top> {
  flat = Shape.of(spot)
  var first = F64.infinity(), last = -F64.infinity()
  for corner in flat.corners {
    first = min(first, @column_of(corner))
    last = max(last, @column_of(corner))
  }

  var tops = List<Top>()
  for column in whole(first.ceil())..=whole(last.floor()) {
    view = @tube.frame(@lap_of(column))
    top = top_at_zero(flat.mapped(corner => view.to_local(corner))) else continue
    tops.push(Top { column: column.floor_mod(@count), height: whole(top) })
  }

  tops
}

// Each column is as high as the highest of these grains there, or 0 if it's bare, or else it's been
// closed.
pub spec fn Rim.follows(self, on: Tube, spots: [Outline]) -> Bool {
  mouth = on.length
  @columns.tube == on
    and (every spot in spots {
      every top in @columns.tops(spot) {
        @heights.get(top.column) is some(height) and height >= min(top.height, mouth)
      }
    })
    and every column, height in @heights {
      height == 0
        or height == mouth
        or any spot in spots { @columns.tops(spot).has(Top { column, height }) }
    }
}

// Raises the rim to the top of a grain that has been cemented.
pub fn Rim.raise(edit self, spot: Outline) {
  spec reached = (old @columns).tops(spot)
  claim @columns == old @columns
  claim every top in reached {
    @heights.get(top.column) is some(height) and height >= top.height
  }

  claim every column, height in @heights {
    was = (old @heights)[column]
    height == was or (height > was and reached.has(Top { column, height }))
  }

  for top in @columns.tops(spot) { @heights[top.column] = max(@heights[top.column], top.height) }
}

// Returns a column, and those for `reach` micrometers on either side.
pub fn Rim.columns_near(self, column: Int, reach: Int) -> List<Int> {
  side = reach * @heights.size / @columns.tube.mouth
  List.filled_by(2 * side + 1, at => (column - side + at).floor_mod(@heights.size))
}

// Closes a column for good, by giving it the mouth's height, so that no notch is found there again.
pub fn Rim.seal(edit self, column: Int) { @heights[column] = @columns.tube.length }
