// Tips the rejected grains into a mound on flat ground.
//
// The mound is a Case on a straight tube that's much wider than it, so its grains rest on each
// other and never overlap, just as the larva's do.
import ./casing { Case }
import ./grain { Grain }
import ./notch { Notch }
import ./rim { Rim }
import ./shape { Shape, whole }
import ./tube { Tube }

// How far the mound's sides rise for each unit across.
const slope = 0.8

// A grain settles at whichever of these angles leaves it lowest.
const angles = 6

// Returns the column that's furthest below a mound of the right slope.
fn emptiest_column(rim: Rim, column_width: F64) -> Int {
  middle = F64(rim.heights.size - 1) / 2.0
  var emptiest = 0, least = F64.infinity()
  for column in 0..rim.heights.size {
    fullness = F64(rim.level(column)) + slope * column_width * (F64(column) - middle).abs()
    if fullness < least {
      emptiest = column
      least = fullness
    }
  }

  emptiest
}

pub fn tip(rejects: [Grain], smallest_grain: Int, largest_grain: Int) -> Case {
  // The mound has all the rejects, and nothing else.
  claim result.stones.size == rejects.size
  claim every at in 0..rejects.size { result.stones[at].grain == rejects[at] }

  // A solid triangle of this area would be half as wide as the ground, which leaves room for gaps.
  area = F64(rejects.sum(loose => loose.outline.area()))
  width = whole(4.0 * (area / slope).sqrt()) + 6 * largest_grain
  ground = Tube { tail: width, mouth: width, length: width }

  // The mound needn't be snug, and following every speck among boulders would be slow.
  finest = max(smallest_grain, largest_grain / 8)
  var mound = Case(ground), rim = Rim(ground, finest)
  for at, loose in rejects {
    invariant mound.stones.size == at
    invariant every done in 0..at { mound.stones[done].grain == rejects[done] }

    column = emptiest_column(rim, F64(width) / F64(rim.heights.size))
    target = Notch(mound, rim.frame(column), Shape.of(loose.outline).diameter())
    spots = target.seats(loose.outline, angles)
    spot = spots.min_by(each_spot => each_spot.bounds.top) else panic("there's an angle to try")
    mound.cement(loose, spot) catch refusal { panic("a seated grain {refusal}") }
    rim.raise(spot)
  }

  mound
}
