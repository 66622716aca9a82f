// The room that a stretch leaves for a grain over a notch.
import ./notch { Notch }
import ./outline { Outline }
import ./shape { Shape, Vector }
import ./tube { Tube }

// The notch's bottom is `bottom` micrometers up the tube. The stretch's top is `top_row` rows up a
// chart that has `row_count`.
pub data Room { tube: Tube, bottom: Int, top_row: Int, row_count: Int }

fn Room.top(self) -> F64 { F64(@top_row * @tube.length) / F64(@row_count) }

pub fn stays_below_mouth(on: Tube, spot: Outline) -> Bool {
  spot.corners.all(corner => on.height_of(Vector.of(corner)) <= F64(on.length))
}

// A center that's exactly at a stretch's top can be measured this many micrometers too high.
const float_error = 1e-6

// The seat doesn't stick out of the mouth, and its center is no higher than the stretch's top.
pub fn Room.holds(self, spot: Outline) -> Bool {
  stays_below_mouth(@tube, spot)
    and @tube.height_of(Shape.of(spot).center()) <= @top() + float_error
}

// From the notch's bottom to the stretch's top is at least the grain's width plus its height.
pub spec fn Room.is_ample_for(self, loose: Outline) -> Bool {
  box = loose.bounds
  (box.right - box.left + box.top - box.bottom) * @row_count
    <= @top_row * @tube.length - @bottom * @row_count
}

// Returns true only for a grain that there's room for at no angle, though that's geometry in floats
// and is only tested. Seating a pebble on sand is slow, and a thin stripe asks for it at every
// notch.
pub fn Room.rules_out(self, target: Notch, loose: Outline) -> Bool {
  claim if @is_ample_for(loose) { not result }

  // Most notches have so much room above them that it isn't worth looking.
  ample_top = @bottom + loose.bounds.width() + loose.bounds.height()
  if ample_top * @row_count <= @top_row * @tube.length { return false }

  target.shuts_out(loose, @top(), mouth: F64(@tube.length))
}

// The larva may not leave out this seat of a grain. Where the room is ample, that's every seat that
// it holds, whatever `rules_out` does.
pub spec fn Room.must_keep(self, target: Notch, loose: Outline, spot: Outline) -> Bool {
  @holds(spot) and (@is_ample_for(loose) or not @rules_out(target, loose))
}
