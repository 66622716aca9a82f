// Clears a strip along the seam of a finished case, where a mug's handle goes.
import ./casing { Case, Stone, touches }
import ./grain { Grain }
import ./outline { Outline }
import ./tube { Tube, Place }

// What's left of a case, and the grains that were picked off it, in the order they were cemented.
pub data Cleared { case: Case, picked_off: List<Grain> }

// No part of the grain is inside either half of the strip, wherever it comes around.
pub spec fn is_outside_strip(on: Tube, place: Place, width: Int) -> Bool {
  every side in [-1, 1] {
    on.is_clear_of_half_strip(place.earlier, side, width)
      and on.is_clear_of_half_strip(place.here, side, width)
      and on.is_clear_of_half_strip(place.later, side, width)
  }
}

fn misses_strip(on: Tube, place: Place, width: Int) -> Bool {
  claim result == is_outside_strip(on, place, width)

  misses_both_halves(on, place.earlier, width)
    and misses_both_halves(on, place.here, width)
    and misses_both_halves(on, place.later, width)
}

fn misses_both_halves(on: Tube, spot: Outline, width: Int) -> Bool {
  on.misses_half_strip(spot, -1, width) and on.misses_half_strip(spot, 1, width)
}

// The grain at this position is outside the strip, and touches the collar or an earlier grain
// that's been kept.
spec fn should_stay(built: Case, at: Int, kept: Case, width: Int) -> Bool {
  place = built.stones[at].place
  is_held = (any piece in kept.collar { touches(place.here, piece) }) or any before in 0..at {
    kept.stones.has(built.stones[before]) and touches(place.here, built.stones[before].place)
  }

  is_held and is_outside_strip(built.tube, place, width)
}

// Picks off each grain that reaches into the strip, which is `width` micrometers wide. No grain may
// float, so one that rested only on picked-off grains comes off with them.
pub fn clear_strip(built: Case, width: Int) -> Cleared {
  // What stays is outside the strip, and is exactly where it was.
  claim result.case.tube == built.tube
  claim every stone in result.case.stones {
    built.stones.has(stone) and (width == 0 or is_outside_strip(built.tube, stone.place, width))
  }

  claim if width == 0 { result.case == built }

  // No grain is picked off without a reason.
  claim every at in 0..built.stones.size {
    if should_stay(built, at, result.case, width) { result.case.stones.has(built.stones[at]) }
  }

  // No grain is lost or doubled.
  claim every one: Grain {
    result.case.stones.count(stone => stone.grain == one)
        + result.picked_off.count(loose => loose == one)
      == built.stones.count(stone => stone.grain == one)
  }

  // With no strip, even a grain that lies across the seam stays.
  if width == 0 { return Cleared { case: built, picked_off: [] } }

  // The grains that stay are cemented again where they were, so the case keeps all of its rules.
  var kept = Case(built.tube), picked_off = List<Grain>()
  for at, stone in built.stones {
    invariant every done in 0..at {
      if should_stay(built, done, kept, width) { kept.stones.has(built.stones[done]) }
    }

    prove every done in 0..at { built.stones[done] != stone } by {
      casing.stones_differ(built, at, done)
    }

    if not misses_strip(built.tube, stone.place, width) {
      picked_off.push(stone.grain)
      continue
    }

    kept.cement(stone.grain, stone.place.here) catch refusal {
      if refusal is not :floats { panic("a grain that was in the case {refusal}") }
      picked_off.push(stone.grain)
    }
  }

  Cleared { case: kept, picked_off }
}

// On a straight mug, no part of a grain that's outside the strip is nearer the seam than half the
// strip's width, on either side. Every x that a grain covers is between two of its corners.
pub proof fn printer_slices_no_grain(built: Case, stone: Stone, width: Int, x: Int) {
  require built.tube.tail == built.tube.mouth, 0 < width <= built.tube.tail / 2
  require built.stones.has(stone), is_outside_strip(built.tube, stone.place, width)
  require any corner in stone.place.here.corners { corner.x <= x }
  require any corner in stone.place.here.corners { corner.x >= x }
  claim (2 * x.abs() - built.tube.tail).abs() >= width

  corners = stone.place.here.corners
  prove corners[0].x != corners[1].x or corners[0].x != corners[2].x
  prove every at, corner in corners {
    stone.place.earlier.corners[at].x == corner.x - built.tube.tail
      and stone.place.later.corners[at].x == corner.x + built.tube.tail
  }
}
