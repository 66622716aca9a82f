// Clears a strip along the seam of a finished case, where a mug's handle goes.
import ./casing { Case }
import ./grain { Grain }
import ./outline { Outline }
import ./tube { Tube, Wrapped }

// What's left of a case, and the grains that were picked off it, in the order they were cemented.
pub data Cleared { case: Case, picked_off: List<Grain> }

fn misses_strip(on: Tube, place: Wrapped, width: Int) -> Bool {
  misses_both_halves(on, place.earlier, width)
    and misses_both_halves(on, place.here, width)
    and misses_both_halves(on, place.later, width)
}

fn misses_both_halves(on: Tube, spot: Outline, width: Int) -> Bool {
  on.misses_edge(spot, -1, width) and on.misses_edge(spot, 1, width)
}

// Picks off each grain that reaches into the strip, which is `width` micrometers wide. No grain may
// float, so one that rested only on picked-off grains comes off with them.
pub fn clear_strip(built: Case, width: Int) -> Cleared {
  // With no strip, even a grain that lies across the seam stays.
  if width == 0 { return Cleared { case: built, picked_off: [] } }

  // The grains that stay are cemented again where they were, so the case keeps all of its rules.
  var kept = Case(built.tube), picked_off = List<Grain>()
  for stone in built.stones {
    if not misses_strip(built.tube, stone.place, width) {
      picked_off.push(stone.grain)
      continue
    }

    kept.cement(stone.grain, stone.place.here) catch refusal {
      if refusal is not :floats { panic("a grain that was in the case {refusal}") }
      picked_off.push(stone.grain)
    }
  }

  Cleared { case: kept, picked_off }
}
