// Reads the options, has the larva build its case, and writes the picture.
import cli
import io
import ./grain { Grain }
import ./larva { Larva }
import ./options { Options }
import ./pile
import ./poster
import ./sheet

// Unless the user counts them out, the grains have this much area, as a percentage of the tube's.
const heap_percent = 110

// Neither this nor `draw` can read a clock or draw on chance, so the options decide the picture.
fn build(chosen: Options) -> Larva uses nothing {
  // The larva has the tube and the habits that were asked for.
  claim result.case.tube.tail == 1000 * chosen.tail
    and result.case.tube.mouth == 1000 * chosen.mouth
    and result.case.tube.length == 1000 * chosen.length
  claim result.habits.handful == chosen.handful and result.habits.angles == chosen.angles

  // Each grain in the case or the heap is there once, is convex, and has a chosen size and mineral.
  claim every one: Grain {
    if result.copies_of(one) > 0 {
      result.copies_of(one) == 1 and chosen.to_gravel().allows(one)
    }
  }

  on = chosen.to_tube()
  gravel = chosen.to_gravel()
  heap = match chosen.grains {
    some(count) => gravel.heap_of(count, chosen.seed)
    none => gravel.heap_covering(on.area() * heap_percent / 100, chosen.seed)
  }

  // The prover doesn't reliably find this count by itself.
  prove every one: Grain { heap.count(loose => loose == one) <= 1 } by {
    grain.numbered_grains_differ(heap, one)
  }

  larva.build(on, heap, chosen.to_habits(), gravel.smallest())
}

fn draw(builder: Larva, chosen: Options) -> Text uses nothing {
  if chosen.wrap { return sheet.mug_wrap(builder.case) }
  gravel = chosen.to_gravel()
  mound = pile.tip(builder.heap, gravel.smallest(), gravel.largest())
  poster.draw(builder.case, mound, chosen.seed)
}

fn summary(builder: Larva) -> Text {
  stones = builder.case.stones
  covered = 100 * stones.sum(stone => stone.place.here.area()) / builder.case.tube.area()
  warning = if builder.has_finished() { "" } else { " (the heap ran out before the mouth)" }
  "{stones.size} cemented, {builder.heap.size} rejected, {covered}% of the tube covered{warning}"
}

fn main() -> u8 {
  chosen = cli.read<Options>("caddis") catch e { return cli.report(e) }
  builder = build(chosen)
  picture = draw(builder, chosen)
  io.save_or_print(chosen.out?.path(), add => add(picture)) catch e {
    return io.report(1, "caddis: {e}")
  }

  io.print_error("caddis: {summary(builder)}")
  0
}
