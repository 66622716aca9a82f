// Reads the options, has the larva build its case, and writes the picture.
import cli
import io
import system
import ./casing { Case }
import ./design { Design }
import ./grain { Grain }
import ./handle { Cleared }
import ./larva { Larva }
import ./options { Options }
import ./outline { micrometers_per_mm }
import ./output
import ./pile
import ./poster
import ./quarry { Quarry }
import ./sheet

fn read_design(chosen: Options) -> Design {
  claim if chosen.design is none { succeeds and result.mixes == [chosen.to_mix()] }

  file = chosen.design else return Design.plain(chosen.to_mix())

  // A byte that isn't UTF-8 makes a bad line, which can then be named.
  design.read(io.read(file.path()).utf8_lossy(), chosen.tail)
}

fn quarry_for(chosen: Options, plan: Design) -> Quarry {
  Quarry { mixes: plan.mixes, seed: chosen.seed }
}

// This, `finish` and `draw` can't read a clock or draw on chance, so the options and the design
// decide the picture.
fn build(chosen: Options, plan: Design) -> Larva uses nothing {
  // The larva has the tube, the habits and the chart that were asked for.
  claim result.case.tube.tail == 1000 * chosen.tail
    and result.case.tube.mouth == 1000 * chosen.mouth
    and result.case.tube.length == 1000 * chosen.length
  claim result.habits.handful == chosen.handful and result.habits.angles == chosen.angles
  claim result.chart == plan.chart

  // Each grain in the case or the heap is there once, is convex, and has a size and a mineral of
  // its own mix.
  claim every one: Grain {
    if result.copies_of(one) > 0 {
      result.copies_of(one) == 1 and any mix in plan.mixes { mix.allows(one) }
    }
  }

  // Unless the user counts out the grains, none of several mixes runs out.
  claim if chosen.grains is none and plan.mixes.size > 1 {
    every mix in plan.mixes { result.ran_out_of != mix.symbol }
  }

  on = chosen.to_tube()
  source = quarry_for(chosen, plan)
  stock = source.stock(chosen.grains, on.area(), chosen.handful)

  // The prover doesn't reliably find this count by itself.
  prove every one: Grain { stock.heap.count(loose => loose == one) <= 1 } by {
    grain.numbered_grains_differ(stock.heap, one)
  }

  larva.build(on, stock.heap, chosen.to_habits(), source.smallest(), plan.chart, stock.source)
}

fn finish(builder: Larva, chosen: Options) -> Cleared uses nothing {
  // The grains that are drawn are where the larva put them, outside the strip that was asked for.
  claim result.case.tube == builder.case.tube
  claim if chosen.handle == 0 { result.case == builder.case }
  claim every stone in result.case.stones {
    builder.case.stones.has(stone)
      and if chosen.handle > 0 {
        handle.is_outside_strip(result.case.tube, stone.place, 1000 * chosen.handle)
      }
  }

  // Each grain is still either in the case or among the rejects.
  claim every one: Grain {
    result.case.stones.count(stone => stone.grain == one)
        + (builder.heap + result.picked_off).count(loose => loose == one)
      == builder.copies_of(one)
  }

  handle.clear_strip(builder.case, chosen.handle * micrometers_per_mm)
}

fn draw(builder: Larva, cleared: Cleared, chosen: Options, plan: Design) -> Text uses nothing {
  if chosen.wrap { return sheet.mug_wrap(cleared.case) }
  source = quarry_for(chosen, plan)
  mound = pile.tip(builder.heap + cleared.picked_off, source.smallest(), source.largest())
  poster.draw(cleared.case, mound, chosen.seed)
}

// This is rounded down.
fn percent_covered(built: Case) -> Int {
  100 * built.stones.sum(stone => stone.place.here.area()) / built.tube.area()
}

fn warnings(builder: Larva, cleared: Cleared, chosen: Options, plan: Design) -> List<Text> {
  // Only a design gives its mixes names.
  has_design = chosen.design is not none
  if builder.ran_out_of is some(symbol) {
    return ["{if has_design { "mix {symbol}" } else { "the heap" }} ran out before the mouth"]
  }

  var found = List<Text>()
  for mix in plan.mixes {
    if has_design and not cleared.case.stones.any(stone => stone.grain.symbol == mix.symbol) {
      found.push("no grain of mix {mix.symbol} is in the case")
    }
  }

  // What's left bare for the handle doesn't count.
  if percent_covered(builder.case) < 50 {
    found.push("over half of the tube is bare, since the grains that were left did not fit")
  }

  found
}

fn summary(builder: Larva, cleared: Cleared, chosen: Options, plan: Design) -> Text {
  cemented = cleared.case.stones.size
  rejects = builder.heap.size + cleared.picked_off.size
  covered = percent_covered(cleared.case)
  ending = warnings(builder, cleared, chosen, plan).map(warning => " ({warning})").join("")
  "{cemented} cemented, {rejects} rejected, {covered}% of the tube covered{ending}"
}

fn main() -> u8 {
  // No file is touched until it's known that the picture won't go into the design.
  claim before io.save_or_print(_, _) { output.would_overwrite returned false }
  claim never uses files except [files.read, io.save_or_print]

  chosen = cli.read<Options>("caddis") catch e { return cli.report(e) }
  plan = read_design(chosen) catch e {
    return io.report(2, "caddis: --design: {system.unquoted_line("{e}")}")
  }

  out = chosen.out?.path()
  is_refused = output.would_overwrite(chosen.design?.path(), out) catch e {
    return io.report(1, "caddis: {e}")
  }

  if is_refused {
    return io.report(2, "caddis: the picture would overwrite the design, so choose another --out")
  }

  if out is some(file) {
    output.try_saving(file) catch e { return io.report(1, "caddis: {e}") }
  }

  builder = build(chosen, plan)
  cleared = finish(builder, chosen)
  picture = draw(builder, cleared, chosen, plan)
  io.save_or_print(out, add => add(picture)) catch e { return io.report(1, "caddis: {e}") }

  io.print_error("caddis: {summary(builder, cleared, chosen, plan)}")
  0
}
