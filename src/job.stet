// Takes the options and the design to a finished case and its picture. Nothing here can read a
// clock or draw on chance, so those two decide the picture.
import ./casing { Case }
import ./design { Design }
import ./grain { Grain, Mix }
import ./handle
import ./larva { Larva }
import ./options { Options }
import ./outline { micrometers_per_mm }
import ./pile
import ./poster
import ./quarry { Quarry }
import ./sheet

pub data Job { chosen: Options, plan: Design }

// What a job made, once any strip has been cleared for the handle.
pub data Outcome {
  case: Case,
  // What was left in the heap, and then what was picked off for the handle.
  rejects: List<Grain>,
  // The symbol of the mix that ran out, if that's why the larva stopped.
  ran_out_of: Char?,
  // How much of the tube the larva covered, before the strip was cleared.
  percent_built: Int,
}

fn Job.quarry(self) -> Quarry { Quarry { mixes: @plan.mixes, seed: @chosen.seed } }

fn Job.build(self) -> Larva uses nothing {
  // The larva has the tube, the habits and the chart that were asked for.
  claim result.case.tube.tail == 1000 * @chosen.tail
    and result.case.tube.mouth == 1000 * @chosen.mouth
    and result.case.tube.length == 1000 * @chosen.length
  claim result.habits.handful == @chosen.handful and result.habits.angles == @chosen.angles
  claim result.chart == @plan.chart

  // Each grain in the case or the heap is there once, is convex, and has a size and a mineral of
  // its own mix.
  claim every one: Grain {
    if result.copies_of(one) > 0 {
      result.copies_of(one) == 1 and any mix in @plan.mixes { mix.allows(one) }
    }
  }

  // Unless the user counts out the grains, none of several mixes runs out.
  claim if @chosen.grains is none and @plan.mixes.size > 1 {
    every mix in @plan.mixes { result.ran_out_of != mix.symbol }
  }

  on = @chosen.to_tube()
  source = @quarry()
  stock = source.stock(@chosen.grains, on.area(), @chosen.handful)

  // The prover doesn't reliably find this count by itself.
  prove every one: Grain { stock.heap.count(loose => loose == one) <= 1 } by {
    grain.numbered_grains_differ(stock.heap, one)
  }

  larva.build(on, stock.heap, @chosen.to_habits(), source.smallest(), @plan.chart, stock.source)
}

fn Job.finish(self, take builder: Larva) -> Outcome uses nothing {
  spec built = (old builder).case

  // The grains that are drawn are where the larva put them, outside the strip that was asked for.
  claim result.case.tube == built.tube
  claim if @chosen.handle == 0 { result.case == built }
  claim every stone in result.case.stones {
    built.stones.has(stone)
      and if @chosen.handle > 0 {
        handle.is_outside_strip(result.case.tube, stone.place, 1000 * @chosen.handle)
      }
  }

  // Each grain is still either in the case or among the rejects.
  claim every one: Grain {
    result.case.stones.count(stone => stone.grain == one)
        + result.rejects.count(loose => loose == one)
      == (old builder).copies_of(one)
  }

  cleared = handle.clear_strip(builder.case, @chosen.handle * micrometers_per_mm)
  Outcome {
    case: cleared.case,
    ran_out_of: builder.ran_out_of,
    percent_built: builder.case.percent_covered(),
    rejects: builder.heap + cleared.picked_off,
  }
}

pub fn Job.run(self) -> Outcome uses nothing { @finish(@build()) }

// Returns the wrap or the poster, as SVG.
pub fn Job.draw(self, made: Outcome) -> Text uses nothing {
  if @chosen.wrap { return sheet.mug_wrap(made.case) }
  source = @quarry()
  poster.draw(made.case, pile.tip(made.rejects, source.smallest(), source.largest()), @chosen.seed)
}

// Returns the mixes that the user knows by their symbols. Only a design file gives them those.
pub fn Job.named_mixes(self) -> List<Mix> {
  if @chosen.design is none { [] } else { @plan.mixes }
}
