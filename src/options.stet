// The command line, with the ranges of its options and the rules between them.
import cli
import ./grain { Mix }
import ./ingredients { Minerals, Sizes, usual_minerals, usual_sizes }
import ./larva { Habits }
import ./outline { micrometers_per_mm }
import ./tube { Tube }

type Count = Int where 1 <= it

// Up to ten meters, a float's error is far below the micrometer grid.
type Millimeters = Int where 1 <= it <= 10_000

// Fits grains around a widening tube as a caddisfly larva does, and draws the case as SVG.
pub data Options {
  out: cli.File?,  // save the picture here, and don't print it
  wrap: Bool,      // draw just the case, to go around a mug
  seed: Int = 1,   // which heap of grains to make
  sizes: Sizes?,   // millimeters across a grain (3,4,6,9,13 by default)
  // what the grains are made of (quartz,granite,sandstone,jasper,olivine,slate by default)
  minerals: Minerals?,
  design: cli.File?,          // lay several mixes by the chart in this file, in place of those two
  grains: Size?,              // grains of each mix, or else none runs out, though they may not fit
  tail: Millimeters = 160,    // millimeters around the narrow end
  mouth: Millimeters = 250,   // millimeters around the wide end
  length: Millimeters = 130,  // millimeters along the wall
  handful: Count = 8,         // grains to try in each notch
  angles: Count = 24,         // angles to try for each grain
  handle: Size = 0,           // millimeters to leave bare across the seam, for a mug's handle
}
  where handle <= tail / 2, "--handle can't be more than half of --tail",
    tail <= mouth, "--mouth can't be less than --tail",
    mouth - tail <= tube.widest_flare * length,
    "--mouth can't exceed --tail by more than twice --length",
    design is none or (sizes is none and minerals is none),
    "--design can't be used with --sizes or --minerals",
    design is not none or (sizes else usual_sizes).suit(tail),
    "--sizes can't be more than a quarter of --tail"

pub Options is cli.Cli {
  out as "-o --out FILE",
  sizes as "--sizes LIST",
  minerals as "--minerals LIST",
  design as "--design FILE"
}

pub fn Options.to_tube(self) -> Tube {
  Tube {
    tail: @tail * micrometers_per_mm,
    mouth: @mouth * micrometers_per_mm,
    length: @length * micrometers_per_mm,
  }
}

pub fn Options.to_mix(self) -> Mix {
  claim result.sizes == (@sizes else usual_sizes).micrometers
  claim result.minerals == (@minerals else usual_minerals).kinds

  Mix {
    sizes: (@sizes else usual_sizes).micrometers,
    minerals: (@minerals else usual_minerals).kinds,
  }
}

pub fn Options.to_habits(self) -> Habits { Habits { handful: @handful, angles: @angles } }
