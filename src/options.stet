// The command line. Every range is checked here.
import cli
import ./grain { Mix, Mineral }
import ./larva { Habits }
import ./outline { micrometers_per_mm }
import ./shape { whole }
import ./sheet
import ./tube { Tube }

type Count = Int where 1 <= it

// Up to ten meters, a float's error is far below the micrometer grid.
type Millimeters = Int where 1 <= it <= 10_000

pub type Sizes { pub readonly micrometers: List<Int> } where micrometers.size > 0

// A grain then can't meet anything that's more than one lap away.
pub fn Sizes.suit(self, tail_mm: Int) -> Bool {
  @micrometers.all(size => size <= tail_mm * micrometers_per_mm / 4)
}

pub Sizes is Shown {
  fn text(self) -> Text { @micrometers.map(size => sheet.millimeters(size)).join(",") }
}

pub Sizes is FromText {
  misfit = "must be millimeters from 1 to 2500, with commas between, as in 2.5,4,9"

  fn read(text: Str) -> Sizes? {
    var micrometers = List<Int>()
    for word in text.split(',') {
      size = try word.to_float()
      if not (1.0 <= size <= 2500.0) { return none }
      micrometers.push(whole(size * F64(micrometers_per_mm)))
    }

    Sizes { micrometers }
  }
}

pub type Minerals { pub readonly kinds: List<Mineral> } where kinds.size > 0

pub Minerals is Shown {
  fn text(self) -> Text { @kinds.map(kind => "{kind.name}").join(",") }
}

const unknown_mineral: Text = "must be among {Mineral.all.map(kind => kind.name).join(",")}"

pub Minerals is FromText {
  misfit = unknown_mineral

  fn read(text: Str) -> Minerals? {
    var kinds = List<Mineral>()
    for word in text.split(',') { kinds.push(try Mineral.from_name(word)) }
    Minerals { kinds }
  }
}

const usual_sizes = Sizes { micrometers: [3000, 4000, 6000, 9000, 13_000] }

const usual_minerals = Minerals {
  kinds: [:quartz, :granite, :sandstone, :jasper, :olivine, :slate],
}

// Fits grains around a widening tube as a caddisfly larva does, and draws the case as SVG.
pub data Options {
  out: cli.File?,  // save the picture here, and don't print it
  wrap: Bool,      // draw just the case, to go around a mug
  seed: Int = 1,   // which heap of grains to make
  sizes: Sizes?,   // millimeters across a grain (3,4,6,9,13 by default)
  // what the grains are made of (quartz,granite,sandstone,jasper,olivine,slate by default)
  minerals: Minerals?,
  design: cli.File?,          // lay several mixes by the chart in this file, in place of those two
  grains: Size?,              // grains of each mix, or else none runs out, though they may not fit
  tail: Millimeters = 160,    // millimeters around the narrow end
  mouth: Millimeters = 250,   // millimeters around the wide end
  length: Millimeters = 130,  // millimeters along the wall
  handful: Count = 8,         // grains to try in each notch
  angles: Count = 24,         // angles to try for each grain
  handle: Size = 0,           // millimeters to leave bare across the seam, for a mug's handle
}
  where handle <= tail / 2, "--handle can't be more than half of --tail",
    tail <= mouth, "--mouth can't be less than --tail",
    mouth - tail <= tube.widest_flare * length,
    "--mouth can't exceed --tail by more than twice --length",
    design is none or (sizes is none and minerals is none),
    "--design can't be used with --sizes or --minerals",
    design is not none or (sizes else usual_sizes).suit(tail),
    "--sizes can't be more than a quarter of --tail"

pub Options is cli.Cli {
  out as "-o --out FILE",
  sizes as "--sizes LIST",
  minerals as "--minerals LIST",
  design as "--design FILE"
}

pub fn Options.to_tube(self) -> Tube {
  Tube {
    tail: @tail * micrometers_per_mm,
    mouth: @mouth * micrometers_per_mm,
    length: @length * micrometers_per_mm,
  }
}

pub fn Options.to_mix(self) -> Mix {
  claim result.sizes == (@sizes else usual_sizes).micrometers
  claim result.minerals == (@minerals else usual_minerals).kinds

  Mix {
    sizes: (@sizes else usual_sizes).micrometers,
    minerals: (@minerals else usual_minerals).kinds,
  }
}

pub fn Options.to_habits(self) -> Habits { Habits { handful: @handful, angles: @angles } }
