// The lists of sizes and minerals that make a mix, as they're written in an option or a design.
import ./grain { Mineral }
import ./outline { micrometers_per_mm, millimeters }
import ./shape { whole }

pub type Sizes { pub readonly micrometers: List<Int> } where micrometers.size > 0

// A grain then can't meet anything that's more than one lap away.
pub fn Sizes.suit(self, tail_mm: Int) -> Bool {
  @micrometers.all(size => size <= tail_mm * micrometers_per_mm / 4)
}

pub Sizes is Shown {
  fn text(self) -> Text { @micrometers.map(size => millimeters(size)).join(",") }
}

pub Sizes is FromText {
  misfit = "must be millimeters from 1 to 2500, with commas between, as in 2.5,4,9"

  fn read(text: Str) -> Sizes? {
    var micrometers = List<Int>()
    for word in text.split(',') {
      size = try word.to_float()
      if not (1.0 <= size <= 2500.0) { return none }
      micrometers.push(whole(size * F64(micrometers_per_mm)))
    }

    Sizes { micrometers }
  }
}

pub type Minerals { pub readonly kinds: List<Mineral> } where kinds.size > 0

pub Minerals is Shown {
  fn text(self) -> Text { @kinds.map(kind => "{kind.name}").join(",") }
}

const unknown_mineral: Text = "must be among {Mineral.all.map(kind => kind.name).join(",")}"

pub Minerals is FromText {
  misfit = unknown_mineral

  fn read(text: Str) -> Minerals? {
    var kinds = List<Mineral>()
    for word in text.split(',') { kinds.push(try Mineral.from_name(word)) }
    Minerals { kinds }
  }
}

pub const usual_sizes = Sizes { micrometers: [3000, 4000, 6000, 9000, 13_000] }

pub const usual_minerals = Minerals {
  kinds: [:quartz, :granite, :sandstone, :jasper, :olivine, :slate],
}
