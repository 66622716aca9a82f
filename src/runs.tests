// Helpers for the tests that run the whole command: what goes into a run, and its summary.
import server/scenarios { CommandResult, run_command, write_file }
import ./audit { Cone }

// This builds quickly.
pub const small = "--tail 30 --mouth 40 --length 12 --sizes 2.5,6 --angles 4"

// A tube's measures, in millimeters.
pub data Measures { tail: Int, mouth: Int, length: Int }

pub fn Measures.arguments(self) -> Text { "--tail {@tail} --mouth {@mouth} --length {@length}" }

pub fn Measures.cone(self) -> Cone {
  Cone { tail: F64(@tail * 1000), mouth: F64(@mouth * 1000), length: F64(@length * 1000) }
}

// The sizes are in micrometers.
pub fn sizes_argument(sizes: [Int]) -> Text {
  "--sizes {sizes.map(size => "{F64(size) / 1000.0}").join(",")}"
}

pub fn grains_argument(count: Int?) -> Text {
  if count is some(each_mix) { "--grains {each_mix}" } else { "" }
}

pub fn run_design(file: Str, arguments: Str) -> CommandResult {
  write_file("design.txt", file)
  run_command("--design design.txt {arguments}")
}

// The designs of these tests have four mixes, whose symbols are the digits from 0 to 3. Each has
// one of these sizes, so a grain's size tells which it's from.
pub const mix_sizes: List<Int> = [2000, 3000, 4000, 7000]

// Returns a design with a digit for each cell, and its mixes in this order.
pub fn design_file(rows: [Text], order: [Int] = [0, 1, 2, 3]) -> Text {
  mixes = order.map(digit => "{digit} {mix_sizes[digit] / 1000} slate,garnet\n").join("")
  "{mixes}\n{rows.join("\n")}"
}

pub type Percent = Int where 0 <= it <= 100
pub type Few = Int where 1 <= it <= 3
pub type ShortLength = Int where 1 <= it <= 20
type Span = Int where 4 <= it <= 10_000
type Side = Int where 1 <= it <= 6

// Any tube that's allowed, with two sizes of grain. The widening and each size are a share of the
// range that's allowed for them.
pub type AnyTube { tail: Span, length: Span, widening: Percent, shares: [Percent; 2] }

pub fn AnyTube.measures(self) -> Measures {
  mouth = @tail + min(2 * @length, 10_000 - @tail) * @widening / 100
  Measures { tail: @tail, mouth, length: @length }
}

pub fn AnyTube.sizes(self) -> List<Int> {
  @shares.map(share => 1000 + (@tail * 250 - 1000) * share / 100)
}

// Any chart of up to six cells each way, on a small tube.
pub type AnyChart {
  cells: [u8; 36],
  width: Side,
  height: Side,
  length: ShortLength,
  widening: Percent,
}

pub fn AnyChart.measures(self) -> Measures {
  Measures { tail: 28, mouth: 28 + 2 * @length * @widening / 100, length: @length }
}

pub fn AnyChart.rows(self) -> List<Text> {
  @cells[..@width * @height].chunks(@width).map(row => row.map(cell => "{cell % 4}").join(""))
}

// The warnings are without their parentheses.
pub data Summary { cemented: Int, rejected: Int, percent: Int, warnings: List<Text> }

// Reads a run's summary, and expects it to be all that's on standard error, to the letter.
pub fn summary_of(made: CommandResult) -> Summary {
  (figures, some(ending)) =
    made.stderr.cut_text("% of the tube covered") else panic("there's no summary")
  [cemented, rejected, percent] = figures.words().filter_map(word => word.to_int())
    else panic("the summary doesn't have three figures")
  warnings = ending.split_text(" (").list()[1..].map(rest => "{rest.cut_last(')').0}")

  expect figures == "caddis: {cemented} cemented, {rejected} rejected, {percent}"
  expect ending == warnings.map(warning => " ({warning})").join("") + "\n"
  Summary { cemented, rejected, percent, warnings }
}

pub fn Summary.has_run_out(self) -> Bool { @warnings.any(warning => warning.contains("ran out")) }
