// Reads a design file, which has mixes, a blank line and a chart.
import ./chart { Chart }
import ./grain { Mix }
import ./ingredients { Minerals, Sizes }

// This has just the mixes that the chart uses, in the file's order.
pub data Design { mixes: List<Mix>, chart: Chart } where mixes.size > 0

// Returns the design of a case that's all one mix.
pub fn Design.plain(mix: Mix) -> Design { Design { mixes: [mix], chart: Chart.filled(mix.symbol) } }

pub type Flaw = no_chart | bad_line(number: Int, problem: Text)

pub Flaw is Shown {
  fn text(self) -> Text {
    match self {
      :no_chart => "there's no chart, which goes after the mixes and a blank line"
      :bad_line(number, problem) => "line {number}: {problem}"
    }
  }
}

fn read_mix(line: Str, number: Int, tail_mm: Int) -> Mix {
  [symbol_word, size_list, mineral_list] = line.words().list() else fail Flaw.bad_line(
    number,
    "a mix must be a symbol, sizes and minerals, as in # 3,4 quartz",
  )

  [symbol] = symbol_word.char_list() else fail Flaw.bad_line(number, bad_symbol)
  if symbol is not '!'..='~' { fail Flaw.bad_line(number, bad_symbol) }

  sizes = Sizes.read(size_list) else fail Flaw.bad_line(number, "sizes {Sizes.misfit}")
  if not sizes.suit(tail_mm) {
    fail Flaw.bad_line(number, "sizes can't be more than a quarter of --tail")
  }

  minerals =
    Minerals.read(mineral_list) else fail Flaw.bad_line(number, "minerals {Minerals.misfit}")
  Mix { sizes: sizes.micrometers, minerals: minerals.kinds, symbol }
}

const bad_symbol = "a symbol must be one printable ASCII character"

fn defines(mixes: [Mix], symbol: Char) -> Bool { mixes.any(mix => mix.symbol == symbol) }

fn is_blank(line: Str) -> Bool { line.trim().is_empty() }

// Fails for the first line that's bad. `tail_mm` limits the sizes.
pub fn read(text: Str, tail_mm: Int) -> Design {
  lines = text.lines()
  gap = lines.find_where(line => is_blank(line)) else lines.size
  var mixes = List<Mix>()
  for at, line in lines[..gap] {
    mix = read_mix(line, at + 1, tail_mm)
    if defines(mixes, mix.symbol) {
      fail Flaw.bad_line(at + 1, "'{mix.symbol}' is defined twice")
    }

    mixes.push(mix)
  }

  first = gap + (lines[gap..].find_where(line => not is_blank(line)) else fail Flaw.no_chart)
  last = lines.find_last_where(line => not is_blank(line)) else panic("the chart has a row")
  rows = lines[first..=last].map(line => line.char_list())
  for at, row in rows {
    number = first + at + 1
    if row.first_where(symbol => not defines(mixes, symbol)) is some(symbol) {
      fail Flaw.bad_line(number, "'{symbol}' isn't the symbol of any mix")
    }

    if row.size != rows[0].size {
      fail Flaw.bad_line(
        number,
        "this row's length is {row.size}, but the first row's is {rows[0].size}",
      )
    }
  }

  chart = Chart.of_rows(rows)
  Design { mixes: mixes.filter(mix => chart.has(mix.symbol)), chart }
}
