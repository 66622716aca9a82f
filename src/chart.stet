// Says which mix of grains belongs where on the tube. A mix is named by its symbol.

// An exact fraction of the way around the tube from the picture's left side, or along it from the
// tail.
pub data Share { part: Int, whole: Int } where 0 <= part < whole

// Returns which of `count` equal cells this is in. A boundary belongs to the later cell.
pub fn Share.cell_among(self, count: Int) -> Int {
  require count > 0
  claim 0 <= result < count
  claim result * @whole <= @part * count < (result + 1) * @whole

  @part * count / @whole
}

// An unbroken run of one mix up a column. It has the rows `from..to`, counted from the tail.
pub data Stretch { symbol: Char, from: Int, to: Int }

// The columns go from left to right, and each goes from the tail to the mouth.
pub data Chart { columns: List<List<Char>> }
  where columns.size > 0, columns.all(cells => cells.size > 0 and cells.size == columns[0].size)

// The rows are as they're written, with the first at the mouth.
pub fn Chart.of_rows(rows: [List<Char>]) -> Chart {
  require rows.size > 0, rows.all(row => row.size > 0 and row.size == rows[0].size)

  last = rows.size - 1
  Chart {
    columns: List.filled_by(rows[0].size, across => {
      List.filled_by(rows.size, up => rows[last - up][across])
    }),
  }
}

// Returns the chart of a case that's all one mix.
pub fn Chart.filled(symbol: Char) -> Chart { Chart { columns: [[symbol]] } }

pub fn Chart.row_count(self) -> Int { @columns[0].size }

pub fn Chart.has(self, symbol: Char) -> Bool { @columns.any(cells => cells.has(symbol)) }

// Returns the stretches from a point straight to the mouth.
pub fn Chart.stretches(self, around: Share, along: Share) -> List<Stretch> {
  spec cells = @columns[around.cell_among(@columns.size)]

  // They go from the point's own cell to the mouth, with no gap, and each is as long as it can be.
  claim result.size > 0
    and result[0].from == along.cell_among(cells.size)
    and result[result.size - 1].to == cells.size
  claim every at in 1..result.size {
    result[at].from == result[at - 1].to and result[at].symbol != result[at - 1].symbol
  }

  claim every stretch in result {
    0 <= stretch.from < stretch.to <= cells.size
      and every row in stretch.from..stretch.to { cells[row] == stretch.symbol }
  }

  column = @columns[around.cell_among(@columns.size)]
  var found = List<Stretch>(), from = along.cell_among(column.size)
  while from < column.size {
    var to = from + 1
    while to < column.size and column[to] == column[from] { to += 1 }
    found.push(Stretch { symbol: column[from], from, to })
    from = to
  }

  found
}
