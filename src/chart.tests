pub fn chart_of(rows: Str) -> Chart { Chart.of_rows(rows.words().map(row => row.char_list())) }

// Returns the stretches above a point as in "a0-2 b2-3". The point is given in twelfths.
fn above(rows: Str, around: Int, along: Int) -> Text {
  found =
    chart_of(rows).stretches(Share { part: around, whole: 12 }, Share { part: along, whole: 12 })
  found.map(stretch => "{stretch.symbol}{stretch.from}-{stretch.to}").join(" ")
}

test "the top row is at the mouth, and the first column is at the left" {
  expect above("ab cd", 0, 0) == "c0-1 a1-2"
  expect above("ab cd", 11, 0) == "d0-1 b1-2"
  expect above("ab cd", 11, 11) == "b1-2"
}

test "a point on a boundary belongs to the cell above or to the right" {
  expect above("abc def ghi", 3, 3) == "g0-1 d1-2 a2-3"
  expect above("abc def ghi", 4, 3) == "h0-1 e1-2 b2-3"
  expect above("abc def ghi", 3, 4) == "d1-2 a2-3"
}

test "a stretch is an unbroken run of one symbol, and a symbol may come again" {
  expect above("a a b a a a", 5, 2) == "a1-3 b3-4 a4-6"
  expect above("aa aa", 5, 0) == "a0-2"
}

test "a chart has just the symbols in its cells" {
  expect chart_of("ab cd").has('d') and not chart_of("ab cd").has('e')
}
