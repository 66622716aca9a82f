import ./fixtures { block }
import ./grain { Grain }

// Returns the picture of one block, 4 mm wide, on a tube whose seam is at x = 20,000.
fn picture_of_block(left: Int) -> Text {
  spot = block(left, 10, 4000, 4000)
  var built = Case(Tube { tail: 40_000, mouth: 40_000, length: 9000 })
  built.cement(Grain { number: 7, mineral: :granite, outline: spot }, spot)
  draw(built).xml()
}

test "a grain is drawn where it's cemented, with a bed, a thread and a seam of silk" {
  picture = picture_of_block(0)
  expect picture.count("<polygon") == 1
  expect picture.contains("points='0,10 4000,10 4000,4010 0,4010'")
  expect picture.count("<path d='M0,10 4000,10 4000,4010 0,4010z' stroke-width") == 2
  expect picture.count("z' stroke-width") == 3
}

test "a grain that the seam cuts is drawn at both sides, in the same colors" {
  picture = picture_of_block(18_000)
  expect picture.contains("points='18000,10 ") and picture.contains("points='-22000,10 ")
  fills = picture.lines()
    .filter(line => line.contains("<polygon"))
    .map(line => line.split_text("fill='").list()[1..].map(rest => "{rest.cut('\'').0}"))
  expect fills.size == 2 and fills[0] == fills[1]
}

test "silk that reaches across the seam is drawn there too" {
  expect picture_of_block(15_900).count("<polygon") == 2
}
