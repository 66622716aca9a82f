type Micrometers = Int where 1000 <= it <= 2_500_000

test "a size is read to the micrometer" (first: Micrometers, second: Micrometers) {
  words = [first, second, first].map(size => "{size / 1000}.{(size % 1000).zero_pad(3)}")
  expect Sizes.read(words.join(","))?.micrometers == [first, second, first]
}

test "sizes may be from 1 to 2500, and no further" {
  expect Sizes.read("1,2500")?.micrometers == [1000, 2_500_000]
  expect Sizes.read("0.999") is none and Sizes.read("2500.001") is none
}

test "minerals are read in order, with their repeats" {
  expect Minerals.read("slate,garnet,slate")?.kinds == [:slate, :garnet, :slate]
}
