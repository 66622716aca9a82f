import ./fixtures { block_around, slate }
import ./grain { Mix, Mineral }

test "the rejects make a mound that's wider than it's tall, and clear of the ground's ends" {
  mix = Mix { sizes: [2000, 5000, 9000], minerals: Mineral.all }
  mound = tip(mix.heap_of(each(60, 400), 1), 2000, 9000)
  boxes = mound.stones.map(stone => stone.place.here.bounds)
  some(left) = boxes.map(box => box.left).min() else panic("the mound has grains")
  some(right) = boxes.map(box => box.right).max() else panic("the mound has grains")
  some(peak) = boxes.max_by(box => box.top) else panic("the mound has grains")
  expect 2 * peak.top < right - left < 4 * peak.top
  expect peak.left.abs() < 15_000
  expect -mound.tube.tail / 2 < left and right < mound.tube.tail / 2
}

test "any number of rejects can be tipped out" (seed: Int, count: u8) {
  mix = Mix { sizes: [1000, 30_000], minerals: Mineral.all }
  expect tip(mix.heap_of(count % 20, seed), 1000, 30_000).stones.size == count % 20
}

test "a reject settles on its side" {
  tilted = Shape.of(block_around(0, 0, 500, 3000))
    .mapped(corner => corner.turned(shape.Vector.toward(30.0.to_radians())))
  mound = tip([slate(tilted.rounded())], 6000, 6000)
  expect mound.stones[0].place.here.bounds.top < 1010
}
