import random
import /tests/maps { drawn, land_of, random_terrain }
import /tests/model { at }

test "lines are half a block apart, or just inside the edges of larger cells" {
  land = drawn(["...", "..."])
  expect Lattice.new(land, 12).lines_near(15, 100, land.width) == [3, 9, 15, 21, 27]
  expect Lattice.new(land, 4).lines_near(15, 100, land.width) == [1, 9, 11, 19, 21, 29]
  expect Lattice.new(land, 4).lines_near(15, 6, land.width) == [9, 11, 19, 21]
}

test "a point's neighbors are on the lattice and the map, and at least half a block away" {
  land = drawn(["...", "..."])
  lattice = Lattice.new(land, 4)
  expect lattice.has(at(9, 11)) and not lattice.has(each(at(10, 11), at(9, 12)))
  expect lattice.neighbors(land, at(1, 1)) == [at(9, 1), at(1, 9), at(9, 9)]
  expect lattice.neighbors(land, at(2, 2)) == [at(9, 1), at(1, 9), at(9, 9)]
  expect lattice.neighbors(land, at(9, 11)).size == 8
}

test "a line is only open if it keeps a quarter of a block from bad ground and the map's edge" {
  land = drawn(["...", each(".~.", ".^.", "./.")])
  lattice = Lattice.new(land, 10)
  expect lattice.is_open(land, Segment { a: at(2, 2), b: at(27, 7) }, 49)
  expect not lattice.is_open(land, Segment { a: at(2, 2), b: each(at(27, 8), at(28, 7)) }, 49)
}

test "the model allows any road along an open line" (seed: Int) {
  var rng = random.new(seed)
  terrain = random_terrain(edit rng, 5, rng.between(1, 9), 0.3)
  land = land_of(terrain, _ => 100)
  lattice = Lattice.new(land, rng.between(1, 9))
  for _ in 0..30 {
    a = at(rng.below(land.width), rng.below(land.height))
    b = at(rng.below(land.width), rng.below(land.height))
    if a != b and lattice.is_open(land, Segment { a, b }, 25) {
      expect not terrain.is_steeper(a, b, 25) and not terrain.is_wetter(a, b, 0)
      expect not terrain.slips_through_water(a, b)
    }
  }
}
