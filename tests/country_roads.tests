// A country road that can't get to its village has to give up.

import random
import streets { Cell, Ground, Land, Limits, Options, Point, Town }
import ./model { at }

const hillside: Ground = :tilt(0, 40)
const village: Point = at(1010, 1810)

// The map is 40,000 units long. The town is at one end, and the village is 800 beyond the edge of
// its plain.
fn long_valley(ground: Ground, is_level: fn(Int, Int) -> Bool) -> Land {
  Land.new(2000, 100, 20, (column, row) => {
    if (column, row) == (50, 90) { return Cell { density: 50 } }
    if row >= 50 and not is_level(column, row) { return Cell { ground } }
    Cell { density: if column < 20 and 20 <= row < 50 { 60 } else { 0 } }
  })
}

fn town_in(valley: Land, seed: Int) -> Town {
  var rng = random.new(seed)
  streets.grow(valley, at(200, 700), edit rng)
}

test "a country road doesn't run on past its village, along a hillside, a shore or a cliff" {
  valley = long_valley(each(hillside, :water, :slope(30)), (_, _) => false)
  for seed in 1..=100 {
    expect town_in(valley, seed).junctions.all(point => point.x <= 2000)
  }
}

test "a village gets its detour, once the road along the hillside has given up" {
  valley = long_valley(hillside, (column, row) => column < 10 or row >= 85)
  for seed in 1..=100 {
    town = town_in(valley, seed)
    expect town.junctions.any(point => point.distance_squared(village) < 240 * 240)
    expect town.junctions.all(point => point.x <= 2000)
  }
}

test "the town of README.md's example has the roads and blocks that it always had" {
  land = Land.new(100, 100, 20, (column, row) => {
    if 60 <= column < 66 { return Cell { ground: :water } }
    Cell { density: 60, ground: :slope(if row < 10 { 30 } else { 2 }) }
  })

  var rng = random.new(7)
  options = Options { style: :grid(15.0), limits: Limits { max_grade: 10, longest_bridge: 150 } }
  town = streets.grow(land, at(800, 1000), edit rng, options)
  expect town.roads.size == 1478
  expect streets.lay_out(land, town).lot_at(0, 12)?.door == at(137, 819)
}

// Each map is 10 blocks wide, and has up to a few hundred villages in a block. Most are on or
// beyond a band of bad ground.
test "a map has only a few proposals for each block, however finely it's drawn" (seed: Int) {
  var rng = random.new(seed)
  (block_cells, cell_size) = (rng.between(4, 30), rng.between(1, 1000))
  (slant, share) = (rng.between(-10, 10), 0.02 + 0.4 * rng.float())
  obstacle = each(Ground.water, :slope(30), :tilt(40, 0))
  land = Land.new(10 * block_cells, 10 * block_cells, cell_size, (column, row) => {
    is_bad = 2 * block_cells <= column + row * slant / 20 < 4 * block_cells
    Cell {
      density: if rng.chance(share) { rng.between(1, 100) } else { 0 },
      ground: if is_bad { obstacle } else { :slope(0) },
    }
  })

  block_size = block_cells * cell_size
  options = Options { block_size, limits: Limits { longest_bridge: rng.below(2 * block_size) } }
  town = streets.grow(land, at(0, 0), edit rng, options)
  expect town.accepted.size + town.rejected.size < 10 * 100
}
