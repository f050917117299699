// A country road that can't get to its village has to give up.

import random
import streets { Cell, Ground, Land, Limits, Options, Point, Town }
import ./maps { map_of }
import ./model { at }
import ./towns { has_road_near, town_on }

const hillside: Ground = :tilt(0, 40)
const village: Point = at(1010, 1810)

// The map is 40,000 units long. The town is at one end, and the village is 800 beyond the edge of
// its plain.
fn long_valley(ground: Ground, is_level: fn(Int, Int) -> Bool) -> Land {
  Land.new(2000, 100, 20, (column, row) => {
    if (column, row) == (50, 90) { return Cell { density: 50 } }
    if row >= 50 and not is_level(column, row) { return Cell { ground } }
    Cell { density: if column < 20 and 20 <= row < 50 { 60 } else { 0 } }
  })
}

fn town_in(valley: Land, seed: Int) -> Town { town_on(valley, at(200, 700), seed: seed) }

test "a country road doesn't run on past its village, along a hillside, a shore or a cliff" {
  valley = long_valley(each(hillside, :water, :slope(30)), (_, _) => false)
  for seed in 1..=100 {
    expect town_in(valley, seed).junctions.all(point => point.x <= 2000)
  }
}

test "a village gets its detour, once the road along the hillside has given up" {
  valley = long_valley(hillside, (column, row) => column < 10 or row >= 85)
  for seed in 1..=100 {
    town = town_in(valley, seed)
    expect has_road_near(town, village)
    expect town.junctions.all(point => point.x <= 2000)
  }
}

test "the road to an island that's too far out ends at the shore" (seed: Int) {
  land = map_of((x, _) => {
    if x < 1000 {
      Cell {}
    } else if x < 1800 {
      Cell { ground: :water }
    } else {
      Cell { density: 100 }
    }
  })

  town = town_on(land, at(100, 1000), seed: seed)
  expect town.junctions.any(point => point.x > 900) and town.junctions.all(point => point.x < 1000)
  expect town.rejected.any(each => each.reason == :too_much_water)
}

// A block of 1 is too short for a gentle turn, so a road can miss its village even on a plain.
test "a country road that misses its village ends eight stretches on, and another gets there" {
  land = Land.new(60, 60, 1, (column, row) => {
    Cell { density: if (column, row) == (15, 19) { 50 } else { 0 } }
  })

  town = town_on(land, at(5, 5), Options { block_size: 1 }, seed: 4)
  expect town.junctions[..23].find_min_by(point => point.distance_squared(at(15, 19))) == 14
  expect town.junctions[14] == at(11, 19) and town.junctions[22] == at(11, 27)
  expect not town.roads.any(road => road.from == 22)
  expect town.roads[22].from == 14 and town.junctions.has(at(15, 19))
  expect town.roads.size == 29
}

// The lake is too wide to bridge. Beyond it are a village, and a smaller one if a cell is given.
fn town_across_lake(smaller: (Int, Int)?) -> Town {
  land = Land.new(100, 20, 20, (column, row) => {
    if 20 <= column <= 59 { return Cell { ground: :water } }
    Cell {
      density: if (column, row) == (80, 8) {
        50
      } else if smaller == (column, row) {
        40
      } else {
        0
      },
    }
  })

  town_on(land, at(100, 200))
}

fn count_too_wet(town: Town) -> Int { town.rejected.count(each => each.reason == :too_much_water) }

test "a village gets no tries if the ground has stopped those of another in its plot" {
  alone = town_across_lake(none)
  expect (alone.roads.size, alone.rejected.size, count_too_wet(alone)) == (4, 6, 2)
  expect town_across_lake((82, 10)) == alone

  in_next_plot = town_across_lake((84, 10))
  expect in_next_plot.roads == alone.roads
  expect (in_next_plot.rejected.size, count_too_wet(in_next_plot)) == (8, 4)
}

// Each map is 10 blocks wide, and has up to a few hundred villages in a block. Most are on or
// beyond a band of bad ground.
test "a map has only a few proposals for each block, however finely it's drawn" (seed: Int) {
  var rng = random.new(seed)
  (block_cells, cell_size) = (rng.between(4, 30), rng.between(1, 1000))
  (slant, share) = (rng.between(-10, 10), 0.02 + 0.4 * rng.float())
  obstacle = each(Ground.water, :slope(30), :tilt(40, 0))
  land = Land.new(10 * block_cells, 10 * block_cells, cell_size, (column, row) => {
    is_bad = 2 * block_cells <= column + row * slant / 20 < 4 * block_cells
    Cell {
      density: if rng.chance(share) { rng.between(1, 100) } else { 0 },
      ground: if is_bad { obstacle } else { :slope(0) },
    }
  })

  block_size = block_cells * cell_size
  options = Options { block_size, limits: Limits { longest_bridge: rng.below(2 * block_size) } }
  town = streets.grow(land, at(0, 0), edit rng, options)
  expect town.accepted.size + town.rejected.size < 10 * 100
}
