// On level, dry ground nothing stands in a road's way, so no village may be left without one.

import random { Rng }
import streets { Cell, Land, Limits, Options, Style }
import ./maps { land_of, level_terrain, map_of, middle }
import ./model { at }
import ./towns { any_options, has_road_near, town_on }

// The default bridge limit lets main roads see people from far away, when the cells are small.
fn options_for_cells(edit rng: Rng, cell_size: Int) -> Options {
  block_size = rng.between(cell_size / 2 + 1, 5 * cell_size)
  options = any_options(edit rng, block_size, 100 * cell_size, widest_spacing: 12)
  Options { ..options, limits: Limits {} }
}

test "a lone village gets a road, wherever it is on a map of any shape" (seed: Int) {
  var rng = random.new(seed)
  cell_size = each(1, 20, 5000)
  (long, short) = (rng.between(50, 150), each(1, 3, 10, 100))
  (columns, rows) = if rng.chance(0.5) { (long, short) } else { (short, long) }
  (terrain, village) = (level_terrain(columns, rows, cell_size), rng.below(columns * rows))
  land = land_of(terrain, i => if i == village { 30 } else { 0 })
  options = options_for_cells(edit rng, cell_size)
  town = streets.grow(land, at(rng.below(land.width), rng.below(land.height)), edit rng, options)
  expect has_road_near(town, terrain.middle_of(village), options.block_size)
}

test "every village gets a road, however near it is to the others or to the town" (seed: Int) {
  var rng = random.new(seed), villages = Map<(Int, Int), Int>()
  cell_size = each(1, 20, 5000)

  // The town is in a corner. The villages are in even rows and columns, so that none touch.
  town_side = rng.below(15)
  for _ in 0..each(3, 30, 300) {
    (column, row) = (2 * rng.below(30), 2 * rng.below(30))
    if max(column, row) > town_side { villages[(column, row)] = rng.between(1, 60) }
  }

  terrain = level_terrain(60, 60, cell_size)
  land = land_of(terrain, i => {
    (column, row) = (i % 60, i / 60)
    if max(column, row) < town_side { 100 } else { villages.get((column, row)) else 0 }
  })

  options = options_for_cells(edit rng, cell_size)
  town = streets.grow(land, at(0, 0), edit rng, options)
  for (column, row), _ in villages {
    expect has_road_near(town, terrain.middle_of(row * 60 + column), options.block_size)
  }
}

test "a main road crosses empty country to reach a village, and none heads away" (seed: Int) {
  (x, y) = each((1800, 1300), (300, 200), (900, 1700), (1750, 250))
  land = map_of((cx, cy) => Cell {
    density: if (cx - x).abs() < 100 and (cy - y).abs() < 100 { 30 } else { 0 },
  })

  town = town_on(land, middle, Options { style: each(Style.grid(0.0), :radial(middle)) }, seed)
  expect town.junctions.any(point => land.cell_at(point)?.density == 30)
  expect town.junctions.all(
    point => point.distance_squared(at(x, y)) <= middle.distance_squared(at(x, y))
  )
}

test "hamlets of one cell all get a road, whichever side of the town they're on" (seed: Int) {
  hamlets = [at(40, 60), at(1900, 700), at(700, 1940), at(1960, 1960)]
  land = map_of((x, y) => {
    is_town = (x - 1000).abs() < 200 and (y - 1000).abs() < 200
    Cell { density: if is_town { 100 } else if hamlets.has(at(x, y)) { 1 } else { 0 } }
  })

  options = Options { block_size: 40, limits: Limits { longest_bridge: 0 } }
  town = town_on(land, middle, options, seed)
  for hamlet in hamlets {
    expect town.junctions.any(point => point.distance_squared(hamlet) < 60 * 60)
  }
}

test "a country road that stops half a block short of its village goes on" {
  land = map_of((x, y) => Cell { density: if 1650 < x < 1850 and 150 < y < 350 { 30 } else { 0 } })
  town = town_on(land, middle, seed: 3385047030830)
  expect town.junctions.any(point => land.cell_at(point)?.density == 30)
}

test "a village off to one side of the start gets one road, which goes into it" (seed: Int) {
  offset = each(140, 400)
  land = map_of((x, y) => {
    is_village = 0 <= x - 1000 - offset < 100 and 0 <= y - 1000 - offset < 100
    Cell { density: if is_village { 30 } else { 0 } }
  })

  town = town_on(land, middle, seed: seed)
  expect town.roads.count(road => road.from == 0) == 1
  expect town.junctions.any(point => land.cell_at(point)?.density == 30)
}

test "a country road along the map's edge reaches its village" {
  village = at(3910, 10)
  land = Land.new(200, 20, 20, (column, row) => {
    Cell { density: if (column, row) == (195, 0) { 30 } else { 0 } }
  })

  expect town_on(land, at(110, 10), seed: each(0..5)).junctions.has(village)
}

test "a hamlet gets a road even if a larger one is a few blocks away" {
  (larger, smaller) = (at(20, 600), at(600, 20))
  land = map_of((x, y) => {
    Cell { density: if at(x, y) == larger { 30 } else if at(x, y) == smaller { 20 } else { 0 } }
  })

  town = town_on(land, at(1500, 1500))
  expect town.junctions.has(at(30, 610)) and town.junctions.has(at(610, 30))
}
