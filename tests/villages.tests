// On level, dry ground nothing stands in a road's way, so no village may be left without one.

import random { Rng }
import streets { Limits, Options }
import ./maps { land_of, level_terrain }
import ./model { at }
import ./towns { any_options, has_road_near }

// The default bridge limit lets main roads see people from far away, when the cells are small.
fn options_for_cells(edit rng: Rng, cell_size: Int) -> Options {
  block_size = rng.between(cell_size / 2 + 1, 5 * cell_size)
  options = any_options(edit rng, block_size, 100 * cell_size, widest_spacing: 12)
  Options { ..options, limits: Limits {} }
}

test "a lone village gets a road, wherever it is on a map of any shape" (seed: Int) {
  var rng = random.new(seed)
  cell_size = each(1, 20, 5000)
  (long, short) = (rng.between(50, 150), each(1, 3, 10, 100))
  (columns, rows) = if rng.chance(0.5) { (long, short) } else { (short, long) }
  (terrain, village) = (level_terrain(columns, rows, cell_size), rng.below(columns * rows))
  land = land_of(terrain, i => if i == village { 30 } else { 0 })
  options = options_for_cells(edit rng, cell_size)
  town = streets.grow(land, at(rng.below(land.width), rng.below(land.height)), edit rng, options)
  expect has_road_near(town, terrain.middle_of(village), options.block_size)
}

test "every village gets a road, however near it is to the others or to the town" (seed: Int) {
  var rng = random.new(seed), villages = Map<(Int, Int), Int>()
  cell_size = each(1, 20, 5000)

  // The town is in a corner. The villages are in even rows and columns, so that none touch.
  town_side = rng.below(15)
  for _ in 0..each(3, 30, 300) {
    (column, row) = (2 * rng.below(30), 2 * rng.below(30))
    if max(column, row) > town_side { villages[(column, row)] = rng.between(1, 60) }
  }

  terrain = level_terrain(60, 60, cell_size)
  land = land_of(terrain, i => {
    (column, row) = (i % 60, i / 60)
    if max(column, row) < town_side { 100 } else { villages.get((column, row)) else 0 }
  })

  options = options_for_cells(edit rng, cell_size)
  town = streets.grow(land, at(0, 0), edit rng, options)
  for (column, row), _ in villages {
    expect has_road_near(town, terrain.middle_of(row * 60 + column), options.block_size)
  }
}
