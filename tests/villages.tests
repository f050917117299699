// On level, dry ground nothing stands in a road's way, so no village may be left without one.

import random { Rng }
import streets { Cell, Land, Options, Point, Town }
import ./model { at }

fn any_options(edit rng: Rng, cell_size: Int) -> Options {
  center = at(rng.below(100 * cell_size), rng.below(100 * cell_size))
  Options {
    style: if rng.chance(0.5) { :grid(360.0 * rng.float()) } else { :radial(center) },
    block_size: rng.between(cell_size / 2 + 1, 5 * cell_size),
    main_spacing: rng.between(1, 12),
    urban_density: rng.between(1, 200),
  }
}

fn has_road_near(town: Town, village: Point, options: Options) -> Bool {
  three_blocks = 3 * options.block_size
  town.junctions.any(point => point.distance_squared(village) < three_blocks * three_blocks)
}

fn middle_of(column: Int, row: Int, cell_size: Int) -> Point {
  at(column * cell_size + cell_size / 2, row * cell_size + cell_size / 2)
}

test "a lone village gets a road, wherever it is on a map of any shape" (seed: Int) {
  var rng = random.new(seed)
  cell_size = each(1, 20, 5000)
  (long, short) = (rng.between(50, 150), each(1, 3, 10, 100))
  (columns, rows) = if rng.chance(0.5) { (long, short) } else { (short, long) }
  (column, row) = (rng.below(columns), rng.below(rows))
  land = Land.new(columns, rows, cell_size, (x, y) => {
    Cell { density: if (x, y) == (column, row) { 30 } else { 0 } }
  })

  options = any_options(edit rng, cell_size)
  town = streets.grow(land, at(rng.below(land.width), rng.below(land.height)), edit rng, options)
  expect has_road_near(town, middle_of(column, row, cell_size), options)
}

test "every village gets a road, however near it is to the others or to the town" (seed: Int) {
  var rng = random.new(seed), villages = Map<(Int, Int), Int>()
  cell_size = each(1, 20, 5000)

  // The town is in a corner. The villages are in even rows and columns, so that none touch.
  town_side = rng.below(15)
  for _ in 0..each(3, 30, 300) {
    (column, row) = (2 * rng.below(30), 2 * rng.below(30))
    if max(column, row) > town_side { villages[(column, row)] = rng.between(1, 60) }
  }

  land = Land.new(60, 60, cell_size, (column, row) => {
    Cell {
      density: if max(column, row) < town_side { 100 } else { villages.get((column, row)) else 0 },
    }
  })

  options = any_options(edit rng, cell_size)
  town = streets.grow(land, at(0, 0), edit rng, options)
  for (column, row), _ in villages {
    expect has_road_near(town, middle_of(column, row, cell_size), options)
  }
}
