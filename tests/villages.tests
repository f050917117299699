// On level, dry ground nothing stands in a road's way, so no village may be left without one.

import random { Rng }
import streets { Cell, Land, Options, Point, Town }
import ./model { at }

fn any_options(edit rng: Rng, cell_size: Int) -> Options {
  center = at(rng.below(100 * cell_size), rng.below(100 * cell_size))
  Options {
    style: if rng.chance(0.5) { :grid(360.0 * rng.float()) } else { :radial(center) },
    block_size: rng.between(cell_size / 2 + 1, 5 * cell_size),
    main_spacing: rng.between(1, 12),
    urban_density: rng.between(1, 200),
  }
}

fn has_road_near(town: Town, village: Point, options: Options) -> Bool {
  three_blocks = 3 * options.block_size
  town.junctions.any(point => point.distance_squared(village) < three_blocks * three_blocks)
}

fn middle_of(column: Int, row: Int, cell_size: Int) -> Point {
  at(column * cell_size + cell_size / 2, row * cell_size + cell_size / 2)
}

test "a lone village gets a road, wherever it is on a map of any shape" (seed: Int) {
  var rng = random.new(seed)
  cell_size = each(1, 20, 5000)
  (long, short) = (rng.between(50, 150), each(1, 3, 10, 100))
  (columns, rows) = if rng.chance(0.5) { (long, short) } else { (short, long) }
  (column, row) = (rng.below(columns), rng.below(rows))
  land = Land.new(columns, rows, cell_size, (x, y) => {
    Cell { density: if (x, y) == (column, row) { 30 } else { 0 } }
  })

  options = any_options(edit rng, cell_size)
  town = streets.grow(land, at(rng.below(land.width), rng.below(land.height)), edit rng, options)
  expect has_road_near(town, middle_of(column, row, cell_size), options)
}
