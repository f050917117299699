// Looks at the ground under a site.

part covering

import ./geometry { Bounds, Point, is_on_the_largest_map, max_side }
import ./land { Density, Grade, Land, is_in_band }
import ./shapes { Mix, Shape, bounds_of, do_not_meet, is_in_bounds, share_no_point, touch }

// What's in the cells that a shape touches. The density is the greatest of theirs.
pub data Footprint { has_water: Bool = false, is_too_steep: Bool = false, density: Density = 0 }

// Returns none if a corner is off the map.
pub fn Footprint.of(shape: Shape, land: Land, max_grade: Grade) -> Footprint? {
  claim (result is not none) == is_on_map(shape, land)
  claim if result is some(found) {
    found.has_every_cell(shape, land, max_grade)
      and found.has_only_touched_cells(shape, land, max_grade)
  }

  Bounds { low, high } = bounds_of(shape)
  if not (land.has(low) and land.has(high)) { return none }

  var found = Footprint {}
  for row in low.y / land.cell_size..high.y / land.cell_size + 1 {
    invariant found.has_cells_before(low.x / land.cell_size, row, shape, land, max_grade)

    for column in low.x / land.cell_size..high.x / land.cell_size + 1 {
      invariant found.has_cells_before(column, row, shape, land, max_grade)

      cell = land.cell(column, row)
      with_cell = Footprint {
        has_water: found.has_water or cell.ground is :water,
        is_too_steep: found.is_too_steep or cell.ground.is_steeper_than(max_grade),
        density: max(found.density, cell.density),
      }

      // Most cells would change nothing, which is quicker to tell than whether they're touched.
      if with_cell != found and touches_cell(shape, column, row, land) { found = with_cell }
    }
  }

  prove every row: Int {
    every column: Int {
      is_beside(shape, column, row, land) or misses_cell(shape, column, row, land)
    }
  } by {
    far_cell_is_missed(shape, column, row, land)
  }

  found
}

// The edges of cells run halfway between points, so this measures in half units.
fn touches_cell(shape: Shape, column: Int, row: Int, land: Land) -> Bool {
  proved require is_on_map(shape, land), 0 <= column < land.columns, 0 <= row < land.rows
  claim result or misses_cell(shape, column, row, land)

  (size, left, top) = (land.cell_size, column * land.cell_size, row * land.cell_size)
  is_touched = touch(doubled(shape), square(2 * left - 1, 2 * top - 1, 2 * size))
  proof if not is_touched { cell_is_a_shape(shape, column, row, land) }
  is_touched
}

fn doubled(shape: Shape) -> Shape {
  proved require every corner in shape { is_on_the_largest_map(corner) }

  [a, b, c, d] = shape
  [
    Point { x: 2 * a.x, y: 2 * a.y },
    Point { x: 2 * b.x, y: 2 * b.y },
    Point { x: 2 * c.x, y: 2 * c.y },
    Point { x: 2 * d.x, y: 2 * d.y },
  ]
}

fn square(left: Int, top: Int, side: Int) -> Shape {
  proved require -1 <= left <= 2 * max_side, -1 <= top <= 2 * max_side, 0 <= side <= 2 * max_side

  [
    Point { x: left, y: top },
    Point { x: left + side, y: top },
    Point { x: left + side, y: top + side },
    Point { x: left, y: top + side },
  ]
}
