// Looks at the ground under a site.

import ./geometry { Bounds, Point }
import ./land { Density, Grade, Land }
import ./shapes { Shape, bounds_of, touch }

// What's in the cells that a shape touches. The density is the greatest of theirs.
pub data Footprint { has_water: Bool = false, is_too_steep: Bool = false, density: Density = 0 }

// Returns none if a corner is off the map.
pub fn Footprint.of(shape: Shape, land: Land, max_grade: Grade) -> Footprint? {
  Bounds { low, high } = bounds_of(shape)
  if not (land.has(low) and land.has(high)) { return none }

  var found = Footprint {}
  for row in low.y / land.cell_size..high.y / land.cell_size + 1 {
    for column in low.x / land.cell_size..high.x / land.cell_size + 1 {
      cell = land.cell(column, row)
      with_cell = Footprint {
        has_water: found.has_water or cell.ground is :water,
        is_too_steep: found.is_too_steep or cell.ground.is_steeper_than(max_grade),
        density: max(found.density, cell.density),
      }

      // Most cells would change nothing, which is quicker to tell than whether they're touched.
      if with_cell != found and touches_cell(shape, column, row, land.cell_size) {
        found = with_cell
      }
    }
  }

  found
}

// The edges of cells run halfway between points, so this measures in half units.
fn touches_cell(shape: Shape, column: Int, row: Int, cell_size: Int) -> Bool {
  (left, top) = (2 * column * cell_size - 1, 2 * row * cell_size - 1)
  (right, bottom) = (left + 2 * cell_size, top + 2 * cell_size)
  cell = [
    Point { x: left, y: top },
    Point { x: right, y: top },
    Point { x: right, y: bottom },
    Point { x: left, y: bottom },
  ]

  touch([doubled(shape[0]), doubled(shape[1]), doubled(shape[2]), doubled(shape[3])], cell)
}

fn doubled(point: Point) -> Point { Point { x: 2 * point.x, y: 2 * point.y } }
