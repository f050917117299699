// What it means for a shape to keep off a cell, and for a footprint to be right.

part of footprint

pub spec fn is_on_map(shape: Shape, land: Land) -> Bool {
  land.has(shape[0]) and land.has(shape[1]) and land.has(shape[2]) and land.has(shape[3])
}

// Says that no point of a shape is in a cell or on its edge, which is measured as for a road.
pub spec fn misses_cell(shape: Shape, column: Int, row: Int, land: Land) -> Bool {
  opaque

  every u: Mix { not is_in_cell(shape, u, column, row, land.cell_size) }
}

spec fn is_in_cell(shape: Shape, u: Mix, column: Int, row: Int, size: Int) -> Bool {
  u.is_valid()
    and is_in_band(u.x(shape), u.total(), column, size)
    and is_in_band(u.y(shape), u.total(), row, size)
}

spec fn is_water(column: Int, row: Int, land: Land) -> Bool {
  land.ground_in(column, row) == :water
}

spec fn is_steep(column: Int, row: Int, land: Land, limit: Int) -> Bool {
  match land.ground_in(column, row) {
    some(:slope(grade)) => grade > limit
    some(:tilt(x, y)) => x * x + y * y > limit * limit
    else => false
  }
}

// Says that a footprint takes in all that's in one cell.
spec fn Footprint.has_cell(self, column: Int, row: Int, land: Land, max_grade: Int) -> Bool {
  (@has_water or not is_water(column, row, land))
    and (@is_too_steep or not is_steep(column, row, land, max_grade))
    and (land.density_in(column, row) else 0) <= @density
}

pub spec fn Footprint.has_every_cell(self, shape: Shape, land: Land, max_grade: Int) -> Bool {
  opaque

  every row: Int {
    every column: Int {
      misses_cell(shape, column, row, land) or @has_cell(column, row, land, max_grade)
    }
  }
}

pub spec fn is_on_open_ground(shape: Shape, land: Land, max_grade: Int) -> Bool {
  opaque

  is_on_map(shape, land) and every row: Int {
    every column: Int {
      misses_cell(shape, column, row, land)
        or not (is_water(column, row, land) or is_steep(column, row, land, max_grade))
    }
  }
}

pub spec fn has_density_below(shape: Shape, land: Land, limit: Int) -> Bool {
  opaque

  every row: Int {
    every column: Int {
      misses_cell(shape, column, row, land) or (land.density_in(column, row) else 0) < limit
    }
  }
}

// The next three rely on `touches_cell` to raise no false alarms, which is only tested.
pub spec fn touches_water(shape: Shape, land: Land) -> Bool {
  is_on_map(shape, land) and any row in 0..land.rows {
    any column in 0..land.columns {
      touches_cell(shape, column, row, land) and is_water(column, row, land)
    }
  }
}

pub spec fn touches_steep_ground(shape: Shape, land: Land, max_grade: Int) -> Bool {
  is_on_map(shape, land) and any row in 0..land.rows {
    any column in 0..land.columns {
      touches_cell(shape, column, row, land) and is_steep(column, row, land, max_grade)
    }
  }
}

spec fn touches_density(shape: Shape, land: Land, density: Int) -> Bool {
  is_on_map(shape, land) and any row in 0..land.rows {
    any column in 0..land.columns {
      touches_cell(shape, column, row, land) and land.density_in(column, row) == density
    }
  }
}

pub spec fn Footprint.has_only_touched_cells(
  self,
  shape: Shape,
  land: Land,
  max_grade: Int,
) -> Bool {
  (not @has_water or touches_water(shape, land))
    and (not @is_too_steep or touches_steep_ground(shape, land, max_grade))
    and (@density == 0 or touches_density(shape, land, @density))
}

// Says that a cell is in the rectangle around a shape.
spec fn is_beside(shape: Shape, column: Int, row: Int, land: Land) -> Bool {
  Bounds { low, high } = bounds_of(shape)
  low.x / land.cell_size <= column <= high.x / land.cell_size
    and low.y / land.cell_size <= row <= high.y / land.cell_size
}

spec fn Footprint.has_cells_before(
  self,
  x: Int,
  y: Int,
  shape: Shape,
  land: Land,
  max_grade: Int,
) -> Bool {
  every row: Int {
    every column: Int {
      if is_beside(shape, column, row, land) and (row < y or (row == y and column < x)) {
        misses_cell(shape, column, row, land) or @has_cell(column, row, land, max_grade)
      }
    }
  }
}

proof fn far_cell_is_missed(shape: Shape, column: Int, row: Int, land: Land) {
  require is_on_map(shape, land)
  claim is_beside(shape, column, row, land) or misses_cell(shape, column, row, land)

  spec (low, high) = (bounds_of(shape).low, bounds_of(shape).high)
  prove every u: Mix {
    if is_in_cell(shape, u, column, row, land.cell_size) { is_beside(shape, column, row, land) }
  } by {
    is_in_bounds(shape, u)
    band_is_between(u.x(shape), u.total(), column, land.cell_size, low.x, high.x)
    band_is_between(u.y(shape), u.total(), row, land.cell_size, low.y, high.y)
  }
}

proof fn band_is_between(x: Int, n: Int, cell: Int, size: Int, low: Int, high: Int) {
  require n > 0, size > 0, 0 <= low <= high, n * low <= x <= n * high, is_in_band(x, n, cell, size)
  claim low / size <= cell <= high / size
}

proof fn cell_is_a_shape(shape: Shape, column: Int, row: Int, land: Land) {
  spec (left, top) = (2 * (column * land.cell_size) - 1, 2 * (row * land.cell_size) - 1)
  spec side = 2 * land.cell_size

  require is_on_map(shape, land), 0 <= column < land.columns, 0 <= row < land.rows
  require share_no_point(doubled(shape), square(left, top, side))

  claim misses_cell(shape, column, row, land)

  prove every u: Mix { not is_in_cell(shape, u, column, row, land.cell_size) } by {
    is_outside_square(doubled(shape), u, left, top, side)
  }
}

// A point in a square is a mix of the three corners on its side of a diagonal.
proof fn is_outside_square(shape: Shape, u: Mix, left: Int, top: Int, side: Int) {
  spec (x, y) = (u.x(shape) - u.total() * left, u.y(shape) - u.total() * top)
  spec whole = u.total() * side

  require -1 <= left <= 2 * max_side, -1 <= top <= 2 * max_side, 1 <= side <= 2 * max_side
  require share_no_point(shape, square(left, top, side))

  claim not (u.is_valid() and 0 <= x <= whole and 0 <= y <= whole)

  spec finer = Mix { a: side * u.a, b: side * u.b, c: side * u.c, d: side * u.d }
  spec v = Mix { a: whole - max(x, y), b: max(x - y, 0), c: min(x, y), d: max(y - x, 0) }
  prove finer.total() == whole
    and finer.x(shape) == side * u.x(shape)
    and finer.y(shape) == side * u.y(shape)
  prove v.x(square(left, top, side)) == whole * left + x * side
  prove v.y(square(left, top, side)) == whole * top + y * side

  // Those would be one point, in both shapes.
  do_not_meet(shape, finer, square(left, top, side), v)
}
