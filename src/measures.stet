// What it means for a road to touch a cell, or to be too steep or too wet. These definitions follow
// the spec's words, and call none of the code that measures a road.

part of land

// Returns the ground in a cell, or none if the map has no such cell.
internal spec fn Land.ground_in(self, column: Int, row: Int) -> Ground? {
  if 0 <= column < @columns and 0 <= row < @rows {
    @cells.get(row * @columns + column)?.ground
  } else {
    none
  }
}

// Returns the density in a cell, or none if the map has no such cell.
internal spec fn Land.density_in(self, column: Int, row: Int) -> Density? {
  if 0 <= column < @columns and 0 <= row < @rows {
    @cells.get(row * @columns + column)?.density
  } else {
    none
  }
}

// Says that a point is in a cell of the map that isn't water.
internal spec fn Land.has_dry_cell_at(self, point: Point) -> Bool {
  any column: Int {
    any row: Int {
      column * @cell_size <= point.x < (column + 1) * @cell_size
        and row * @cell_size <= point.y < (row + 1) * @cell_size
        and @ground_in(column, row) is some(ground)
        and ground is not :water
    }
  }
}

// Says that the point i / n of the way along a line is in a cell, or on its edge.
internal spec fn Land.touches(self, line: Segment, i: Int, n: Int, column: Int, row: Int) -> Bool {
  opaque

  n > 0
    and 0 <= i <= n
    and is_in_band(n * line.a.x + i * (line.b.x - line.a.x), n, column, @cell_size)
    and is_in_band(n * line.a.y + i * (line.b.y - line.a.y), n, row, @cell_size)
}

// Says that the fraction x / n is in a column or a row, whose edges lie halfway between points.
internal spec fn is_in_band(x: Int, n: Int, cell: Int, size: Int) -> Bool {
  n * (2 * cell * size - 1) <= 2 * x <= n * (2 * (cell + 1) * size - 1)
}

// Says that no ground that a line touches, even between whole numbers, is steeper than a limit.
internal spec fn Land.is_no_steeper(self, line: Segment, limit: Int) -> Bool {
  opaque

  every column: Int {
    every row: Int {
      every i: Int {
        every n: Int {
          if @touches(line, i, n, column, row) { @is_gentle(line, column, row, limit) }
        }
      }
    }
  }
}

spec fn Land.is_gentle(self, line: Segment, column: Int, row: Int, limit: Int) -> Bool {
  @ground_in(column, row) is some(ground)
    and is_gentle(ground, line.b.x - line.a.x, line.b.y - line.a.y, limit)
}

// A tilt's grade along (dx, dy) is the rise divided by the length, so both sides are squared.
spec fn is_gentle(ground: Ground, dx: Int, dy: Int, limit: Int) -> Bool {
  opaque

  match ground {
    :water => true
    :slope(grade) => grade <= limit
    :tilt(x, y) => (x * dx + y * dy) * (x * dx + y * dy) <= limit * limit * (dx * dx + dy * dy)
  }
}

// Says that the share of a line that's over water, times its length, is at most a limit.
internal spec fn Land.is_no_wetter(self, line: Segment, limit: Int) -> Bool {
  opaque

  (dx, dy) = (line.b.x - line.a.x, line.b.y - line.a.y)
  pieces = piece_count(line)
  wet = @wet_pieces(line, pieces)
  wet * wet * (dx * dx + dy * dy) <= limit * limit * (pieces * pieces)
}

spec fn Land.wet_pieces(self, line: Segment, end: Int) -> Int {
  range_list(0, end).count(piece => @is_wet(line, piece))
}

// A line is cut into this many equal pieces. `each_piece_is_in_one_cell` proves that it's enough.
spec fn piece_count(line: Segment) -> Int {
  2 * max((line.b.x - line.a.x).abs(), 1) * max((line.b.y - line.a.y).abs(), 1)
}

// Says that the middle of a piece is over water.
spec fn Land.is_wet(self, line: Segment, piece: Int) -> Bool {
  opaque

  any column: Int {
    any row: Int {
      @touches(line, 2 * piece + 1, 2 * piece_count(line), column, row)
        and @ground_in(column, row) == :water
    }
  }
}

// Says that a line goes from one dry cell to another, through a corner where two water cells touch.
internal spec fn Land.slips_through_water(self, line: Segment) -> Bool {
  opaque

  (right, down) = ((line.b.x - line.a.x).sign(), (line.b.y - line.a.y).sign())
  any column: Int {
    any row: Int {
      any i: Int {
        any n: Int {
          @touches(line, i, n, column, row)
            and @touches(line, i, n, column + right, row + down)
            and @is_pinched(line, column, row)
        }
      }
    }
  }
}

// Says that a cell is dry, and so is the one diagonally ahead of it, with water on both sides.
spec fn Land.is_pinched(self, line: Segment, column: Int, row: Int) -> Bool {
  (right, down) = ((line.b.x - line.a.x).sign(), (line.b.y - line.a.y).sign())
  @is_dry_cell(column, row)
    and @is_dry_cell(column + right, row + down)
    and @ground_in(column + right, row) == :water
    and @ground_in(column, row + down) == :water
}

spec fn Land.is_dry_cell(self, column: Int, row: Int) -> Bool {
  @ground_in(column, row) is some(ground) and ground is not :water
}

// Says that one could walk between two points, through dry cells that lie side by side. However the
// cells are divided in two without parting such neighbors, the points are in the same part.
internal spec fn Land.are_on_one_bank(self, a: Point, b: Point) -> Bool {
  opaque

  every part: Set<(Int, Int)> {
    if @parts_no_bank(part) {
      part.has((a.x / @cell_size, a.y / @cell_size))
        == part.has((b.x / @cell_size, b.y / @cell_size))
    }
  }
}

spec fn Land.parts_no_bank(self, part: Set<(Int, Int)>) -> Bool {
  opaque

  every column: Int {
    every row: Int {
      @keeps_together(part, (column, row), (column + 1, row))
        and @keeps_together(part, (column, row), (column, row + 1))
    }
  }
}

spec fn Land.keeps_together(self, part: Set<(Int, Int)>, a: (Int, Int), b: (Int, Int)) -> Bool {
  if @is_dry_cell(a.0, a.1) and @is_dry_cell(b.0, b.1) { part.has(a) == part.has(b) }
}
