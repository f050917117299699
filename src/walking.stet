// Proves that a survey's walk visits just the cells that its line touches, for the right lengths.

part of land

// A line's progress along one axis, counted in `ticks` from its start to its end. It takes
// `half_unit` ticks to move half a unit.
spec data Axis { start: Int, change: Int, cell_size: Int, half_unit: Int, ticks: Int }

spec fn Land.across(self, line: Segment) -> Axis {
  half_unit = max((line.b.y - line.a.y).abs(), 1)
  Axis {
    start: line.a.x,
    change: line.b.x - line.a.x,
    cell_size: @cell_size,
    half_unit,
    ticks: piece_count(line),
  }
}

spec fn Land.down(self, line: Segment) -> Axis {
  half_unit = max((line.b.x - line.a.x).abs(), 1)
  Axis {
    start: line.a.y,
    change: line.b.y - line.a.y,
    cell_size: @cell_size,
    half_unit,
    ticks: piece_count(line),
  }
}

spec fn Axis.is_valid(self) -> Bool {
  @start >= 0
    and @cell_size >= 1
    and @half_unit >= 1
    and @ticks == 2 * max(@change.abs(), 1) * @half_unit
}

// The ticks at which the line enters and leaves a column or a row, if it's carried on both ways.
spec fn Axis.enters(self, cell: Int) -> Int {
  opaque

  if @change > 0 {
    (2 * (cell * @cell_size - @start) - 1) * @half_unit
  } else if @change < 0 {
    (2 * (@start - (cell + 1) * @cell_size) + 1) * @half_unit
  } else if cell * @cell_size <= @start < (cell + 1) * @cell_size {
    -1
  } else {
    @ticks + 1
  }
}

spec fn Axis.leaves(self, cell: Int) -> Int {
  opaque

  if @change == 0 { @ticks } else { @enters(cell) + 2 * @cell_size * @half_unit }
}

spec fn Axis.is_in(self, cell: Int, i: Int, n: Int) -> Bool {
  @enters(cell) * n <= i * @ticks <= @leaves(cell) * n
}

proof fn band_in_ticks(axis: Axis, cell: Int, i: Int, n: Int) {
  require axis.is_valid(), n > 0, 0 <= i <= n
  claim is_in_band(n * axis.start + i * axis.change, n, cell, axis.cell_size)
    == axis.is_in(cell, i, n)

  spec low = 2 * (cell * axis.cell_size - axis.start) - 1
  spec high = low + 2 * axis.cell_size
  prove is_in_band(n * axis.start + i * axis.change, n, cell, axis.cell_size)
    == (low * n <= 2 * i * axis.change <= high * n)
  if axis.change > 0 { scaled(low * n, 2 * i * axis.change, axis.half_unit) }
}

proof fn scaled(a: Int, b: Int, factor: Int) {
  require factor > 0
  claim (a <= b) == (a * factor <= b * factor) and (a < b) == (a * factor < b * factor)
}

proof fn touches_in_ticks(land: Land, line: Segment, i: Int, n: Int, column: Int, row: Int) {
  require land.has(line.a)
  claim land.touches(line, i, n, column, row)
    == (n > 0
      and 0 <= i <= n
      and land.across(line).is_in(column, i, n)
      and land.down(line).is_in(row, i, n))

  if n > 0 and 0 <= i <= n {
    band_in_ticks(land.across(line), column, i, n)
    band_in_ticks(land.down(line), row, i, n)
  }
}

// Along one axis, a line goes through the cells one after another.
proof fn cells_in_order(axis: Axis, cell: Int, other: Int) {
  require axis.is_valid(), axis.enters(cell) <= axis.ticks, cell != other
  claim if axis.is_after(other, cell) {
    axis.enters(other) >= axis.leaves(cell)
  } else {
    axis.leaves(other) <= axis.enters(cell)
  }

  claim if axis.is_after(other, cell) and other != cell + axis.change.sign() {
    axis.enters(other) > axis.leaves(cell)
  }
}

// A line that keeps to one column never gets to the others, so those all count as later.
spec fn Axis.is_after(self, other: Int, cell: Int) -> Bool {
  if @change > 0 { other > cell } else if @change < 0 { other < cell } else { other != cell }
}

// A cell that the line is in at some time between its ends is on the map.
proof fn stays_on_map(axis: Axis, cell: Int, count: Int) {
  require axis.is_valid(), axis.enters(cell) <= axis.ticks, axis.leaves(cell) >= 0
  require axis.start < count * axis.cell_size,
    0 <= axis.start + axis.change < count * axis.cell_size
  claim 0 <= cell < count
}

// The edges of cells are halfway between points, so a line never ends on one.
proof fn ends_inside(axis: Axis, cell: Int) {
  require axis.is_valid()
  claim axis.enters(cell) != axis.ticks
}

proof fn next_cell(axis: Axis, cell: Int) {
  require axis.is_valid(), axis.change != 0
  claim axis.enters(cell + axis.change.sign()) == axis.leaves(cell)
  claim axis.leaves(cell) == axis.enters(cell) + 2 * axis.cell_size * axis.half_unit
}

// Says that a walk's other fields are right for its cell.
spec fn Walk.follows(self, axis: Axis) -> Bool {
  @step == axis.change.sign()
    and @next_edge == axis.leaves(@cell)
    and @ticks_per_cell == (if axis.change == 0 { 0 } else { 2 * axis.cell_size * axis.half_unit })
}

// Says that there's a tick at which a line is in both a column and a row.
spec fn Land.passes(self, line: Segment, column: Int, row: Int) -> Bool {
  opaque

  (x, y) = (@across(line), @down(line))
  max(0, max(x.enters(column), y.enters(row))) <= min(x.ticks, min(x.leaves(column), y.leaves(row)))
}

proof fn touched_cell_is_passed(land: Land, line: Segment, i: Int, n: Int, column: Int, row: Int) {
  require land.has(line.a), land.touches(line, i, n, column, row)
  claim land.passes(line, column, row)

  touches_in_ticks(land, line, i, n, column, row)
}

// A cell that's passed is on the map, and no gentler limit than its own holds for the line.
proof fn passed_cell_counts(land: Land, line: Segment, column: Int, row: Int) {
  require land.has(line.a), land.has(line.b), land.passes(line, column, row)
  claim 0 <= column < land.columns and 0 <= row < land.rows
  claim every limit: Int {
    if land.is_no_steeper(line, limit) { land.is_gentle(line, column, row, limit) }
  }

  spec (x, y) = (land.across(line), land.down(line))
  spec tick = max(0, max(x.enters(column), y.enters(row)))
  stays_on_map(x, column, land.columns)
  stays_on_map(y, row, land.rows)
  touches_in_ticks(land, line, tick, x.ticks, column, row)
  scaled(y.enters(row), tick, x.ticks)
  scaled(tick, x.leaves(column), x.ticks)
  scaled(tick, y.leaves(row), x.ticks)
  prove land.touches(line, tick, x.ticks, column, row)
}

spec fn Steepest.is_within(self, limit: Int) -> Bool {
  opaque

  @slope <= limit and @rise * @rise <= limit * limit * (@dx * @dx + @dy * @dy)
}

proof fn square_of_larger(a: Int, b: Int) {
  require a >= 0
  claim max(a, b.abs()) * max(a, b.abs()) == max(a * a, b * b)
}

// How far a survey has got.
spec data Place { column: Int, row: Int, now: Int }

// Says that a line is in a place's cell just after its tick, or has ended there.
spec fn Land.is_on(self, line: Segment, place: Place) -> Bool {
  opaque

  @has(line.a)
    and @has(line.b)
    and 0 <= place.now <= piece_count(line)
    and @across(line).is_in_after(place.column, place.now)
    and @down(line).is_in_after(place.row, place.now)
}

spec fn Axis.is_in_after(self, cell: Int, now: Int) -> Bool {
  @enters(cell) <= now and (now < @leaves(cell) or now == @leaves(cell) == @ticks)
}

spec fn Axis.cell_from(self, cell: Int, now: Int) -> Int {
  if @leaves(cell) == now { cell + @change.sign() } else { cell }
}

spec fn Land.next_place(self, line: Segment, place: Place) -> Place {
  (x, y) = (@across(line), @down(line))
  now = min(min(x.leaves(place.column), y.leaves(place.row)), x.ticks)
  Place { column: x.cell_from(place.column, now), row: y.cell_from(place.row, now), now }
}

spec fn Land.is_before_corner(self, line: Segment, place: Place) -> Bool {
  @across(line).leaves(place.column) == @down(line).leaves(place.row) < piece_count(line)
}

// Says that a cell is a place's own, or is further on.
spec fn Land.is_ahead(self, line: Segment, place: Place, column: Int, row: Int) -> Bool {
  place.now < piece_count(line)
    and (column == place.column or @across(line).is_after(column, place.column))
    and (row == place.row or @down(line).is_after(row, place.row))
}

// Says that each cell that's been left behind is within a limit.
spec fn Land.was_gentle(self, line: Segment, place: Place, limit: Int) -> Bool {
  opaque

  every column: Int {
    every row: Int {
      if @passes(line, column, row) {
        @is_gentle(line, column, row, limit) or @is_ahead(line, place, column, row)
      }
    }
  }
}

// Says that the cells that a step looks at are within a limit.
spec fn Land.is_step_gentle(self, line: Segment, place: Place, limit: Int) -> Bool {
  next = @next_place(line, place)
  @is_gentle(line, place.column, place.row, limit)
    and (not @is_before_corner(line, place)
      or (@is_gentle(line, next.column, place.row, limit)
        and @is_gentle(line, place.column, next.row, limit)))
}

// Says that the steepest ground so far takes in all that's behind, and nothing that's off the line.
spec fn Land.has_graded(self, line: Segment, place: Place, steepest: Steepest) -> Bool {
  opaque

  every limit: Size {
    if steepest.is_within(limit) {
      @was_gentle(line, place, limit)
    } else {
      not @is_no_steeper(line, limit)
    }
  }
}

proof fn nothing_is_behind_the_start(land: Land, line: Segment, place: Place, steepest: Steepest) {
  require land.has(line.a), land.has(line.b), steepest.slope == 0, steepest.rise == 0
  require land.across(line).enters(place.column) < 0 < land.across(line).leaves(place.column)
  require land.down(line).enters(place.row) < 0 < land.down(line).leaves(place.row), place.now == 0
  claim land.is_on(line, place) and land.has_graded(line, place, steepest)

  prove every column: Int {
    every row: Int {
      if land.passes(line, column, row) { land.is_ahead(line, place, column, row) }
    }
  } by {
    if column != place.column { cells_in_order(land.across(line), place.column, column) }
    if row != place.row { cells_in_order(land.down(line), place.row, row) }
  }
}

// A step moves on along the line, and only looks at cells that the line passes.
proof fn step_stays_on_line(land: Land, line: Segment, place: Place) {
  require land.is_on(line, place), place.now < piece_count(line)

  spec next = land.next_place(line, place)

  claim 0 <= place.now < next.now and land.is_on(line, next)
  claim land.has(line.a) and land.has(line.b) and land.passes(line, place.column, place.row)
  claim if land.is_before_corner(line, place) {
    land.passes(line, next.column, place.row) and land.passes(line, place.column, next.row)
  }

  walk_goes_on(land.across(line), place.column, place.now, next.now)
  walk_goes_on(land.down(line), place.row, place.now, next.now)
}

proof fn walk_goes_on(axis: Axis, cell: Int, now: Int, next: Int) {
  require axis.is_valid(),
    axis.is_in_after(cell, now),
    now < next <= min(axis.leaves(cell), axis.ticks)
  claim axis.is_in_after(axis.cell_from(cell, next), next)
}

proof fn step_is_sound(land: Land, line: Segment, place: Place) {
  require land.is_on(line, place), place.now < piece_count(line)

  spec next = land.next_place(line, place)

  claim 0 <= place.now < next.now and land.is_on(line, next)
  claim 0 <= place.column < land.columns and 0 <= place.row < land.rows
  claim if land.is_before_corner(line, place) {
    0 <= next.column < land.columns and 0 <= next.row < land.rows
  }

  claim every limit: Size {
    if land.is_no_steeper(line, limit) { land.is_step_gentle(line, place, limit) }
  }

  step_stays_on_line(land, line, place)
  passed_cell_counts(land, line, place.column, place.row)
  if land.is_before_corner(line, place) {
    passed_cell_counts(land, line, next.column, place.row)
    passed_cell_counts(land, line, place.column, next.row)
  }
}

proof fn step_keeps_grade(
  land: Land,
  line: Segment,
  place: Place,
  before: Steepest,
  after: Steepest,
) {
  require land.is_on(line, place),
    place.now < piece_count(line),
    land.has_graded(line, place, before)
  require every limit: Size {
    after.is_within(limit) == (before.is_within(limit) and land.is_step_gentle(line, place, limit))
  }

  claim land.has_graded(line, land.next_place(line, place), after)

  step_is_sound(land, line, place)
  prove every limit: Size {
    if after.is_within(limit) { land.was_gentle(line, land.next_place(line, place), limit) }
  } by {
    step_stays_gentle(land, line, place, limit)
  }
}

proof fn step_stays_gentle(land: Land, line: Segment, place: Place, limit: Int) {
  require land.is_on(line, place), place.now < piece_count(line)
  require land.was_gentle(line, place, limit), land.is_step_gentle(line, place, limit)

  spec next = land.next_place(line, place)

  claim land.was_gentle(line, next, limit)

  prove every column: Int {
    every row: Int {
      if land.passes(line, column, row) {
        land.is_gentle(line, column, row, limit) or land.is_ahead(line, next, column, row)
      }
    }
  } by {
    if land.is_ahead(line, place, column, row) {
      step_skips_nothing(land, line, place, column, row)
    }
  }
}

// A step to the next edge leaves behind only the cell that it was in, and the two beside a corner.
proof fn step_skips_nothing(land: Land, line: Segment, place: Place, column: Int, row: Int) {
  require land.is_on(line, place),
    land.passes(line, column, row),
    land.is_ahead(line, place, column, row)

  spec next = land.next_place(line, place)

  claim (column == place.column and row == place.row)
    or (land.is_before_corner(line, place) and column == next.column and row == place.row)
    or (land.is_before_corner(line, place) and column == place.column and row == next.row)
    or land.is_ahead(line, next, column, row)

  spec (x, y) = (land.across(line), land.down(line))
  ends_inside(x, column)
  ends_inside(y, row)
  if column != place.column { cells_in_order(x, place.column, column) }
  if row != place.row { cells_in_order(y, place.row, row) }
}

// Up to the next edge, the pieces are wet just if the place's cell is water.
proof fn step_adds_water(land: Land, line: Segment, place: Place) {
  require land.is_on(line, place), place.now < piece_count(line)

  spec next = land.next_place(line, place)
  spec is_water = land.ground_in(place.column, place.row) == :water

  claim land.wet_pieces(line, next.now)
    == land.wet_pieces(line, place.now) + if is_water { next.now - place.now } else { 0 }

  prove 0 <= place.now < next.now
  prove every piece in place.now..next.now { land.is_wet(line, piece) == is_water } by {
    piece_is_in_place(land, line, place, piece)
  }
}

proof fn piece_is_in_place(land: Land, line: Segment, place: Place, piece: Int) {
  require land.is_on(line, place), place.now <= piece < land.next_place(line, place).now
  claim land.is_wet(line, piece) == (land.ground_in(place.column, place.row) == :water)

  spec (i, n) = (2 * piece + 1, 2 * piece_count(line))
  prove every column: Int {
    every row: Int {
      land.touches(line, i, n, column, row) == (column == place.column and row == place.row)
    }
  } by {
    touches_in_ticks(land, line, i, n, column, row)
    inside_piece(land.across(line), column, piece, i, n)
    inside_piece(land.down(line), row, piece, i, n)
    if column != place.column { cells_in_order(land.across(line), place.column, column) }
    if row != place.row { cells_in_order(land.down(line), place.row, row) }
  }
}

proof fn inside_piece(axis: Axis, cell: Int, piece: Int, i: Int, n: Int) {
  require n > 0, piece * n < i * axis.ticks < (piece + 1) * n
  claim axis.is_in(cell, i, n) == (axis.enters(cell) <= piece < axis.leaves(cell))
}

// Between its ends, a piece touches the same cells as its middle does. So counting the pieces whose
// middles are wet measures the water exactly.
internal proof fn each_piece_is_in_one_cell(
  land: Land,
  line: Segment,
  piece: Int,
  i: Int,
  n: Int,
  column: Int,
  row: Int,
) {
  require land.has(line.a), 0 <= piece < piece_count(line), 0 <= i <= n
  require piece * n < i * piece_count(line) < (piece + 1) * n
  claim land.touches(line, i, n, column, row)
    == land.touches(line, 2 * piece + 1, 2 * piece_count(line), column, row)

  touches_in_ticks(land, line, i, n, column, row)
  touches_in_ticks(land, line, 2 * piece + 1, 2 * piece_count(line), column, row)
  inside_piece(land.across(line), column, piece, i, n)
  inside_piece(land.down(line), row, piece, i, n)
  inside_piece(land.across(line), column, piece, 2 * piece + 1, 2 * piece_count(line))
}

proof fn walk_saw_everything(land: Land, line: Segment, place: Place, steepest: Steepest) {
  require land.has(line.a), place.now >= piece_count(line), land.has_graded(line, place, steepest)
  claim every limit: Size { steepest.is_within(limit) == land.is_no_steeper(line, limit) } by {
    if steepest.is_within(limit) { all_was_gentle(land, line, place, limit) }
  }
}

proof fn all_was_gentle(land: Land, line: Segment, place: Place, limit: Int) {
  require land.has(line.a), place.now >= piece_count(line), land.was_gentle(line, place, limit)
  claim land.is_no_steeper(line, limit)

  prove every column: Int {
    every row: Int {
      every i: Int {
        every n: Int {
          if land.touches(line, i, n, column, row) { land.is_gentle(line, column, row, limit) }
        }
      }
    }
  } by {
    touched_cell_is_passed(land, line, i, n, column, row)
  }
}

spec fn place_of(x: Walk, y: Walk, now: Int) -> Place { Place { column: x.cell, row: y.cell, now } }

proof fn line_fits(dx: Int, dy: Int) {
  require dx.abs() < max_side, dy.abs() < max_side
  claim 2 <= 2 * max(dx.abs(), 1) * max(dy.abs(), 1) <= most_ticks
  claim 0 <= dx * dx + dy * dy <= most_ticks
}

proof fn water_fits(wet: Int, ticks: Int, length_squared: Int) {
  require 0 <= wet <= ticks <= most_ticks, 0 <= length_squared <= most_ticks
  claim 0 <= wet * wet * length_squared <= most_ticks * (ticks * ticks)
  claim wet * wet <= ticks * ticks <= most_ticks * most_ticks
}

proof fn rise_fits(rise: Int, dx: Int, dy: Int) {
  require 0 <= rise <= max_side * (dx.abs() + dy.abs())
  claim rise * rise <= most_ticks * (dx * dx + dy * dy)

  spec sum = dx.abs() + dy.abs()
  prove rise * rise <= max_side * max_side * (sum * sum)
}
