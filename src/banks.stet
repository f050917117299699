// Proves that a survey finds each corner where a line slips through water, and that a line with no
// such corner and no water under it keeps to one bank.

part of land

// Says that a line has slipped through water by a tick.
spec fn Land.has_slipped(self, line: Segment, now: Int) -> Bool {
  opaque

  any column: Int {
    any row: Int {
      @slips_from(line, column, row) and @across(line).leaves(column) <= now
    }
  }
}

spec fn Land.slips_from(self, line: Segment, column: Int, row: Int) -> Bool {
  @is_pinched(line, column, row)
    and 0 < @across(line).leaves(column)
    and @across(line).leaves(column) == @down(line).leaves(row) < piece_count(line)
}

proof fn step_finds_slip(land: Land, line: Segment, place: Place) {
  require land.is_on(line, place), place.now < piece_count(line)

  spec next = land.next_place(line, place)

  claim land.has_slipped(line, next.now)
    == (land.has_slipped(line, place.now) or land.slips_from(line, place.column, place.row))

  prove every column: Int {
    every row: Int {
      if land.slips_from(line, column, row)
          and place.now < land.across(line).leaves(column) <= next.now {
        column == place.column and row == place.row
      }
    }
  } by {
    leaves_own_cell_first(land.across(line), place.column, column, place.now)
    leaves_own_cell_first(land.down(line), place.row, row, place.now)
  }
}

proof fn leaves_own_cell_first(axis: Axis, cell: Int, other: Int, now: Int) {
  require axis.is_valid(), axis.is_in_after(cell, now), now < axis.ticks
  claim if axis.change != 0 and now < axis.leaves(other) <= axis.leaves(cell) { other == cell }
}

proof fn walk_saw_every_slip(land: Land, line: Segment) {
  require land.has(line.a)
  claim land.has_slipped(line, piece_count(line)) == land.slips_through_water(line)

  spec (right, down) = ((line.b.x - line.a.x).sign(), (line.b.y - line.a.y).sign())
  prove every column: Int {
    every row: Int {
      if land.slips_from(line, column, row) { land.slips_through_water(line) }
    }
  } by {
    slip_is_real(land, line, column, row)
  }

  prove every column: Int {
    every row: Int {
      every i: Int {
        every n: Int {
          if land.touches(line, i, n, column, row)
              and land.touches(line, i, n, column + right, row + down)
              and land.is_pinched(line, column, row) {
            land.slips_from(line, column, row)
          }
        }
      }
    }
  } by {
    touches_in_ticks(land, line, i, n, column, row)
    touches_in_ticks(land, line, i, n, column + right, row + down)
    is_on_edge(land.across(line), column, i, n)
    is_on_edge(land.down(line), row, i, n)
  }
}

proof fn slip_is_real(land: Land, line: Segment, column: Int, row: Int) {
  require land.has(line.a), land.slips_from(line, column, row)
  claim land.slips_through_water(line)

  spec (x, y) = (land.across(line), land.down(line))
  spec (i, n) = (x.leaves(column), x.ticks)
  edge_is_in_both(x, column)
  edge_is_in_both(y, row)
  touches_in_ticks(land, line, i, n, column, row)
  touches_in_ticks(land, line, i, n, column + x.change.sign(), row + y.change.sign())
}

proof fn edge_is_in_both(axis: Axis, cell: Int) {
  require axis.is_valid(), axis.change != 0
  claim axis.is_in(cell, axis.leaves(cell), axis.ticks)
  claim axis.is_in(cell + axis.change.sign(), axis.leaves(cell), axis.ticks)
}

// A point that's in a cell and in the next is on the edge between them, so it's no end of the line.
proof fn is_on_edge(axis: Axis, cell: Int, i: Int, n: Int) {
  require axis.is_valid(), axis.change != 0, n > 0, 0 <= i <= n
  require axis.is_in(cell, i, n), axis.is_in(cell + axis.change.sign(), i, n)
  claim axis.leaves(cell) * n == i * axis.ticks and 0 < axis.leaves(cell) < axis.ticks

  ends_inside(axis, cell + axis.change.sign())
}

internal proof fn dry_line_keeps_to_its_bank(land: Land, line: Segment) {
  require land.has(line.a), land.has(line.b)
  claim if land.is_no_wetter(line, 0) and not land.slips_through_water(line) {
    land.are_on_one_bank(line.a, line.b)
  }

  if line.a == line.b or not land.is_no_wetter(line, 0) or land.slips_through_water(line) { return }

  spec start = Place { column: line.a.x / land.cell_size, row: line.a.y / land.cell_size, now: 0 }
  prove land.wet_pieces(line, piece_count(line)) == 0
  prove every part: Set<(Int, Int)> {
    if land.parts_no_bank(part) {
      part.has((start.column, start.row))
        == part.has((line.b.x / land.cell_size, line.b.y / land.cell_size))
    }
  } by {
    rest_keeps_to_bank(land, line, start, part)
  }
}

proof fn ends_in_own_cell(axis: Axis, cell: Int) {
  require axis.is_valid(), axis.start + axis.change >= 0, axis.is_in_after(cell, axis.ticks)
  claim cell == (axis.start + axis.change) / axis.cell_size
}

proof fn rest_keeps_to_bank(land: Land, line: Segment, place: Place, part: Set<(Int, Int)>) {
  require land.is_on(line, place), place.now < piece_count(line)
  require land.parts_no_bank(part), not land.slips_through_water(line)
  require every piece in 0..piece_count(line) { not land.is_wet(line, piece) }
  claim part.has((place.column, place.row))
    == part.has((line.b.x / land.cell_size, line.b.y / land.cell_size))
  decreases piece_count(line) - place.now

  spec next = land.next_place(line, place)
  if next.now == piece_count(line) {
    ends_in_own_cell(land.across(line), place.column)
    ends_in_own_cell(land.down(line), place.row)
  } else {
    step_is_sound(land, line, place)
    step_is_sound(land, line, next)
    piece_is_in_place(land, line, place, place.now)
    piece_is_in_place(land, line, next, next.now)
    if land.slips_from(line, place.column, place.row) {
      slip_is_real(land, line, place.column, place.row)
    }

    // At a corner, one of the cells beside it is dry, and links the two.
    neighbors_are_together(land, part, (place.column, place.row), (next.column, place.row))
    neighbors_are_together(land, part, (next.column, place.row), (next.column, next.row))
    neighbors_are_together(land, part, (place.column, place.row), (place.column, next.row))
    neighbors_are_together(land, part, (place.column, next.row), (next.column, next.row))
    rest_keeps_to_bank(land, line, next, part)
  }
}

proof fn neighbors_are_together(land: Land, part: Set<(Int, Int)>, a: (Int, Int), b: (Int, Int)) {
  require land.parts_no_bank(part), (a.0 - b.0).abs() + (a.1 - b.1).abs() <= 1
  claim land.keeps_together(part, a, b)
}
