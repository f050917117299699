// The map that a town grows on, and exact measurements of the ground under a road.

part measures, walking, banks

import ./geometry { Point, Segment, max_side }

pub type Length = Int where 0 <= it <= 2 * max_side

// A slope, as the percent that the ground rises over a distance. 100 is 45 degrees.
pub type Grade = Int where 0 <= it <= max_side
pub type SignedGrade = Int where -max_side <= it <= max_side

// A `slope` is equally steep whichever way a road crosses it. A `tilt` says how fast the ground
// rises along x and along y, so a road can follow a hillside that it couldn't climb.
pub type Ground = water | slope(Grade) | tilt(SignedGrade, SignedGrade)

// Says whether ground is steeper than a limit in any direction.
internal fn Ground.is_steeper_than(self, limit: Grade) -> Bool {
  match self {
    :water => false
    :slope(grade) => grade > limit
    :tilt(x, y) => x * x + y * y > limit * limit
  }
}

// The density is of people, in any unit. The default options suit people per hectare.
pub type Density = Int where 0 <= it <= u32.max_value()

pub data Cell { density: Density = 0, ground: Ground = :slope(0) }

// A grid of square cells. The point (x, y) is in column x / cell_size and row y / cell_size. Each
// point stands for the unit square around it, so the edges of cells run halfway between points, and
// it's never in doubt which cell a junction is in.
pub type Land {
  pub readonly width: Int,
  pub readonly height: Int,
  pub readonly cell_size: Int,
  pub readonly columns: Int,
  pub readonly rows: Int,
  cells: List<Cell>,
} where 1 <= width <= max_side and 1 <= height <= max_side and 1 <= cell_size <= max_side
  claim @width == @columns * @cell_size and @height == @rows * @cell_size
  claim 1 <= @columns <= max_side and 1 <= @rows <= max_side and @cells.size == @columns * @rows

pub type LandError = empty | too_large

LandError is Shown {
  fn text(self) -> Text {
    match self {
      :empty => "a map's columns, rows and cell size must each be at least 1"
      :too_large => "a map can be at most {max_side} units on a side"
    }
  }
}

// Makes a map by calling `cell_at(column, row)` once for each cell.
pub fn Land.new(columns: Int, rows: Int, cell_size: Int, cell_at: fn(Int, Int) -> Cell) -> Land
    fails LandError {
  claim succeeds
    == (1 <= min(columns, rows) and 1 <= cell_size and max(columns, rows) * cell_size <= max_side)
  claim if succeeds {
    (result.columns, result.rows, result.cell_size) == (columns, rows, cell_size)
      and every row in 0..rows {
        every column in 0..columns {
          result.ground_in(column, row) == cell_at(column, row).ground
            and result.density_in(column, row) == cell_at(column, row).density
        }
      }
  }

  if min(columns, rows) < 1 or cell_size < 1 { fail :empty }
  if max(columns, rows) > max_side / cell_size { fail :too_large }

  cells = List.filled_by(columns * rows, i => cell_at(i % columns, i / columns))
  Land { width: columns * cell_size, height: rows * cell_size, cell_size, columns, rows, cells }
}

pub fn Land.has(self, point: Point) -> Bool { 0 <= point.x < @width and 0 <= point.y < @height }

// Returns the cell that a point is in, or none if it's off the map.
pub fn Land.cell_at(self, point: Point) -> Cell? {
  claim result?.density == @density_in(point.x.floor_div(@cell_size), point.y.floor_div(@cell_size))

  if @has(point) { @cell(point.x / @cell_size, point.y / @cell_size) } else { none }
}

pub fn Land.is_dry(self, point: Point) -> Bool {
  claim result == @has_dry_cell_at(point)

  @cell_at(point) is some(cell) and cell.ground is not :water
}

internal fn Land.cell(self, column: Int, row: Int) -> Cell {
  proved require 0 <= column < @columns, 0 <= row < @rows
  claim result.ground == @ground_in(column, row) and result.density == @density_in(column, row)

  @cells[row * @columns + column]
}

// The steepest grade along a road, and the total length of the water under it. Both are exact
// amounts rounded up, so rounding never lets a road past a limit. A road slips through water if it
// goes from one dry cell to another at a corner where two water cells touch.
pub data Survey { grade: Int, water: Int, slips_through_water: Bool = false }

// Follows a segment through each cell that it touches. Returns none if an end is off the map.
internal fn Land.survey(self, segment: Segment) -> Survey? {
  claim never panics
  claim (result is not none) == (@has(segment.a) and @has(segment.b))
  claim if result is some(found) { found.slips_through_water == @slips_through_water(segment) }
  claim if result is some(Survey { grade, water, .. }) {
    water >= 0 and every limit: Size {
      @is_no_steeper(segment, limit) == (grade <= limit)
        and @is_no_wetter(segment, limit) == (water <= limit)
    }
  }

  Segment { a, b } = segment
  if not (@has(a) and @has(b)) { return none }

  // Progress from a to b is counted in ticks, so that every edge of a cell falls on a whole tick.
  (dx, dy) = (b.x - a.x, b.y - a.y)
  ticks = 2 * max(dx.abs(), 1) * max(dy.abs(), 1)
  proof line_fits(dx, dy)
  var x = Walk.new(a.x, dx, @cell_size, ticks), y = Walk.new(a.y, dy, @cell_size, ticks)
  var now = 0, wet = 0, steepest = Steepest { dx, dy }, slips_through_water = false
  proof nothing_is_behind_the_start(self, segment, place_of(x, y, now), steepest)
  while now < ticks {
    // The walks are in the line's cell, and the grade and the water take in all that's behind it.
    invariant @is_on(segment, place_of(x, y, now))
      and @has_graded(segment, place_of(x, y, now), steepest)
    invariant x.follows(@across(segment)) and y.follows(@down(segment))
    invariant wet == @wet_pieces(segment, now) and 0 <= wet <= now
    invariant slips_through_water == @has_slipped(segment, now)
    decreases ticks - now

    spec (place, before) = (place_of(x, y, now), steepest)
    proof step_is_sound(self, segment, place)
    proof step_adds_water(self, segment, place)
    proof step_finds_slip(self, segment, place)
    next = min(min(x.next_edge, y.next_edge), ticks)
    ground = @cell(x.cell, y.cell).ground
    steepest.add(ground)
    if ground is :water { wet += next - now }

    // At a corner, the cells on both sides count, or a road could slip through a diagonal cliff.
    if x.next_edge == next and y.next_edge == next and next < ticks {
      one_side = @cell(x.cell + x.step, y.cell).ground
      other_side = @cell(x.cell, y.cell + y.step).ground
      steepest.add(one_side)
      steepest.add(other_side)
      if one_side is :water and other_side is :water and ground is not :water {
        if @cell(x.cell + x.step, y.cell + y.step).ground is not :water {
          slips_through_water = true
        }
      }
    }

    proof step_keeps_grade(self, segment, place, before, steepest)
    if x.next_edge == next { x.advance() }
    if y.next_edge == next { y.advance() }
    proof if dx != 0 { next_cell(@across(segment), place.column) }
    proof if dy != 0 { next_cell(@down(segment), place.row) }
    prove place_of(x, y, next) == @next_place(segment, place)
    now = next
  }

  proof walk_saw_everything(self, segment, place_of(x, y, now), steepest)
  proof walk_saw_every_slip(self, segment)
  proof water_fits(wet, ticks, dx * dx + dy * dy)
  water = root_rounded_up(i128(wet) * wet * a.distance_squared(b), i128(ticks) * ticks)
  Survey { grade: steepest.grade(), water, slips_through_water }
}

const most_ticks = 2 * max_side * max_side

// A segment's progress through the columns, or through the rows.
type Walk { cell: Int, step: Int, next_edge: Int, ticks_per_cell: Int }

fn Walk.new(start: Int, change: Int, cell_size: Int, ticks: Int) -> Walk {
  spec axis = Axis {
    start,
    change,
    cell_size,
    half_unit: ticks / (2 * max(change.abs(), 1)),
    ticks,
  }

  proved require axis.is_valid(),
    cell_size <= max_side,
    ticks <= most_ticks,
    change.abs() < max_side
  claim never panics
  claim 0 <= result.ticks_per_cell <= max_side * most_ticks
  claim result.follows(axis) and axis.enters(result.cell) < 0 < result.next_edge

  cell = start / cell_size
  if change == 0 {
    return Walk { cell, step: 0, next_edge: ticks, ticks_per_cell: 0 }
  }

  ticks_per_unit = ticks / change.abs()
  points_ahead = if change > 0 { cell_size - 1 - start % cell_size } else { start % cell_size }
  prove 0 <= points_ahead < cell_size and 0 <= ticks_per_unit <= most_ticks
  Walk {
    cell,
    step: change.sign(),
    next_edge: points_ahead * ticks_per_unit + ticks_per_unit / 2,
    ticks_per_cell: cell_size * ticks_per_unit,
  }
}

fn Walk.advance(edit self) {
  @cell += @step
  @next_edge += @ticks_per_cell
}

// The steepest ground so far along (dx, dy). `rise` is a tilt's grade times the length of (dx, dy),
// which is a whole number.
type Steepest { dx: Int, dy: Int, slope: Int = 0, rise: Int = 0 }
  claim @dx.abs() < max_side and @dy.abs() < max_side
  claim 0 <= @slope and 0 <= @rise <= max_side * (@dx.abs() + @dy.abs())

fn Steepest.add(edit self, ground: Ground) {
  claim @dx == old @dx and @dy == old @dy
  claim every limit: Size {
    @is_within(limit) == ((old self).is_within(limit) and is_gentle(ground, @dx, @dy, limit))
  }

  proof if ground is :tilt(x, y) { square_of_larger(@rise, x * @dx + y * @dy) }
  match ground {
    :water => {}  // A bridge's deck is level.
    :slope(grade) => @slope = max(@slope, grade)
    :tilt(x, y) => @rise = max(@rise, (x * @dx + y * @dy).abs())
  }
}

fn Steepest.grade(self) -> Int {
  claim result >= 0 and every limit: Size { (result <= limit) == @is_within(limit) }

  proof rise_fits(@rise, @dx, @dy)
  max(@slope, root_rounded_up(i128(@rise) * @rise, @dx * @dx + @dy * @dy))
}

// Returns the square root of a fraction, rounded up.
fn root_rounded_up(numerator: i128, denominator: i128) -> Int {
  proved require numerator == 0 or (numerator > 0 and denominator > 0), denominator >= 0
  proved require numerator <= most_ticks * denominator
  claim never panics
  claim result >= 0
  claim every limit: Size {
    (result <= limit) == (numerator <= limit * limit * denominator)
  }

  if numerator == 0 { 0 } else { Int((numerator - 1) / denominator).isqrt() + 1 }
}
