// The points that a search for a way round obstacles looks at, and the open ground between them.

import ./geometry { Bounds, Coordinate, Point, Segment, max_side }
import ./land { Grade, Ground, Land }
import ./options { BlockSize }

// The points are where lines cross. The lines are half a block apart, so any strip that's two
// blocks wide has a chain of points along it. But a cell that's wider than a block has only two
// lines each way, just inside its edges. That's where a short way turns, and it limits the points
// to 4 a cell.
pub type Lattice { short_gap: Gap, pub readonly long_gap: Gap }

type Gap = Int where 1 <= it <= max_side

pub fn Lattice.new(land: Land, block_size: BlockSize) -> Lattice {
  short_gap = (block_size + 1) / 2
  Lattice { short_gap, long_gap: max(land.cell_size - short_gap, short_gap) }
}

// Returns the last line that's at or before a coordinate, with the one on each side of it.
fn Lattice.lines_around(self, at: Coordinate) -> [Int; 3] {
  claim result[0] < result[1] <= at < result[2]
  claim every line in result { (line - at).abs() <= 2 * max_side }

  period = @long_gap + @short_gap
  offset = (at - @short_gap / 2).floor_mod(period)
  first = at - offset
  if offset < @long_gap {
    [first - @short_gap, first, first + @long_gap]
  } else {
    [first, first + @long_gap, first + period]
  }
}

// Lists the lines of a map's width or height that are within a distance of a coordinate.
pub fn Lattice.lines_near(self, at: Coordinate, distance: Int, side: Gap) -> List<Coordinate> {
  proved require 0 <= distance <= 4 * max_side

  var lines = List<Coordinate>(), line = @lines_around(max(at - distance, 0) - 1)[2]
  while line <= min(at + distance, side - 1) {
    decreases side - line

    lines.push(line)
    line = @lines_around(line)[2]
  }

  lines
}

pub fn Lattice.has(self, point: Point) -> Bool {
  @lines_around(point.x)[1] == point.x and @lines_around(point.y)[1] == point.y
}

// Lists the lattice's points around any point, except those too near to be a stretch away.
pub fn Lattice.neighbors(self, land: Land, point: Point) -> List<Point> {
  var found = List<Point>()
  found.reserve(9)
  for y in @lines_around(point.y) {
    for x in @lines_around(point.x) {
      is_apart = max((x - point.x).abs(), (y - point.y).abs()) >= @short_gap
      if is_apart and 0 <= x < land.width and 0 <= y < land.height { found.push(Point { x, y }) }
    }
  }

  found
}

// Says whether all the ground is open in the rectangle around a line, and for a quarter of a block
// beyond it. Then any road in that rectangle is allowed, however its ends are rounded.
pub fn Lattice.is_open(self, land: Land, line: Segment, max_grade: Grade) -> Bool {
  claim if result { land.has(line.a) and land.has(line.b) }

  Bounds { low, high } = line.bounds()
  margin = (@short_gap - 1) / 2
  (left, right) = (low.x - margin, high.x + margin)
  (top, bottom) = (low.y - margin, high.y + margin)
  if left < 0 or top < 0 or right >= land.width or bottom >= land.height { return false }

  for row in top / land.cell_size..bottom / land.cell_size + 1 {
    for column in left / land.cell_size..right / land.cell_size + 1 {
      if not is_open(land.cell(column, row).ground, max_grade) { return false }
    }
  }

  true
}

// Open ground is dry, and within the slope limit whichever way it's crossed.
fn is_open(ground: Ground, max_grade: Grade) -> Bool {
  ground is not :water and not ground.is_steeper_than(max_grade)
}
