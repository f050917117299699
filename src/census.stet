// Says how strongly people draw a main road in each direction.

import ./geometry { Bounds, Point, max_side }
import ./land { Land }
import ./options { Count }
import ./vector { Vector }

// The angle between neighboring lines of sight. With the next two constants, it leaves no gaps
// between the squares that are sampled, so even a village of one cell is seen.
pub const degrees_between_looks = 15.0
const distance_growth = 1.3
const sample_radius_per_distance = 0.25

// Each sample counts for this much of the one before it.
const fading = 0.75

// `totals` has an entry for each corner of the grid, with the sum of all the cells before it in
// both directions. Any rectangle's sum then takes four lookups.
pub type Census { land: read Land, sight: Int, totals: List<i128> }
  claim @totals.size == (@land.columns + 1) * (@land.rows + 1)
  claim every total in @totals { 0 <= total <= @land.rows * most_in_row }

const most_in_row = max_side * Int(u32.max_value())

// Leaves out people who are too sparse for a road, or in the water. A cell counts for no more than
// `highest`, or every road would circle the busiest spot.
pub fn Census.new(land: Land, lowest: Count, highest: Count, sight: Int) -> Census {
  stride = land.columns + 1
  var totals = List.filled(stride * (land.rows + 1), i128(0))
  for row in 0..land.rows {
    invariant every total in totals { 0 <= total <= row * most_in_row }

    var in_row = 0
    for column in 0..land.columns {
      invariant totals.size == stride * (land.rows + 1) and 0 <= in_row <= column * u32.max_value()

      cell = land.cell(column, row)
      if cell.density >= lowest and cell.ground is not :water {
        in_row += min(cell.density, highest)
      }

      totals[(row + 1) * stride + column + 1] = totals[row * stride + column + 1] + in_row
    }
  }

  Census { land, sight, totals }
}

// Adds up the density along a line of sight, from `nearest` away to as far as a road can see. It's
// zero only if nobody lives that way.
pub fn Census.pull(self, from: Point, heading: Vector, nearest: F64) -> F64 {
  require nearest >= 1.0

  farthest = F64(min(@sight, @land.width + @land.height))
  var pull = 0.0, weight = 1.0, distance = nearest
  spec var samples = 0
  while distance <= farthest {
    invariant 0 <= samples <= 8 * max_side and distance >= 1.0 + 0.25 * F64(samples)
    decreases 8 * max_side - samples

    spec samples += 1
    center = vector.step(from, heading, distance)
    square =
      vector.widened(Bounds { low: center, high: center }, distance * sample_radius_per_distance)
    pull += weight * @mean_density(square)
    weight *= fading
    distance *= distance_growth
  }

  pull
}

// Averages the cells that a rectangle touches. Nobody lives off the map.
fn Census.mean_density(self, bounds: Bounds) -> F64 {
  size = @land.cell_size
  (left, right) = (bounds.low.x.floor_div(size), bounds.high.x.floor_div(size) + 1)
  (top, bottom) = (bounds.low.y.floor_div(size), bounds.high.y.floor_div(size) + 1)
  total = @total_before(right, bottom)
    - @total_before(left, bottom)
    - @total_before(right, top)
    + @total_before(left, top)

  F64(total) / F64((right - left) * (bottom - top))
}

fn Census.total_before(self, column: Int, row: Int) -> i128 {
  @totals[row.clamp(0, @land.rows) * (@land.columns + 1) + column.clamp(0, @land.columns)]
}
