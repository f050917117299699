// Finds the villages on a map.

import ./geometry { Point }
import ./land { Land }
import ./options { Count, Options }

// A village is a group of populated cells that lie side by side. The map is divided into squares
// this many blocks wide, and a group that's in several counts as a village in each.
const square_blocks = 8

// A village is known by its densest cell, and these are that cell's.
pub data Village { middle: Point, density: Int }

pub fn find_villages(land: Land, options: Options) -> List<Village> {
  side = max(square_blocks * options.block_size / land.cell_size, 1)

  // These are the populated cells that aren't part of a village yet, a row at a time.
  var is_left = List.filled_by(land.columns * land.rows, i => {
    cell = land.cell(i % land.columns, i / land.columns)
    cell.ground is not :water and cell.density >= options.min_density
  })

  var found = List<Village>()
  for row in 0..land.rows {
    for column in 0..land.columns {
      if is_left[row * land.columns + column] {
        found.push(gather_village(land, Spot { column, row }, side, edit is_left))
      }
    }
  }

  found
}

data Spot { column: Int, row: Int }

// Takes the village that a cell is in out of `is_left`. It stays within its square of `side` cells.
fn gather_village(land: Land, first: Spot, side: Count, edit is_left: [Bool]) -> Village {
  proved require 0 <= first.column < land.columns, 0 <= first.row < land.rows
  proved require is_left.size == land.columns * land.rows

  (left, top) = (first.column - first.column % side, first.row - first.row % side)
  (right, bottom) = (min(left + side, land.columns), min(top + side, land.rows))
  var densest = village_at(land, first), waiting: List<Spot> = [first]
  is_left[first.row * land.columns + first.column] = false
  while waiting.pop() is some(Spot { column, row }) {
    decreases waiting.size + is_left.count(each => each)

    here = village_at(land, Spot { column, row })
    if here.density > densest.density { densest = here }
    for (x, y) in [(column - 1, row), (column + 1, row), (column, row - 1), (column, row + 1)] {
      if left <= x < right and top <= y < bottom and is_left[y * land.columns + x] {
        is_left[y * land.columns + x] = false
        waiting.push(Spot { column: x, row: y })
      }
    }
  }

  densest
}

fn village_at(land: Land, spot: Spot) -> Village {
  proved require 0 <= spot.column < land.columns, 0 <= spot.row < land.rows

  size = land.cell_size
  middle = Point { x: spot.column * size + size / 2, y: spot.row * size + size / 2 }
  Village { middle, density: land.cell(spot.column, spot.row).density }
}
