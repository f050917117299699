// What a user can choose about a town.

import ./geometry { Point, max_side }
import ./land { Density, Grade, Land }
import ./network { Limits }
import ./style { Style }

pub type BlockSize = Int where 1 <= it <= max_side
pub type Count = Int where it >= 1

pub data Options {
  style: Style = :grid(0.0),
  limits: Limits = Limits {},
  // The length of a stretch as it's proposed, and so the side of a typical block.
  block_size: BlockSize = 80,
  // About how many stretches a main road runs before another branches off it.
  main_spacing: Count = 8,
  // Ground with fewer people than this counts as empty.
  min_density: Count = 1,
  // With this many people, every block is built. With fewer, side streets thin out.
  urban_density: Count = 50,
  max_junctions: Count? = none,
}

// Returns the density at a point as a share of the urban density. It's 0 for empty ground.
internal fn Options.urban_share(self, land: Land, point: Point) -> F64 {
  claim (result > 0.0) == (land.cell_at(point) is some(cell) and cell.density >= @min_density)

  if land.cell_at(point) is some(cell) and cell.density >= @min_density {
    F64(cell.density) / F64(@urban_density)
  } else {
    0.0
  }
}

internal fn Options.is_full(self, junction_count: Size) -> Bool {
  @max_junctions is some(most) and junction_count >= most
}

// How far a stretch goes out of its way to meet a road. No stretch is built shorter than this.
internal fn Options.reach(self) -> F64 { 0.4 * F64(@block_size) }

pub type Frontage = Int where it >= 6
pub type Depth = Int where it >= 4
pub type Setback = Int where it >= 2

pub data LotOptions {
  // The least length of road that each site has to itself.
  frontage: Frontage = 16,
  depth: Depth = 24,
  // How far a site is from its road, and how much of each end of a road has no sites.
  setback: Setback = 6,
  // The steepest ground that a lot may touch, in any direction.
  max_grade: Grade = 25,
  // A lot has to touch a cell with this many people.
  min_density: Density = 1,
  // Whether a street's numbers begin a new hundred at each junction of three or more roads.
  by_the_hundred: Bool = false,
}

// A user may give any setback, however large. But the search for roads near a site reaches that far
// around it, and has to stay within a Coordinate's range, so the steps that try a site need this.
// It rules nothing out, since a road only has sites if it's over twice as long as the setback.
internal spec fn LotOptions.setback_fits_a_map(self) -> Bool { @setback <= max_side }
