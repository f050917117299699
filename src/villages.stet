// Finds the people whom the town didn't reach as it grew, and where a road to them should begin.

import ./geometry { Bounds, Point, Segment }
import ./land { Land }
import ./network { Network }
import ./options { Options }
import ./vector

// The map is divided into squares this many blocks wide, and each has at most one village.
const square_blocks = 8

// A village doesn't need a road of its own if there are streets within this many blocks.
const served_blocks = 3

// A country road that's wanted, from a junction to the middle of a village.
pub data Link { from: Size, village: Point }

// Each village gets a try from the nearest main road, and then one from the nearest road of any
// kind, since side streets may hem the first one in.
data Try { village: Point, is_from_main_road: Bool }

// The tries are taken from the end, where the densest villages are.
pub type Villages { tries: List<Try>, options: Options }

pub spec fn Villages.tries_left(self) -> Int { @tries.size }

pub fn Villages.new(land: Land, options: Options) -> Villages {
  side = max(square_blocks * options.block_size / land.cell_size, 1)
  var found = List<Village>()
  for top in 0..land.rows by side {
    for left in 0..land.columns by side {
      village = densest_dry_cell(land, left, top, side) else continue
      if village.density >= options.min_density { found.push(village) }
    }
  }

  found.sort_by_int(village => village.density)
  tries = found.flat_map(village => {
    [false, true].map(is_from_main_road => Try { village: village.middle, is_from_main_road })
  })

  Villages { tries, options }
}

data Village { middle: Point, density: Int }

fn densest_dry_cell(land: Land, left: Size, top: Size, side: Size) -> Village? {
  var best: Village? = none
  for row in top..min(top + side, land.rows) {
    for column in left..min(left + side, land.columns) {
      cell = land.cell(column, row)
      if cell.ground is not :water and cell.density > (best?.density else 0) {
        size = land.cell_size
        middle = Point { x: column * size + size / 2, y: row * size + size / 2 }
        best = Village { middle, density: cell.density }
      }
    }
  }

  best
}

// Returns the next road to try, or none once each village has a road or has used up its tries.
pub fn Villages.next_link(edit self, network: Network) -> Link? {
  claim if result is some(link) {
    link.from < network.junctions.size and network.junctions[link.from] != link.village
  }

  claim @tries_left() <= (old self).tries_left() - if result is none { 0 } else { 1 }

  while @tries.pop() is some(Try { village, is_from_main_road }) {
    decreases @tries.size

    if not @is_served(village, network) {
      return Link { from: nearest_junction(network, village, is_from_main_road), village }
    }
  }

  none
}

// A road that only passes by on empty ground sprouts no streets, so it doesn't serve a village.
fn Villages.is_served(self, village: Point, network: Network) -> Bool {
  claim if village == network.junctions[0]
      or any road in network.roads { network.junctions[road.to] == village } {
    result
  }

  if village == network.junctions[0] { return true }

  near = network.roads_near(vector.widened(Bounds { low: village, high: village }, @radius()))

  near.any(id => {
    Segment { a, b } = network.segment(id)
    @serves(a, village, network.land) or @serves(b, village, network.land)
  })
}

fn Villages.serves(self, junction: Point, village: Point, land: Land) -> Bool {
  claim if junction == village { result }

  is_among_people = @options.urban_share(land, junction) > 0.0
  vector.between(village, junction).length()
    < if is_among_people { @radius() } else { @options.reach() }
}

fn Villages.radius(self) -> F64 { F64(served_blocks * @options.block_size) }

fn nearest_junction(network: Network, point: Point, is_on_main_road: Bool) -> Size {
  claim result == 0 or any road in network.roads { road.to == result }

  // Every junction but the start is the far end of some road.
  var nearest: Size = 0, least = point.distance_squared(network.junctions[0])
  for road in network.roads {
    if is_on_main_road and road.kind != :main { continue }
    distance = point.distance_squared(network.junctions[road.to])
    if distance < least { (nearest, least) = (road.to, distance) }
  }

  nearest
}
