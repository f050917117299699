// Finds the people whom the town didn't reach as it grew, and where a road to them should begin.

import ./country_roads { CountryRoad }
import ./detours { Detours }
import ./geometry { Bounds, Point, Segment }
import ./land { Land }
import ./nearest { Place, Places }
import ./network { Network }
import ./options { Count, Options }
import ./reason { Reason }
import ./vector

// A village is a group of populated cells that lie side by side. The map is divided into squares
// this many blocks wide, and a group that's in several counts as a village in each.
const square_blocks = 8

// A village doesn't need a road of its own if there are streets within this many blocks.
const served_blocks = 3

// Each village gets a try from the nearest main road, and then one from the nearest road of any
// kind, since side streets may hem the first one in. Detours come after all of these tries.
data Try { village: Point, is_from_main_road: Bool }

// The map is also divided into plots, which are squares one block wide.
data Plot { column: Int, row: Int }

pub type Villages {
  // These are taken from the end, where the densest villages are.
  tries: List<Try>,
  options: Options,
  departures: Departures,
  detours: Detours,
  // The plots in which the ground has stopped a village's last try. Their other villages get none.
  given_up: Set<Plot> = Set(),
}

// Each road that's returned lowers this, taken in order. No map has more junctions than points.
pub spec fn Villages.work_left(self, land: Land) -> (Int, Int, Int) {
  (@tries.size, land.width * land.height - @detours.junctions_seen(), @detours.villages_left())
}

// Says that a network has at least the junctions and roads that have been seen so far.
pub spec fn Villages.are_within(self, network: Network) -> Bool {
  @departures.junctions_seen <= network.junctions.size
    and @departures.roads_seen <= network.roads.size
    and @detours.junctions_seen() <= network.junctions.size
}

pub fn Villages.new(land: Land, options: Options) -> Villages {
  claim every network: Network { result.are_within(network) }

  var found = find_villages(land, options)
  found.sort_by_int(village => village.density)
  tries = found.flat_map(village => {
    [false, true].map(is_from_main_road => Try { village: village.middle, is_from_main_road })
  })

  detours = Detours.new(land, options, served_blocks * options.block_size)
  Villages { tries, options, departures: Departures {}, detours }
}

data Village { middle: Point, density: Int }

fn find_villages(land: Land, options: Options) -> List<Village> {
  side = max(square_blocks * options.block_size / land.cell_size, 1)

  // These are the populated cells that aren't part of a village yet, a row at a time.
  var is_left = List.filled_by(land.columns * land.rows, i => {
    cell = land.cell(i % land.columns, i / land.columns)
    cell.ground is not :water and cell.density >= options.min_density
  })

  var found = List<Village>()
  for row in 0..land.rows {
    for column in 0..land.columns {
      if is_left[row * land.columns + column] {
        found.push(gather_village(land, Spot { column, row }, side, edit is_left))
      }
    }
  }

  found
}

data Spot { column: Int, row: Int }

// Takes the village that a cell is in out of `is_left`. It stays within its square of `side` cells.
fn gather_village(land: Land, first: Spot, side: Count, edit is_left: [Bool]) -> Village {
  proved require 0 <= first.column < land.columns, 0 <= first.row < land.rows
  proved require is_left.size == land.columns * land.rows

  (left, top) = (first.column - first.column % side, first.row - first.row % side)
  (right, bottom) = (min(left + side, land.columns), min(top + side, land.rows))
  var densest = village_at(land, first), waiting: List<Spot> = [first]
  is_left[first.row * land.columns + first.column] = false
  while waiting.pop() is some(Spot { column, row }) {
    decreases waiting.size + is_left.count(each => each)

    here = village_at(land, Spot { column, row })
    if here.density > densest.density { densest = here }
    for (x, y) in [(column - 1, row), (column + 1, row), (column, row - 1), (column, row + 1)] {
      if left <= x < right and top <= y < bottom and is_left[y * land.columns + x] {
        is_left[y * land.columns + x] = false
        waiting.push(Spot { column: x, row: y })
      }
    }
  }

  densest
}

fn village_at(land: Land, spot: Spot) -> Village {
  proved require 0 <= spot.column < land.columns, 0 <= spot.row < land.rows

  size = land.cell_size
  middle = Point { x: spot.column * size + size / 2, y: spot.row * size + size / 2 }
  Village { middle, density: land.cell(spot.column, spot.row).density }
}

// Returns the next road to try, or none once each village has a road or has no way left to it.
pub fn Villages.next_road(edit self, network: Network) -> CountryRoad? {
  proved require @are_within(network)
  claim @are_within(network)
  claim if result is some(road) { road.can_set_out(network) }
  claim @work_left(network.land) <= (old self).work_left(network.land)
  claim result is none or @work_left(network.land) < (old self).work_left(network.land)

  while @tries.pop() is some(Try { village, is_from_main_road }) {
    decreases @tries.size

    if @given_up.has(@plot_of(village)) {
      if not is_from_main_road { @detours.add_untried(village) }
    } else if not @is_served(village, network) {
      if not is_from_main_road { @detours.add(village) }
      @departures.catch_up(network)
      return CountryRoad.new(network, @departures.nearest(village, is_from_main_road), village)
    }
  }

  @detours.next(network)
}

// Takes note that a stretch of the road to a village was refused. If only other roads were in its
// way, a road to the next village may well get through.
pub fn Villages.note_refusal(edit self, village: Point, reason: Reason) {
  is_last_try = @tries.last()?.village != village
  if is_last_try and reason is :too_steep | :too_much_water { @given_up.add(@plot_of(village)) }
}

fn Villages.plot_of(self, village: Point) -> Plot {
  Plot { column: village.x / @options.block_size, row: village.y / @options.block_size }
}

// A road that only passes by on empty ground sprouts no streets, so it doesn't serve a village.
fn Villages.is_served(self, village: Point, network: Network) -> Bool {
  claim if network.junctions.has(village) { result }

  if network.has_junction_at(village) { return true }

  near = network.roads_near(vector.widened(Bounds { low: village, high: village }, @radius()))

  near.any(id => {
    Segment { a, b } = network.segment(id)
    @serves(a, village, network.land) or @serves(b, village, network.land)
  })
}

fn Villages.serves(self, junction: Point, village: Point, land: Land) -> Bool {
  is_among_people = @options.urban_share(land, junction) > 0.0
  vector.between(village, junction).length()
    < if is_among_people { @radius() } else { @options.reach() }
}

fn Villages.radius(self) -> F64 { F64(served_blocks * @options.block_size) }

// The junctions that a country road may set out from. They're only listed once one is needed.
type Departures {
  all: Places = Places.new(),
  on_main_roads: Places = Places.new(),
  junctions_seen: Size = 0,
  roads_seen: Size = 0,
}
  claim every place: Place {
    if @all.has(place) or @on_main_roads.has(place) { place.id < @junctions_seen }
  }

// A road that's split has its second half added as a new road, so old roads needn't be seen again.
fn Departures.catch_up(edit self, network: Network) {
  proved require @junctions_seen <= network.junctions.size, @roads_seen <= network.roads.size
  claim @junctions_seen == network.junctions.size and @roads_seen == network.roads.size

  for id in @junctions_seen..network.junctions.size {
    @all.add(Place { id, point: network.junctions[id] })
  }

  for road in network.roads[@roads_seen..] {
    if road.kind != :main { continue }
    for id in [road.from, road.to] {
      @on_main_roads.add(Place { id, point: network.junctions[id] })
    }
  }

  (@junctions_seen, @roads_seen) = (network.junctions.size, network.roads.size)
}

// The first main road sets out from the start.
fn Departures.nearest(self, village: Point, is_on_main_road: Bool) -> Size {
  claim result == 0 or result < @junctions_seen

  nearest = if is_on_main_road { @on_main_roads.nearest(village) } else { @all.nearest(village) }
  nearest?.id else 0
}
