// Decides which village gets a country road next, once the town has stopped growing. Villages take
// their tries one after another, densest first, and detours come after all of those.

import ./country_roads { CountryRoad }
import ./departures { Departures }
import ./detours { Detours }
import ./geometry { Bounds, Point, Segment }
import ./land { Land }
import ./network { Network }
import ./options { Options }
import ./reason { Reason }
import ./routes { Goal }
import ./vector
import ./villages { find_villages }

// A village doesn't need a road of its own if there are streets within this many blocks.
const served_blocks = 3

// A country road that heads straight for a village. The first sets out from the nearest main road,
// and the last from the nearest road of any kind, since side streets may hem the first one in. A
// village gets neither once it has streets near, or its plot has been given up.
type Try = first(Point) | last(Point)

// Plots are squares one block wide. The ground that stops the road to one village would most likely
// stop those to the others in its plot.
data Plot { column: Int, row: Int }

pub type Countryside {
  options: Options,
  // The villages that haven't had their turn. They're taken from the end, where the densest are.
  waiting: List<Point>,
  // The try that's being built, or none before the first and during the detours.
  current: Try? = none,
  // The plots in which the ground has stopped a village's last try.
  given_up: Set<Plot> = Set(),
  departures: Departures,
  detours: Detours,
}

spec fn Countryside.tries_left(self) -> Int {
  2 * @waiting.size + if @current is some(:first(_)) { 1 } else { 0 }
}

// Each road that's returned lowers this, taken in order. No map has more junctions than points.
pub spec fn Countryside.work_left(self, land: Land) -> (Int, Int, Int) {
  (@tries_left(), land.width * land.height - @detours.junctions_seen(), @detours.goals_left())
}

// Says that a network has at least the junctions and roads that have been seen so far.
pub spec fn Countryside.is_within(self, network: Network) -> Bool {
  @departures.junctions_seen <= network.junctions.size
    and @departures.roads_seen <= network.roads.size
    and @detours.junctions_seen() <= network.junctions.size
}

pub fn Countryside.new(land: Land, options: Options) -> Countryside {
  claim every network: Network { result.is_within(network) }

  var villages = find_villages(land, options)
  villages.sort_by_int(village => village.density)
  Countryside {
    options,
    waiting: villages.map(village => village.middle),
    departures: Departures.new(),
    detours: Detours.new(land, options, served_blocks * options.block_size),
  }
}

// Returns the next road to build, or none once each village has a road or has no way left to it.
pub fn Countryside.next_road(edit self, network: Network) -> CountryRoad? {
  proved require @is_within(network)
  claim @is_within(network)
  claim if result is some(road) { road.can_set_out(network) }
  claim @work_left(network.land) <= (old self).work_left(network.land)
  claim result is none or @work_left(network.land) < (old self).work_left(network.land)

  @move_to_next_try(network)
  (village, is_from_main_road) = match @current {
    some(:first(village)) => (village, true)
    some(:last(village)) => (village, false)
    none => return @detours.next(network)
  }

  @departures.catch_up(network)
  CountryRoad.new(network, @departures.nearest(village, is_from_main_road), village)
}

// A village that has run out of tries, or gets none because of its plot, may yet need a detour.
fn Countryside.move_to_next_try(edit self, network: Network) {
  claim @detours.junctions_seen() == (old self).detours.junctions_seen()
  claim if @current is some(:first(village) | :last(village)) { not network.junctions.has(village) }
  claim @tries_left() < (old self).tries_left()
    or (@current is none
      and @tries_left() == (old self).tries_left()
      and identical(@detours, old @detours))

  if @current.take() is some(:first(village)) and not @has_streets_near(village, network) {
    @current = :last(village)
    @detours.add(Goal { village, effort: :thorough })
    return
  }

  while @waiting.pop() is some(village) {
    decreases @waiting.size

    if @given_up.has(@plot_of(village)) {
      // There may be hundreds of these in a block, and most have no way.
      @detours.add(Goal { village, effort: :quick })
    } else if not @has_streets_near(village, network) {
      @current = :first(village)
      return
    }
  }
}

// Takes note that a stretch of the latest road was refused. Only a last try gives up its plot,
// since it may get past what stopped the first. And only the ground does, since if other roads were
// in the way, a road to the next village may well get through.
pub fn Countryside.note_refusal(edit self, reason: Reason) {
  if @current is some(:last(village)) and reason is :too_steep | :too_much_water {
    @given_up.add(@plot_of(village))
  }
}

fn Countryside.plot_of(self, village: Point) -> Plot {
  Plot { column: village.x / @options.block_size, row: village.y / @options.block_size }
}

// A road that only passes by on empty ground sprouts no streets, so it doesn't serve a village.
// That makes this harder to meet than `Detours.has_junction_near`, for which any junction will do.
fn Countryside.has_streets_near(self, village: Point, network: Network) -> Bool {
  claim if network.junctions.has(village) { result }

  if network.has_junction_at(village) { return true }

  near = network.roads_near(vector.widened(Bounds { low: village, high: village }, @radius()))

  near.any(id => {
    Segment { a, b } = network.segment(id)
    @serves(a, village, network.land) or @serves(b, village, network.land)
  })
}

fn Countryside.serves(self, junction: Point, village: Point, land: Land) -> Bool {
  is_among_people = @options.urban_share(land, junction) > 0.0
  vector.between(village, junction).length()
    < if is_among_people { @radius() } else { @options.reach() }
}

fn Countryside.radius(self) -> F64 { F64(served_blocks * @options.block_size) }
