// Finds ways round obstacles, to the villages that country roads couldn't head straight for.

import ./country_roads { CountryRoad }
import ./geometry { Point }
import ./land { Land }
import ./network { Network }
import ./options { Options }
import ./routes { Radius, Router }

// A village is reached once it has a junction less than `radius` away.
pub type Detours {
  router: Router,
  radius: Radius,
  villages: Deque<Point> = Deque(),
  // This one is looked at again, in case other roads got in the way of its detour.
  latest: Point? = none,
  // The villages that had no country road. There may be hundreds in a block, and most have no way.
  untried: Set<Point> = Set(),
}

pub spec fn Detours.junctions_seen(self) -> Int { @router.junctions_seen() }

pub spec fn Detours.villages_left(self) -> Int { @villages.size }

// Says that some work has been used up since before. Only a new junction brings a village back.
pub spec fn Detours.is_further_than(self, before: Detours) -> Bool {
  @junctions_seen() > before.junctions_seen()
    or (@junctions_seen() == before.junctions_seen() and @villages_left() < before.villages_left())
}

pub fn Detours.new(land: Land, options: Options, radius: Radius) -> Detours {
  claim result.junctions_seen() == 0

  Detours { router: Router.new(land, options), radius }
}

pub fn Detours.add(edit self, village: Point) {
  claim @junctions_seen() == (old self).junctions_seen()

  @villages.push_back(village)
}

pub fn Detours.add_untried(edit self, village: Point) {
  claim @junctions_seen() == (old self).junctions_seen()

  @untried.add(village)
  @add(village)
}

// Returns the next detour to build, or none if there's no way to any village that isn't reached.
pub fn Detours.next(edit self, network: Network) -> CountryRoad? {
  proved require @junctions_seen() <= network.junctions.size
  claim @junctions_seen() <= network.junctions.size
  claim if result is some(road) {
    road.origin < network.junctions.size and not network.junctions.has(road.village)
  }

  claim @is_further_than(old self)
    or (result is none
      and @junctions_seen() == (old self).junctions_seen()
      and @villages_left() == (old self).villages_left())

  // Most towns need no detour, and then their junctions are never listed.
  if @villages.is_empty() and @latest is none { return none }

  if @router.junctions_seen() < network.junctions.size { @catch_up(network) }
  while @villages.pop_front() is some(village) {
    decreases @villages.size

    if @has_junction_near(village, network) { continue }
    if @untried.has(village) and @router.is_cut_off(network, village, @radius) { continue }
    road = @router.search(network, village, @radius) else continue
    @latest = village
    return road
  }

  none
}

fn Detours.catch_up(edit self, network: Network) {
  proved require @junctions_seen() <= network.junctions.size
  claim @junctions_seen() == network.junctions.size

  if @latest.take() is some(village) { @villages.push_front(village) }
  for id in @router.junctions_seen()..network.junctions.size {
    invariant @junctions_seen() == id

    for village in @router.add_junction(network) { @villages.push_back(village) }
  }
}

fn Detours.has_junction_near(self, village: Point, network: Network) -> Bool {
  proved require @junctions_seen() <= network.junctions.size
  claim if network.junctions.has(village) { result }

  network.has_junction_at(village) or @router.has_junction_near(network, village, @radius)
}
