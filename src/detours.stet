// Finds ways round obstacles, to the villages that country roads couldn't head straight for.

import ./country_roads { CountryRoad }
import ./geometry { Point }
import ./land { Land }
import ./network { Network }
import ./options { Options }
import ./routes { Goal, Radius, Router }

// A village is reached once it has a junction less than `radius` away.
pub type Detours {
  router: Router,
  radius: Radius,
  goals: Deque<Goal> = Deque(),
  // This one is looked at again, in case other roads got in the way of its detour.
  latest: Goal? = none,
}

pub spec fn Detours.junctions_seen(self) -> Int { @router.junctions_seen() }

pub spec fn Detours.goals_left(self) -> Int { @goals.size }

// Says that some work has been used up since before. Only a new junction brings a goal back.
pub spec fn Detours.is_further_than(self, before: Detours) -> Bool {
  @junctions_seen() > before.junctions_seen()
    or (@junctions_seen() == before.junctions_seen() and @goals_left() < before.goals_left())
}

pub fn Detours.new(land: Land, options: Options, radius: Radius) -> Detours {
  claim result.junctions_seen() == 0

  Detours { router: Router.new(land, options), radius }
}

pub fn Detours.add(edit self, goal: Goal) {
  claim @junctions_seen() == (old self).junctions_seen()

  @goals.push_back(goal)
}

// Returns the next detour to build, or none if there's no way to any village that isn't reached.
pub fn Detours.next(edit self, network: Network) -> CountryRoad? {
  proved require @junctions_seen() <= network.junctions.size
  claim @junctions_seen() <= network.junctions.size
  claim if result is some(road) {
    road.origin < network.junctions.size and not network.junctions.has(road.village)
  }

  claim @is_further_than(old self)
    or (result is none
      and @junctions_seen() == (old self).junctions_seen()
      and @goals_left() == (old self).goals_left())

  // Most towns need no detour, and then their junctions are never listed.
  if @goals.is_empty() and @latest is none { return none }

  if @router.junctions_seen() < network.junctions.size { @catch_up(network) }
  while @goals.pop_front() is some(goal) {
    decreases @goals.size

    if @has_junction_near(goal.village, network) { continue }
    road = @router.search(network, goal, @radius) else continue
    @latest = goal
    return road
  }

  none
}

fn Detours.catch_up(edit self, network: Network) {
  proved require @junctions_seen() <= network.junctions.size
  claim @junctions_seen() == network.junctions.size

  if @latest.take() is some(goal) { @goals.push_front(goal) }
  for id in @router.junctions_seen()..network.junctions.size {
    invariant @junctions_seen() == id

    for goal in @router.add_junction(network) { @goals.push_back(goal) }
  }
}

fn Detours.has_junction_near(self, village: Point, network: Network) -> Bool {
  proved require @junctions_seen() <= network.junctions.size
  claim if network.junctions.has(village) { result }

  network.has_junction_at(village) or @router.has_junction_near(network, village, @radius)
}
