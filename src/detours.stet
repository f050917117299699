// Finds ways round obstacles, to the villages that country roads couldn't head straight for.

import ./geometry { Point }
import ./land { Land }
import ./network { Network }
import ./options { Options }
import ./routes { Radius, Route, Router }

pub data Detour { village: Point, route: Route }

// A village is reached once it has a junction less than `radius` away.
pub type Detours {
  router: Router,
  radius: Radius,
  villages: Deque<Point> = Deque(),
  // This one is looked at again, in case other roads got in the way of its detour.
  latest: Point? = none,
}

pub fn Detours.new(land: Land, options: Options, radius: Radius) -> Detours {
  Detours { router: Router.new(land, options), radius }
}

pub fn Detours.add(edit self, village: Point) { @villages.push_back(village) }

// Returns the next detour to build, or none if there's no way to any village that isn't reached.
pub fn Detours.next(edit self, network: Network) -> Detour? {
  if @villages.is_empty() and @latest is none { return none }

  if @router.junctions_seen() < network.junctions.size { @catch_up(network) }
  while @villages.pop_front() is some(village) {
    if @router.has_junction_near(network, village, @radius) { continue }
    route = @router.search(network, village, @radius) else continue
    @latest = village
    return Detour { village, route }
  }

  none
}

fn Detours.catch_up(edit self, network: Network) {
  if @latest.take() is some(village) { @villages.push_front(village) }
  for _ in @router.junctions_seen()..network.junctions.size {
    for village in @router.add_junction(network) { @villages.push_back(village) }
  }
}
