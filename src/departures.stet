// The junctions that a country road may set out from. They're only listed once one is needed.

import ./geometry { Point }
import ./nearest { Place, Places }
import ./network { Network }

pub type Departures {
  all: Places = Places.new(),
  on_main_roads: Places = Places.new(),
  pub readonly junctions_seen: Size = 0,
  pub readonly roads_seen: Size = 0,
}
  claim every place: Place {
    if @all.has(place) or @on_main_roads.has(place) { place.id < @junctions_seen }
  }

pub fn Departures.new() -> Departures {
  claim result.junctions_seen == 0 and result.roads_seen == 0

  Departures {}
}

// A road that's split has its second half added as a new road, so old roads needn't be seen again.
pub fn Departures.catch_up(edit self, network: Network) {
  proved require @junctions_seen <= network.junctions.size, @roads_seen <= network.roads.size
  claim @junctions_seen == network.junctions.size and @roads_seen == network.roads.size

  for id in @junctions_seen..network.junctions.size {
    @all.add(Place { id, point: network.junctions[id] })
  }

  for road in network.roads[@roads_seen..] {
    if road.kind != :main { continue }
    for id in [road.from, road.to] {
      @on_main_roads.add(Place { id, point: network.junctions[id] })
    }
  }

  (@junctions_seen, @roads_seen) = (network.junctions.size, network.roads.size)
}

// The first main road sets out from the start.
pub fn Departures.nearest(self, village: Point, is_on_main_road: Bool) -> Size {
  claim result == 0 or result < @junctions_seen

  nearest = if is_on_main_road { @on_main_roads.nearest(village) } else { @all.nearest(village) }
  nearest?.id else 0
}
