import random
import ./land { Cell, Land }
import ./network { End, Limits }
import /tests/model { at }

test "a country road sets out from the nearest junction, as roads are added and split" (seed: Int) {
  land = Land.new(1, 1, 100, (_, _) => Cell {})
  var rng = random.new(seed), network = Network.new(land, Limits {}, at(50, 50), 10)
  var departures = Departures.new()
  _ = network.build(0, :open(at(60, 50)), :main)
  for _ in 0..200 {
    point = at(rng.below(100), rng.below(100))
    end: End = if rng.chance(0.5) {
      :open(point)
    } else {
      :road(rng.below(network.roads.size), point)
    }

    from = rng.below(network.junctions.size)
    _ = network.build(from, end, if rng.chance(0.3) { :main } else { :side }) catch :blocked {
      continue
    }

    if rng.chance(0.5) { continue }

    departures.catch_up(network)
    village = at(rng.below(100), rng.below(100))
    for is_on_main_road in [false, true] {
      ends = network.roads
        .filter(road => road.kind == :main or not is_on_main_road)
        .flat_map(road => [road.from, road.to])
      found = departures.nearest(village, is_on_main_road)
      expect ends.has(found)
      expect ends.map(id => village.distance_squared(network.junctions[id])).min()
        == village.distance_squared(network.junctions[found])
    }
  }
}
