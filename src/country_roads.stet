// A main road that's bound for a village, and how it's getting on.

import ./geometry { Point }
import ./network { Network }
import ./vector

// A country road ends once this many stretches in a row have got it no nearer to its village.
const patience = 8

pub type CountryRoad {
  // The junction that it set out from.
  pub readonly origin: Size,
  // The middle of its village's densest cell.
  pub readonly village: Point,
  // Where each stretch that's left of its detour should end. With none, it heads for the village.
  pub readonly stops: Deque<Point>,
  pub readonly has_arrived: Bool = false,
  // The square of the nearest that it has been to the village.
  least_distance_squared: Int,
  // It gives up after this many more stretches, unless one gets it nearer than that.
  until_giving_up: Size = patience,
}

pub fn CountryRoad.new(
  network: Network,
  origin: Size,
  village: Point,
  take stops: List<Point> = [],
) -> CountryRoad {
  proved require origin < network.junctions.size
  claim result.origin == origin and result.village == village

  least_distance_squared = network.junctions[origin].distance_squared(village)
  CountryRoad { origin, village, stops: Deque.of(stops), least_distance_squared }
}

// Says that a road sets out from one of a network's junctions, and has some way to go.
pub spec fn CountryRoad.can_set_out(self, network: Network) -> Bool {
  @origin < network.junctions.size and network.junctions[@origin] != @village
}

// Takes note of where a stretch ended. The road has arrived if that's within `reach` of the
// village.
pub fn CountryRoad.advance(edit self, end: Point, reach: F64) {
  was_on_detour = @stops.pop_front() is not none
  distance_squared = end.distance_squared(@village)

  // A detour may have to lead away, so its stretches aren't held against the road.
  is_excused = was_on_detour or distance_squared < @least_distance_squared
  @until_giving_up = if is_excused { patience } else { max(@until_giving_up - 1, 0) }
  @least_distance_squared = min(@least_distance_squared, distance_squared)
  if vector.between(end, @village).length() < reach { @has_arrived = true }
}

// Once in a while, a road arrives before the last stop of its detour. It still builds the rest.
pub fn CountryRoad.is_finished(self) -> Bool { @has_arrived and @stops.is_empty() }

pub fn CountryRoad.has_given_up(self) -> Bool { @until_giving_up == 0 }
