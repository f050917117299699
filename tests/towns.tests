// Helpers for the tests that grow a town.

import random { Rng }
import streets { Land, Limits, Options, Point, Town }
import ./model { at }

pub fn town_on(land: Land, start: Point, options: Options = Options {}, seed: Int = 1) -> Town {
  var rng = random.new(seed)
  streets.grow(land, start, edit rng, options)
}

// strips.tests pins some rare seeds, which depend on what's drawn here and in what order.
pub fn any_options(
  edit rng: Rng,
  block_size: Int,
  map_side: Int,
  widest_spacing: Int = 8,
) -> Options {
  center = at(rng.below(map_side), rng.below(map_side))
  Options {
    style: if rng.chance(0.5) { :grid(360.0 * rng.float()) } else { :radial(center) },
    limits: Limits { longest_bridge: if rng.chance(0.5) { 0 } else { rng.below(4 * block_size) } },
    block_size,
    main_spacing: rng.between(1, widest_spacing),
    urban_density: rng.between(1, 400),
  }
}

// Says whether a town has a junction less than three blocks from a village.
pub fn has_road_near(town: Town, village: Point, block_size: Int = 80) -> Bool {
  town.junctions.any(point => point.distance_squared(village) < 9 * block_size * block_size)
}
