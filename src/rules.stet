// The rules that every town keeps, as the claims on `Network` and `grow` state them.

import ./geometry { Point, Segment, clash_is_real, share_only_ends }
import ./land { Land }
import ./network { Kind, Limits, Road }
import ./options { Count }

pub spec fn are_distinct(junctions: [Point]) -> Bool {
  every j in 0..junctions.size {
    every i in 0..j { junctions[i] != junctions[j] }
  }
}

pub spec fn are_on_dry_land(junctions: [Point], land: Land) -> Bool {
  every point in junctions { land.has_dry_cell_at(point) }
}

pub spec fn is_within_size(junctions: [Point], max_junctions: Count?) -> Bool {
  if max_junctions is some(most) { junctions.size <= most } else { true }
}

pub spec fn link_two_junctions(roads: [Road], junction_count: Int) -> Bool {
  every road in roads {
    road.from < junction_count and road.to < junction_count and road.from != road.to
  }
}

// However the junctions are divided in two, some road leads from the start's part to the other.
// That's the same as being able to drive from the start to each of them.
pub spec fn are_connected(roads: [Road], junction_count: Int) -> Bool {
  every part: Set<Int> {
    if part.has(0) and no_road_leaves(roads, part) {
      every id in 0..junction_count { part.has(id) }
    }
  }
}

pub spec fn no_road_leaves(roads: [Road], part: Set<Int>) -> Bool {
  every road in roads { part.has(road.from) == part.has(road.to) }
}

// Since junctions are distinct, two roads whose ends meet share a junction there.
pub spec fn meet_only_at_junctions(roads: [Road], junctions: [Point]) -> Bool {
  link_two_junctions(roads, junctions.size) and every j in 0..roads.size {
    every i in 0..roads.size {
      i == j or share_only_ends(line_of(roads[i], junctions), line_of(roads[j], junctions))
    }
  }
}

pub spec fn are_within_limits(
  roads: [Road],
  junctions: [Point],
  land: Land,
  limits: Limits,
) -> Bool {
  link_two_junctions(roads, junctions.size) and every road in roads {
    is_within_limits(line_of(road, junctions), road.kind, land, limits)
      and is_water_under(road.water, line_of(road, junctions), land)
  }
}

pub spec fn is_within_limits(line: Segment, kind: Kind, land: Land, limits: Limits) -> Bool {
  land.is_no_steeper(line, limits.max_grade)
    and is_short_enough_bridge(line, kind, land, limits)
    and not land.slips_through_water(line)
}

pub spec fn is_short_enough_bridge(line: Segment, kind: Kind, land: Land, limits: Limits) -> Bool {
  land.is_no_wetter(line, limits.longest_bridge)
    and (kind == :main or land.is_no_wetter(line, limits.longest_side_bridge))
}

pub spec fn only_bridges_change_banks(roads: [Road], junctions: [Point], land: Land) -> Bool {
  link_two_junctions(roads, junctions.size) and every road in roads {
    road.water > 0 or land.are_on_one_bank(junctions[road.from], junctions[road.to])
  }
}

// Says that a number is the length of the water under a line, rounded up.
pub spec fn is_water_under(water: Int, line: Segment, land: Land) -> Bool {
  water >= 0
    and land.is_no_wetter(line, water)
    and (water == 0 or not land.is_no_wetter(line, water - 1))
}

pub spec fn line_of(road: Road, junctions: [Point]) -> Segment {
  require road.from < junctions.size, road.to < junctions.size

  Segment { a: junctions[road.from], b: junctions[road.to] }
}

// No map has room for more roads than it has pairs of points. That's why growth ends.
pub spec fn most_roads(land: Land) -> Int {
  (land.width * land.height) * (land.width * land.height)
}

pub proof fn roads_are_limited(roads: [Road], junctions: [Point], land: Land) {
  require are_distinct(junctions),
    are_on_dry_land(junctions, land),
    meet_only_at_junctions(roads, junctions)
  claim roads.size <= most_roads(land) and junctions.size <= land.width * land.height

  // Each junction is at a different point, and each road links a different pair of junctions.
  pigeonhole_in_range(
    junctions,
    point => point.y * land.width + point.x,
    0,
    land.width * land.height,
  )

  prove every j in 0..roads.size {
    every i in 0..j {
      roads[i].from * junctions.size + roads[i].to != roads[j].from * junctions.size + roads[j].to
    }
  } by {
    clash_is_real(line_of(roads[i], junctions), line_of(roads[j], junctions))
  }

  pigeonhole_in_range(
    roads,
    road => road.from * junctions.size + road.to,
    0,
    junctions.size * junctions.size,
  )
}
