// Checks a town that may have been drawn by hand, for the few things that lots depend on.

import ./growth { Town }
import ./land { Land }

// Each case holds the position of the junction, the road or the block that's at fault.
pub type TownError =
  | junction_is_off_map(Size)
  | road_names_missing_junction(Size)
  | road_has_no_length(Size)
  | block_names_missing_junction(Size)

TownError is Shown {
  fn text(self) -> Text {
    match self {
      :junction_is_off_map(id) => "junction {id} is off the map"
      :road_names_missing_junction(id) => "road {id} names a junction that the town doesn't have"
      :road_has_no_length(id) => "road {id} has no length"
      :block_names_missing_junction(id) => "block {id} names a junction that the town doesn't have"
    }
  }
}

pub spec fn is_well_drawn(town: Town, land: Land) -> Bool {
  every point in town.junctions { land.has(point) }
    and every road in town.roads {
      max(road.from, road.to) < town.junctions.size
        and town.junctions[road.from] != town.junctions[road.to]
    }
    and every block in town.blocks { block.has_corners_below(town.junctions.size) }
}

pub fn check_town(town: Town, land: Land) fails TownError {
  claim succeeds == is_well_drawn(town, land)

  junctions = town.junctions
  for id, point in junctions {
    if not land.has(point) { fail :junction_is_off_map(id) }
  }

  for id, road in town.roads {
    if max(road.from, road.to) >= junctions.size { fail :road_names_missing_junction(id) }
    if junctions[road.from] == junctions[road.to] { fail :road_has_no_length(id) }
  }

  for id, block in town.blocks {
    if block.outline.any(corner => corner >= junctions.size)
        or block.holes.any(hole => hole.any(corner => corner >= junctions.size)) {
      fail :block_names_missing_junction(id)
    }
  }
}
