// Checks a town that may have been drawn by hand, for the few things that lots depend on.

import ./growth { Town }
import ./land { Land }

// Each case holds the position of the junction, the road or the block that's at fault.
pub type TownError =
  | junction_is_off_map(Size)
  | road_names_missing_junction(Size)
  | road_has_no_length(Size)
  | block_names_missing_junction(Size)

TownError is Shown {
  fn text(self) -> Text {
    match self {
      :junction_is_off_map(id) => "junction {id} is off the map"
      :road_names_missing_junction(id) => "road {id} names a junction that the town doesn't have"
      :road_has_no_length(id) => "road {id} has no length"
      :block_names_missing_junction(id) => "block {id} names a junction that the town doesn't have"
    }
  }
}

pub fn check_town(town: Town, land: Land) fails TownError {
  junctions = town.junctions
  for id, point in junctions {
    if not land.has(point) { fail :junction_is_off_map(id) }
  }

  for id, road in town.roads {
    if max(road.from, road.to) >= junctions.size { fail :road_names_missing_junction(id) }
    if junctions[road.from] == junctions[road.to] { fail :road_has_no_length(id) }
  }

  for id, block in town.blocks {
    if block.outline.any(corner => corner >= junctions.size)
        or block.holes.any(hole => hole.any(corner => corner >= junctions.size)) {
      fail :block_names_missing_junction(id)
    }
  }
}
