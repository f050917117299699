// Why a proposed stretch of road can be rejected, or a site for a house refused.

pub table Reason | explanation: Str {
  off_map        | "it would leave the map"
  too_steep      | "it would be steeper than the slope limit"
  too_much_water | "it would end in water, need too long a bridge, or slip between water cells at a corner"
  blocked        | "it would cross or touch another road away from a junction"
  too_short      | "it would be too short, usually because it would meet a road almost at once"
  already_linked | "a road already links the same two junctions"
  sharp_angle    | "it would meet another road at a sharp angle"
  no_people      | "too few people live that way"
  already_served | "another main road already runs the same way nearby"
  town_full      | "the town has as many junctions as are allowed"
}

// The first that applies is the one that's given.
pub table SiteReason | explanation: Str {
  off_map            | "a corner is off the map"
  in_water           | "it touches water"
  too_steep          | "it touches ground that's too steep"
  no_people          | "too few people live there"
  near_road          | "it's too near a road"
  taken              | "it touches an earlier lot"
}
