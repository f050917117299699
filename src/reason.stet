// Why a proposed stretch of road can be rejected.

pub table Reason | explanation: Str {
  off_map        | "it would leave the map"
  too_steep      | "it would be steeper than the slope limit"
  too_much_water | "it would end in water, or need a longer bridge than is allowed"
  blocked        | "it would cross or touch another road away from a junction"
}
