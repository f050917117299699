// Grows a street network outward from a starting point, to suit the land, and finds the blocks
// between its roads.

pub module
