// A road has two sides, one for each way that it can be driven. They're numbered, so a list can
// hold something for each: side 2r runs from road r's start to its end, and 2r + 1 runs back.

import ./network { Road }

pub fn forward(road: Size) -> Int { 2 * road }

pub fn backward(road: Size) -> Int { 2 * road + 1 }

pub fn road_of(side: Size) -> Size { side / 2 }

pub fn opposite(side: Int) -> Int {
  claim result == other_side(side)

  side ^ 1
}

// Returns the junction that a side leaves.
fn start_of(side: Size, roads: [Road]) -> Size {
  proved require side < 2 * roads.size

  road = roads[road_of(side)]
  if side % 2 == 0 { road.from } else { road.to }
}

// Returns the junction that a side arrives at.
pub fn end_of(side: Size, roads: [Road]) -> Size {
  proved require side < 2 * roads.size

  road = roads[road_of(side)]
  if side % 2 == 0 { road.to } else { road.from }
}

pub fn starts_of_sides(roads: [Road]) -> List<Size> {
  List.filled_by(2 * roads.size, side => start_of(side, roads))
}

// Lists the sides that leave each junction, in order.
pub fn group_by_start(starts: [Size], junction_count: Size) -> List<List<Size>> {
  proved require every start in starts { start < junction_count }
  claim never panics
  claim result.size == junction_count
    and every id, sides in result { are_sides_from(sides, id, starts) }

  var leaving = List.filled(junction_count, List<Size>())
  for side, start in starts { leaving[start].push(side) }

  leaving
}

// The rest are terms for claims. They spell the numbering out again, so that they check the code.

pub spec fn other_side(side: Int) -> Int {
  if side % 2 == 0 { side + 1 } else { side - 1 }
}

pub spec fn leaves(side: Int, junction: Int, roads: [Road]) -> Bool {
  0 <= side < 2 * roads.size
    and junction == if side % 2 == 0 { roads[side / 2].from } else { roads[side / 2].to }
}

// Says that a list has each side that leaves a junction, once.
pub spec fn are_sides_from(sides: [Size], junction: Int, starts: [Size]) -> Bool {
  every side in sides { side < starts.size and starts[side] == junction }
    and every side, start in starts { start != junction or sides.has(side) }
    and every j in 0..sides.size {
      every i in 0..j { sides[i] != sides[j] }
    }
}
