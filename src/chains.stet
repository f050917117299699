// Joins roads into streets, wherever one carries straight on from another.

import ./geometry { Point, turn }
import ./network { Road }
import ./rules
import ./sides {
  backward, end_of, forward, group_by_start, leaves, opposite, road_of, starts_of_sides,
}

// Both lists are in driving order, so `roads[i]` leads from `junctions[i]` to `junctions[i + 1]`.
// A ring ends at the junction where it began.
pub data Street { roads: List<Size>, junctions: List<Size> }

// Says that each of a street's roads links the junctions before and after it.
pub spec fn Street.can_be_driven(self, roads: [Road]) -> Bool {
  @junctions.size == @roads.size + 1 and every i, id in @roads {
    id < roads.size and links(roads[id], @junctions[i], @junctions[i + 1])
  }
}

spec fn links(road: Road, a: Int, b: Int) -> Bool {
  (road.from == a and road.to == b) or (road.from == b and road.to == a)
}

pub spec fn have_each_road_once(streets: [Street], roads: [Road]) -> Bool {
  every street in streets { street.roads.size >= 1 and street.can_be_driven(roads) }
    and every id in 0..roads.size { times_listed(id, streets) == 1 }
}

spec fn times_listed(road: Int, streets: [Street]) -> Int {
  streets.sum(street => street.roads.count(id => id == road))
}

// Streets are ordered by their earliest road, and run the way that it does.
pub fn find_streets(junctions: [Point], roads: [Road]) -> List<Street> {
  proved require rules.link_two_junctions(roads, junctions.size)
  claim have_each_road_once(result, roads)

  onward = join_roads(junctions, roads)
  var streets = List<Street>(), is_used = List.filled(roads.size, false)
  for road in 0..roads.size {
    invariant is_used.size == roads.size and every id in 0..road { is_used[id] }
    invariant every id, used in is_used { times_listed(id, streets) == Int(used) }
    invariant every street in streets { street.roads.size >= 1 and street.can_be_driven(roads) }

    if is_used[road] { continue }
    is_used[road] = true

    // Going ahead first leaves nothing behind on a ring, which then begins with this road.
    ahead = follow(forward(road), roads, onward, edit is_used)
    behind = follow(backward(road), roads, onward, edit is_used)
    streets.push(joined(behind, road, ahead, roads))
  }

  streets
}

// Puts a road between the two parts of its street, which both lead away from it.
fn joined(behind: Street, road: Size, ahead: Street, roads: [Road]) -> Street {
  proved require behind.can_be_driven(roads), ahead.can_be_driven(roads), road < roads.size
  proved require links(roads[road], behind.junctions[0], ahead.junctions[0])
  claim result.roads.size >= 1 and result.can_be_driven(roads)
  claim every other in 0..roads.size {
    result.roads.count(id => id == other)
      == behind.roads.count(id => id == other)
        + Int(road == other)
        + ahead.roads.count(id => id == other)
  }

  Street {
    roads: behind.roads.reversed() + [road] + ahead.roads,
    junctions: behind.junctions.reversed() + ahead.junctions,
  }
}

// Drives on from the end of one side of a road, to the street's end or a road that's been used.
fn follow(first: Size, roads: [Road], onward: [Size?], edit is_used: [Bool]) -> Street {
  proved require first < 2 * roads.size, is_used.size == roads.size, lead_on(onward, roads)
  claim result.can_be_driven(roads) and result.junctions[0] == end_of(first, roads)
  claim is_used.size == roads.size and every road, used in is_used {
    result.roads.count(id => id == road) == Int(used) - Int((old is_used)[road])
  }

  var street = Street { roads: [], junctions: [end_of(first, roads)] }, side = first
  while onward[side] is some(next) and not is_used[road_of(next)] {
    invariant street.junctions[0] == end_of(first, roads)
      and street.junctions[street.roads.size] == end_of(side, roads)

    decreases is_used.count(used => not used)

    is_used[road_of(next)] = true
    street.roads.push(road_of(next))
    street.junctions.push(end_of(next, roads))
    side = next
  }

  street
}

// Says that wherever a street goes on, it's from the junction that it got to.
spec fn lead_on(onward: [Size?], roads: [Road]) -> Bool {
  onward.size == 2 * roads.size and every side, after in onward {
    if after is some(next) { leaves(next, end_of(side, roads), roads) }
  }
}

// For each side of a road, returns the side by which its street goes on, if it does.
fn join_roads(junctions: [Point], roads: [Road]) -> List<Size?> {
  proved require rules.link_two_junctions(roads, junctions.size)
  claim lead_on(result, roads)

  var onward = List<Size?>.filled(2 * roads.size, none)
  for junction, leaving in group_by_start(starts_of_sides(roads), junctions.size) {
    for way in ways_through(junction, leaving, junctions, roads) { way.join(edit onward) }
  }

  onward
}

// Two sides that leave one junction, and could be joined.
type Way { first: Size, second: Size, bend: Bend }

// Has a street go on by this way, in both directions, unless either road is already joined here.
fn Way.join(self, edit onward: [Size?]) {
  proved require onward.size % 2 == 0, @first < onward.size, @second < onward.size

  if onward[opposite(@first)] is none and onward[opposite(@second)] is none {
    onward[opposite(@first)] = @second
    onward[opposite(@second)] = @first
  }
}

// Lists the ways through a junction, straightest first.
fn ways_through(junction: Size, leaving: [Size], junctions: [Point], roads: [Road]) -> List<Way> {
  proved require junction < junctions.size, rules.link_two_junctions(roads, junctions.size)
  proved require every side in leaving { leaves(side, junction, roads) }
  claim every way in result {
    leaves(way.first, junction, roads) and leaves(way.second, junction, roads)
  }

  var ways = List<Way>()
  for i, first in leaving {
    for second in leaving[i + 1..] {
      if roads[road_of(first)].kind != roads[road_of(second)].kind { continue }
      (from, to) = (junctions[end_of(first, roads)], junctions[end_of(second, roads)])
      bend = Bend.of(from, junctions[junction], to)
      if bend.aside <= bend.ahead { ways.push(Way { first, second, bend }) }
    }
  }

  // The sort is stable, so ties stay in the order of their earlier road, and then of the other.
  ways.sort_with((a, b) => a.bend.is_less_than(b.bend))
  ways
}

// An angle, as how far a road goes aside for how far it goes ahead. At 45 degrees they're equal.
type Bend { aside: Int, ahead: Int }

fn Bend.of(from: Point, through: Point, to: Point) -> Bend {
  Bend {
    aside: turn(from, through, to).abs(),
    ahead: (through.x - from.x) * (to.x - through.x) + (through.y - from.y) * (to.y - through.y),
  }
}

// This is only for angles of less than 90 degrees.
fn Bend.is_less_than(self, other: Bend) -> Bool {
  i128(@aside) * other.ahead < i128(other.aside) * @ahead
}
