// Joins roads into streets, wherever one carries straight on from another.

import ./blocks { group_by_start, opposite, starts_of_sides }
import ./geometry { Point, turn }
import ./network { Road }
import ./rules

// Both lists are in driving order, so `roads[i]` leads from `junctions[i]` to `junctions[i + 1]`.
// A ring ends at the junction where it began.
pub data Street { roads: List<Size>, junctions: List<Size> }

// Streets are ordered by their earliest road, and run the way that it does.
pub fn find_streets(junctions: [Point], roads: [Road]) -> List<Street> {
  proved require rules.link_two_junctions(roads, junctions.size)

  starts = starts_of_sides(roads)
  onward = join_roads(junctions, roads, starts)
  var streets = List<Street>(), is_used = List.filled(roads.size, false)
  for road in 0..roads.size {
    if is_used[road] { continue }
    is_used[road] = true

    // Going ahead first leaves nothing behind on a ring, which then begins with this road.
    ahead = follow(2 * road, onward, edit is_used)
    behind = follow(2 * road + 1, onward, edit is_used)
    sides = behind.reversed().map(side => Size(opposite(side))) + [Size(2 * road)] + ahead
    streets.push(Street {
      roads: sides.map(side => side / 2),
      junctions: [starts[sides[0]]] + sides.map(side => starts[opposite(side)]),
    })
  }

  streets
}

// Lists the sides that come after one, up to the street's end or a road that's been used.
fn follow(first: Size, onward: [Size?], edit is_used: [Bool]) -> List<Size> {
  var sides = List<Size>(), side = first
  while onward[side] is some(next) and not is_used[next / 2] {
    is_used[next / 2] = true
    sides.push(next)
    side = next
  }

  sides
}

// For each side of a road, returns the side by which its street goes on, if it does.
fn join_roads(junctions: [Point], roads: [Road], starts: [Size]) -> List<Size?> {
  var onward = List<Size?>.filled(starts.size, none)
  for leaving in group_by_start(starts, junctions.size) {
    // The sort is stable, so ties stay in the order of their roads.
    var ways = ways_through(leaving, junctions, roads, starts)
    ways.sort_with((a, b) => a.bend.is_less_than(b.bend))
    for Way { first, second, .. } in ways {
      if onward[opposite(first)] is none and onward[opposite(second)] is none {
        onward[opposite(first)] = second
        onward[opposite(second)] = first
      }
    }
  }

  onward
}

// Two sides that leave one junction, and could be joined.
type Way { first: Size, second: Size, bend: Bend }

// Lists the ways through a junction by their earlier road, and then by the other.
fn ways_through(leaving: [Size], junctions: [Point], roads: [Road], starts: [Size]) -> List<Way> {
  var ways = List<Way>()
  for i, first in leaving {
    for second in leaving[i + 1..] {
      if roads[first / 2].kind != roads[second / 2].kind { continue }
      (from, to) = (junctions[starts[opposite(first)]], junctions[starts[opposite(second)]])
      bend = Bend.of(from, junctions[starts[first]], to)
      if bend.aside <= bend.ahead { ways.push(Way { first, second, bend }) }
    }
  }

  ways
}

// An angle, as how far a road goes aside for how far it goes ahead. At 45 degrees they're equal.
type Bend { aside: Int, ahead: Int }

fn Bend.of(from: Point, through: Point, to: Point) -> Bend {
  Bend {
    aside: turn(from, through, to).abs(),
    ahead: (through.x - from.x) * (to.x - through.x) + (through.y - from.y) * (to.y - through.y),
  }
}

// This is only for angles of less than 90 degrees.
fn Bend.is_less_than(self, other: Bend) -> Bool {
  i128(@aside) * other.ahead < i128(other.aside) * @ahead
}
