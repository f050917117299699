// Finds the pieces of ground that roads enclose.

part outlines

import ./geometry { Point, turn }
import ./network { Road }
import ./rules
import ./sides { are_sides_from, group_by_start, opposite, other_side, starts_of_sides }

// A polygon whose corners are positions in the list of junctions. The outline turns the way that x
// turns to y, and no junction is in it twice, so dead ends that reach into the block aren't part of
// it. A hole is a loop of roads inside the outline, and turns the other way. The area leaves out
// the holes, and is exact, since it's a multiple of a half.
pub data Block { outline: List<Size>, holes: List<List<Size>>, area: F64 }

pub spec fn Block.has_corners_below(self, junction_count: Int) -> Bool {
  every corner in @outline { corner < junction_count } and every hole in @holes {
    every corner in hole { corner < junction_count }
  }
}

// The roads have to be connected, and to meet only at junctions.
pub fn find_blocks(junctions: [Point], roads: [Road]) -> List<Block> {
  proved require rules.meet_only_at_junctions(roads, junctions), rules.are_distinct(junctions)
  claim never panics except [blocks_are_miscounted]
  claim are_bounded_by_roads(result, roads, junctions) and share_no_side(result)
  claim result.size == roads.size - junctions.size + 1

  starts = starts_of_sides(roads)
  proof sides_are_roads(starts, roads, junctions)
  next_sides = link_sides(junctions, starts)

  var blocks = List<Block>(), is_walked = List.filled(starts.size, false)
  for first in 0..starts.size {
    // The blocks so far only use sides that have been walked, so a new walk can't share one.
    invariant has_whole_walks(is_walked, next_sides) and share_no_side(blocks)
    invariant every block in blocks {
      block.is_polygon(junctions) and block.is_along(is_walked, starts)
    }

    spec was_walked = is_walked
    walk = walk_around(first, starts, next_sides, edit is_walked)
    found = block_inside(walk, junctions)
    if found is some(block) {
      proof block_is_new(block, blocks, walk, was_walked, is_walked, starts)
      blocks.push(block)
    }
  }

  // This is Euler's formula. That no block is missing isn't proved, so it's checked on every call.
  if blocks.size != roads.size - junctions.size + 1 { blocks_are_miscounted() }
  blocks
}

pub fn blocks_are_miscounted() -> never { panic("each road that closes a loop adds one block") }

// Lists the junctions on the way from one side of a road back to it, unless it's been walked
// before.
fn walk_around(
  first: Size,
  starts: [Size],
  next_sides: [Size],
  edit is_walked: [Bool],
) -> List<Size> {
  proved require are_linked(starts, next_sides), first < starts.size, is_walked.size == starts.size
  proved require has_whole_walks(is_walked, next_sides)
  claim is_walked.size == starts.size and has_whole_walks(is_walked, next_sides)
  claim every side, was in old is_walked { is_walked[side] or not was }
  claim every junction in result { starts.has(junction) }
  claim is_new_walk(result, old is_walked, is_walked, starts)

  var walk = List<Size>(), side = first
  spec var sides = List<Size>()
  while not is_walked[side] {
    invariant side < starts.size and is_walked.size == starts.size and walk.size == sides.size
    invariant every i, each in sides {
      each < starts.size
        and is_walked[each]
        and not (old is_walked)[each]
        and walk[i] == starts[each]
    }

    invariant every i in 1..sides.size { sides[i] == next_sides[sides[i - 1]] }
    invariant if sides.size == 0 {
      side == first and is_walked == old is_walked
    } else {
      sides[0] == first and side == next_sides[sides[sides.size - 1]]
    }

    // Only one side leads to each, so the first that the walk comes to again is where it began.
    invariant every each, next in next_sides {
      is_walked[each] or not is_walked[next] or next == first
    }

    invariant side == first or not is_walked[side]
    decreases is_walked.count(walked => not walked)

    is_walked[side] = true
    walk.push(starts[side])
    spec sides = sides + [side]
    side = next_sides[side]
  }

  walk
}

// For each side of a road, returns the side that comes next around the same piece of ground.
fn link_sides(junctions: [Point], starts: [Size]) -> List<Size> {
  proved require starts.size % 2 == 0, every start in starts { start < junctions.size }
  claim are_linked(starts, result)

  ends = List.filled_by(starts.size, side => junctions[starts[opposite(side)]])
  var leaving = group_by_start(starts, junctions.size)
  spec unsorted = leaving
  var next_sides = List.filled(starts.size, Size(0))
  for id, center in junctions {
    invariant leaving.size == junctions.size
      and every later in id..junctions.size { leaving[later] == unsorted[later] }

    edit sides = leaving[id]
    sort_by_angle(edit sides, center, ends)
    link_at(id, sides, starts, edit next_sides)
  }

  next_sides
}

fn sort_by_angle(edit sides: [Size], center: Point, ends: [Point]) {
  proved require every side in sides { side < ends.size }
  claim never panics
  claim is_permutation(sides, old sides)

  sides.sort_with((a, b) => has_smaller_angle(center, ends[a], ends[b]))
}

// Has each side that arrives at a junction go on by the one that leaves just before it.
fn link_at(junction: Size, sides: [Size], starts: [Size], edit next_sides: [Size]) {
  proved require are_sides_from(sides, junction, starts),
    are_linked_before(starts, next_sides, junction)
  claim never panics
  claim are_linked_before(starts, next_sides, junction + 1)

  for i, side in sides {
    next_sides[opposite(side)] = sides[(i - 1).floor_mod(sides.size)]
  }

  proof links_one_more(junction, sides, starts, old next_sides, next_sides)
}

// Compares the directions from the center to a and to b, as angles from the x axis.
fn has_smaller_angle(center: Point, a: Point, b: Point) -> Bool {
  is_a_early = (a.y, a.x) > (center.y, center.x)
  is_b_early = (b.y, b.x) > (center.y, center.x)
  if is_a_early == is_b_early { turn(center, a, b) > 0 } else { is_a_early }
}

// Returns none for the walk around the outside of the town, in which no loop turns the right way.
fn block_inside(walk: [Size], junctions: [Point]) -> Block? {
  proved require every junction in walk { junction < junctions.size }
  claim if result is some(block) {
    block.is_polygon(junctions) and every a: Size {
      every b: Size {
        if block.has_edge(a, b) { has_edge(walk, a, b) }
      }
    }
  }

  var outline: List<Size>? = none
  var holes = List<List<Size>>()
  var enclosed: i128 = 0
  var in_holes: i128 = 0
  loops = split_into_loops(walk)
  for at, corners in loops {
    invariant if outline is some(found) {
      loops.has(found)
        and enclosed == signed_area(found, junctions)
        and 0 < enclosed <= largest_turn * found.size
    }

    invariant every hole in holes { loops.has(hole) and signed_area(hole, junctions) < 0 }
    invariant in_holes == holes.sum(hole => signed_area(hole, junctions))
    invariant -largest_turn * loops[..at].sum(each => each.size) <= in_holes <= 0

    // A dead end is a loop out and back, which has no area.
    area = double_area(corners, junctions)
    if area > 0 {
      (outline, enclosed) = (corners, area)
    } else if area < 0 {
      holes.push(corners)
      in_holes += area
    }
  }

  Block { outline: try outline, holes, area: F64(enclosed + in_holes) / 2.0 }
}

// Cuts a closed walk wherever it comes back to a junction, so that each loop is simple.
fn split_into_loops(walk: [Size]) -> List<List<Size>> {
  claim every corners in result { is_loop_of(corners, walk) }
  claim result.sum(corners => corners.size) == walk.size

  var loops = List<List<Size>>(), path = List<Size>(), positions = Map<Size, Size>()
  for at, junction in walk {
    invariant every corners in loops { is_loop_of(corners, walk) }
    invariant loops.sum(corners => corners.size) + path.size == at
    invariant every i, corner in path { positions.get(corner) == i and walk.has(corner) }
    invariant every corner, i in positions { path.get(i) == corner }
    invariant at == 0 or (path.first() == walk[0] and path.last() == walk[at - 1])
    invariant every i in 1..path.size { has_edge(walk, path[i - 1], path[i]) }

    prove at == 0 or has_edge(walk, walk[at - 1], junction) by {
      prove at == 0 or after(walk, at - 1) == junction
    }

    if positions.get(junction) is some(position) {
      proof closes_loop(path, position, walk)
      corners = path.split_off(position)
      spec listed = positions
      for done, corner in corners {
        invariant every other: Size {
          positions.get(other) == if corners[..done].has(other) { none } else { listed.get(other) }
        }

        _ = positions.swap_remove(corner)
      }

      loops.push(corners)
    }

    positions[junction] = path.size
    path.push(junction)
  }

  prove walk.size == 0 or has_edge(walk, walk[walk.size - 1], walk[0]) by {
    prove walk.size == 0 or after(walk, walk.size - 1) == walk[0]
  }

  proof closes_loop(path, 0, walk)
  loops.push(path)
  loops
}

fn double_area(corners: [Size], junctions: [Point]) -> i128 {
  proved require every corner in corners { corner < junctions.size }
  claim result == signed_area(corners, junctions) and result.abs() <= largest_turn * corners.size

  var area: i128 = 0
  for i in 2..corners.size {
    invariant area == range_list(2, i).sum(j => triangle(corners, j, junctions))
    invariant area.abs() <= largest_turn * (i - 2)

    area += turn(junctions[corners[0]], junctions[corners[i - 1]], junctions[corners[i]])
  }

  area
}
