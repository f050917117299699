// Finds the pieces of ground that roads enclose.

import ./geometry { Point, turn }
import ./network { Road }

// A polygon whose corners are positions in the list of junctions. The outline turns the way that x
// turns to y, and no junction is in it twice, so dead ends that reach into the block aren't part of
// it. A hole is a loop of roads inside the outline, and turns the other way. The area leaves out
// the holes, and is exact, since it's a multiple of a half.
pub data Block { outline: List<Size>, holes: List<List<Size>>, area: F64 }

// The roads have to be connected, and to meet only at junctions.
pub fn find_blocks(junctions: [Point], roads: [Road]) -> List<Block> {
  // Road r has two sides. Side 2r runs from its start to its end, and side 2r + 1 runs back.
  starts = roads.flat_map(road => [road.from, road.to])
  next_sides = link_sides(junctions, starts)

  var blocks = List<Block>(), is_walked = List.filled(starts.size, false)
  for first in 0..starts.size {
    var walk = List<Size>(), side = first
    while not is_walked[side] {
      decreases is_walked.count(walked => not walked)

      is_walked[side] = true
      walk.push(starts[side])
      side = next_sides[side]
    }

    if block_inside(walk, junctions) is some(block) { blocks.push(block) }
  }

  blocks
}

fn opposite(side: Int) -> Int { side ^ 1 }

// For each side of a road, returns the side that comes next around the same piece of ground.
fn link_sides(junctions: [Point], starts: [Size]) -> List<Int> {
  var leaving = List.filled(junctions.size, List<Int>())
  for side, start in starts { leaving[start].push(side) }

  var next_sides = List.filled(starts.size, 0)
  for id, center in junctions {
    edit sides = leaving[id]
    sides.sort_with((a, b) => {
      has_smaller_angle(center, junctions[starts[opposite(a)]], junctions[starts[opposite(b)]])
    })

    for i, side in sides {
      next_sides[opposite(side)] = sides[(i - 1).floor_mod(sides.size)]
    }
  }

  next_sides
}

// Compares the directions from the center to a and to b, as angles from the x axis.
fn has_smaller_angle(center: Point, a: Point, b: Point) -> Bool {
  is_a_early = (a.y, a.x) > (center.y, center.x)
  is_b_early = (b.y, b.x) > (center.y, center.x)
  if is_a_early == is_b_early { turn(center, a, b) > 0 } else { is_a_early }
}

// Returns none for the walk around the outside of the town, in which no loop turns the right way.
fn block_inside(walk: [Size], junctions: [Point]) -> Block? {
  var outline: List<Size>? = none, holes = List<List<Size>>(), total = 0
  for corners in take split_into_loops(walk) {
    // A dead end is a loop out and back, which has no area.
    area = double_area(corners, junctions)
    total += area
    if area > 0 { outline = corners } else if area < 0 { holes.push(corners) }
  }

  Block { outline: try outline, holes, area: F64(total) / 2.0 }
}

// Cuts a closed walk wherever it comes back to a junction, so that each loop is simple.
fn split_into_loops(walk: [Size]) -> List<List<Size>> {
  var loops = List<List<Size>>(), path = List<Size>(), positions = Map<Size, Size>()
  for junction in walk {
    if positions.get(junction) is some(position) {
      corners = path.split_off(position)
      for corner in corners { _ = positions.swap_remove(corner) }
      loops.push(corners)
    }

    positions[junction] = path.size
    path.push(junction)
  }

  loops.push(path)
  loops
}

fn double_area(corners: [Size], junctions: [Point]) -> Int {
  var area = 0
  for i in 2..corners.size {
    area += turn(junctions[corners[0]], junctions[corners[i - 1]], junctions[corners[i]])
  }

  area
}
