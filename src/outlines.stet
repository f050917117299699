// What's claimed of the blocks, and the lemmas that prove it.

part of blocks

pub spec fn are_bounded_by_roads(blocks: [Block], roads: [Road], junctions: [Point]) -> Bool {
  every block in blocks { block.is_polygon(junctions) and block.follows(roads) }
}

// Says that a block's loops are simple and turn the right ways, and that its area is theirs.
spec fn Block.is_polygon(self, junctions: [Point]) -> Bool {
  opaque

  total = signed_area(@outline, junctions) + @holes.sum(hole => signed_area(hole, junctions))
  is_simple(@outline)
    and signed_area(@outline, junctions) > 0
    and every hole in @holes { is_simple(hole) and signed_area(hole, junctions) < 0 }
    and i128.min_value() <= total <= i128.max_value()
    and identical(@area, F64(i128(total)) / 2.0)
}

// Says that each edge of a block is a road.
spec fn Block.follows(self, roads: [Road]) -> Bool {
  opaque

  every a: Size {
    every b: Size {
      if @has_edge(a, b) { has_road(roads, a, b) }
    }
  }
}

// Says that no side of a road is on two blocks.
pub spec fn share_no_side(blocks: [Block]) -> Bool {
  every j in 0..blocks.size {
    every i in 0..j { blocks[i].is_apart_from(blocks[j]) }
  }
}

spec fn Block.is_apart_from(self, other: Block) -> Bool {
  opaque

  every a: Size {
    every b: Size { not (@has_edge(a, b) and other.has_edge(a, b)) }
  }
}

spec fn has_road(roads: [Road], a: Size, b: Size) -> Bool {
  any road in roads {
    (road.from == a and road.to == b) or (road.from == b and road.to == a)
  }
}

spec fn Block.has_edge(self, a: Size, b: Size) -> Bool {
  opaque

  has_edge(@outline, a, b) or any hole in @holes { has_edge(hole, a, b) }
}

spec fn has_edge(corners: [Size], a: Size, b: Size) -> Bool {
  opaque

  any i, corner in corners { corner == a and after(corners, i) == b }
}

spec fn after(items: [Size], i: Int) -> Size {
  require 0 <= i < items.size

  items[if i + 1 == items.size { 0 } else { i + 1 }]
}

spec fn before(items: [Size], i: Int) -> Size {
  require 0 <= i < items.size

  items[if i == 0 { items.size - 1 } else { i - 1 }]
}

spec fn is_simple(items: [Size]) -> Bool {
  every j in 0..items.size {
    every i in 0..j { items[i] != items[j] }
  }
}

// Twice a loop's area, as a fan of triangles from its first corner.
spec fn signed_area(corners: [Size], junctions: [Point]) -> Int {
  opaque

  range_list(2, corners.size).sum(i => triangle(corners, i, junctions))
}

spec fn triangle(corners: [Size], i: Int, junctions: [Point]) -> Int {
  if not (2 <= i < corners.size) { return 0 }

  a = junctions.get(corners[0]) else return 0
  b = junctions.get(corners[i - 1]) else return 0
  c = junctions.get(corners[i]) else return 0
  (b.x - a.x) * (c.y - a.y) - (b.y - a.y) * (c.x - a.x)
}

const largest_turn = 2 * (8 * geometry.max_side) * (8 * geometry.max_side)

// Says that each side is one way along a road, and that no two go the same way along the same one.
spec fn are_sides_of(starts: [Size], roads: [Road]) -> Bool {
  opaque

  starts.size % 2 == 0
    and every side, start in starts { has_road(roads, start, starts[other_side(side)]) }
}

spec fn are_different_sides(starts: [Size]) -> Bool {
  opaque

  starts.size % 2 == 0 and every a in 0..starts.size {
    every b in 0..starts.size {
      a == b or starts[a] != starts[b] or starts[other_side(a)] != starts[other_side(b)]
    }
  }
}

proof fn sides_are_roads(starts: [Size], roads: [Road], junctions: [Point]) {
  require rules.meet_only_at_junctions(roads, junctions),
    rules.are_distinct(junctions),
    starts.size == 2 * roads.size,
    starts.size <= 1 << 48
  require every side, start in starts {
    start == if side % 2 == 0 { roads[side / 2].from } else { roads[side / 2].to }
  }

  claim are_sides_of(starts, roads) and are_different_sides(starts)

  prove every a in 0..starts.size {
    every b in 0..starts.size {
      a == b or starts[a] != starts[b] or starts[other_side(a)] != starts[other_side(b)]
    }
  } by {
    geometry.clash_is_real(
      rules.line_of(roads[a / 2], junctions),
      rules.line_of(roads[b / 2], junctions),
    )
  }
}

// Says that each side goes on from where it arrives, and that no two go on by the same one.
spec fn are_linked(starts: [Size], next_sides: [Size]) -> Bool {
  starts.size % 2 == 0
    and next_sides.size == starts.size
    and every side, next in next_sides { starts.get(next) == starts[other_side(side)] }
    and is_simple(next_sides)
}

// Says the same of the sides that arrive at the junctions before this one.
spec fn are_linked_before(starts: [Size], next_sides: [Size], junction: Int) -> Bool {
  starts.size % 2 == 0 and next_sides.size == starts.size and every side, next in next_sides {
    if starts[other_side(side)] < junction {
      starts.get(next) == starts[other_side(side)] and every other in 0..side {
        starts[other_side(other)] >= junction or next_sides[other] != next
      }
    }
  }
}

proof fn links_one_more(junction: Size, sides: [Size], starts: [Size], was: [Size], now: [Size]) {
  require are_sides_from(sides, junction, starts),
    are_linked_before(starts, was, junction),
    now.size == starts.size,
    starts.size <= 1 << 48
  require every i, side in sides { now[other_side(side)] == before(sides, i) }
  require every side in 0..starts.size {
    starts[other_side(side)] == junction or now[side] == was[side]
  }

  claim are_linked_before(starts, now, junction + 1)
}

// Says that no walk has been left partway round.
spec fn has_whole_walks(is_walked: [Bool], next_sides: [Size]) -> Bool {
  every side, next in next_sides { is_walked.get(side) == true or is_walked.get(next) != true }
}

spec fn is_walked_side(a: Size, b: Size, is_walked: [Bool], starts: [Size]) -> Bool {
  any side, start in starts {
    start == a and starts.get(other_side(side)) == b and is_walked.get(side) == true
  }
}

spec fn is_new_side(
  a: Size,
  b: Size,
  was_walked: [Bool],
  is_walked: [Bool],
  starts: [Size],
) -> Bool {
  any side, start in starts {
    start == a
      and starts.get(other_side(side)) == b
      and is_walked.get(side) == true
      and was_walked.get(side) == false
  }
}

spec fn is_new_walk(walk: [Size], was_walked: [Bool], is_walked: [Bool], starts: [Size]) -> Bool {
  opaque

  every i, junction in walk {
    is_new_side(junction, after(walk, i), was_walked, is_walked, starts)
  }
}

spec fn Block.is_along(self, is_walked: [Bool], starts: [Size]) -> Bool {
  opaque

  every a: Size {
    every b: Size {
      if @has_edge(a, b) { is_walked_side(a, b, is_walked, starts) }
    }
  }
}

proof fn block_is_new(
  block: Block,
  earlier: [Block],
  walk: [Size],
  was_walked: [Bool],
  is_walked: [Bool],
  starts: [Size],
) {
  require are_different_sides(starts), is_new_walk(walk, was_walked, is_walked, starts)
  require every a: Size {
    every b: Size {
      if block.has_edge(a, b) { has_edge(walk, a, b) }
    }
  }

  require every other in earlier { other.is_along(was_walked, starts) }
  claim block.is_along(is_walked, starts) and every other in earlier { other.is_apart_from(block) }
}

// Says that a loop is simple, and only goes where a closed walk does.
spec fn is_loop_of(corners: [Size], walk: [Size]) -> Bool {
  opaque

  is_simple(corners) and every i, corner in corners {
    walk.has(corner) and has_edge(walk, corner, after(corners, i))
  }
}

proof fn closes_loop(path: [Size], position: Size, walk: [Size]) {
  require position <= path.size, is_simple(path), every corner in path { walk.has(corner) }
  require every i in 1..path.size { has_edge(walk, path[i - 1], path[i]) }
  require position == path.size or has_edge(walk, path[path.size - 1], path[position])
  claim is_loop_of(path[position..], walk)
}
