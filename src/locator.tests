import random
import /tests/lot_model
import /tests/model { at }

test "a point in a hole is in the block that fills it, whichever way the loops turn" {
  junctions = [at(0, 0), at(90, 0), at(90, 90), at(0, 90), at(30, 30), at(60, 30), at(45, 60)]
  blocks = [
    Block { outline: [0, 1, 2, 3], holes: [[6, 5, 4]], area: 7650.0 },
    Block { outline: [4, 6, 5], holes: [], area: 450.0 },
  ]

  points = [at(45, 40), at(95, 40), at(80, 40), at(45, 95)]
  spacing = each(1, 25, 1000)
  expect blocks_at(points, junctions, blocks, spacing) == [1, none, 0, none]
  expect blocks_at(points, junctions, blocks[..1], spacing) == [none, none, 0, none]
}

// On so small a grid, many points are on an edge and many corners are on a row. The blocks may
// overlap, cross themselves or have too few corners.
test "every point is in the block that the model finds" (seed: Int) {
  var rng = random.new(seed)
  junctions = List.filled_by(10, _ => at(rng.below(12), rng.below(12)))
  blocks = List.filled_by(rng.below(4), _ => {
    loops =
      List.filled_by(rng.between(1, 3), _ => List.filled_by(rng.below(6), _ => Size(rng.below(10))))
    Block { outline: loops[0], holes: loops[1..], area: 0.0 }
  })

  points = List.filled_by(144, i => at(i / 12, i % 12))
  expect blocks_at(points, junctions, blocks, each(1, 3, 5, 100))
    == points.map(point => lot_model.block_at(point, junctions, blocks))
}
