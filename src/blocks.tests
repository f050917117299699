import random
import ./network { End, Limits, Network }
import /tests/maps { drawn }
import /tests/model { at }

fn blocks_of(junctions: [Point], links: [(Size, Size)]) -> List<Block> {
  find_blocks(junctions, links.map(((from, to)) => Road { from, to, kind: :side, water: 0 }))
}

const square: List<Point> = [at(0, 0), at(9, 0), at(9, 9), at(0, 9)]
const square_links: List<(Size, Size)> = [(0, 1), (1, 2), (2, 3), (3, 0)]

test "roads with no loop enclose nothing" {
  expect blocks_of([at(0, 0)], []).is_empty()
  expect blocks_of(square, [(0, 1), (1, 2), (0, 3)]).is_empty()
}

test "a diagonal cuts a square in two" {
  expect blocks_of(square, square_links + [(0, 2)]) == [
    Block { outline: [0, 1, 2], holes: [], area: 40.5 },
    Block { outline: [2, 3, 0], holes: [], area: 40.5 },
  ]
}

test "dead ends, inside or out, aren't part of an outline" {
  junctions = square + [at(3, 3), at(5, 3), at(12, 12)]
  expect blocks_of(junctions, square_links + [(0, 4), (4, 5), (2, 6)])
    == [Block { outline: [0, 1, 2, 3], holes: [], area: 81.0 }]
}

test "a loop at the end of a lane is a block, and a hole in the block around it" {
  junctions = square + [at(3, 3), at(5, 3), at(3, 5)]
  expect blocks_of(junctions, square_links + [(0, 4), (4, 5), (5, 6), (6, 4)]) == [
    Block { outline: [0, 1, 2, 3], holes: [[4, 6, 5]], area: 79.0 },
    Block { outline: [4, 5, 6], holes: [], area: 2.0 },
  ]
}

test "a loop that touches the outline at a junction is a hole too" {
  junctions = square + [at(4, 2), at(2, 4)]
  expect blocks_of(junctions, square_links + [(0, 4), (4, 5), (5, 0)]) == [
    Block { outline: [0, 1, 2, 3], holes: [[0, 5, 4]], area: 75.0 },
    Block { outline: [0, 4, 5], holes: [], area: 6.0 },
  ]
}

test "the blocks of any tangle inside a frame cover the frame exactly once" (seed: Int) {
  land = drawn(["."])
  var rng = random.new(seed), network = Network.new(land, Limits {}, square[0], 3)
  for i in 0..3 { _ = network.build(i, :open(square[i + 1]), :main) }
  _ = network.build(3, :junction(0), :main)

  for _ in 0..rng.below(200) {
    end: End = if rng.chance(0.5) {
      :open(at(rng.below(10), rng.below(10)))
    } else {
      :junction(rng.below(network.junctions.size))
    }

    _ = network.build(rng.below(network.junctions.size), end, :side) catch :blocked { continue }
  }

  blocks = find_blocks(network.junctions, network.roads)
  expect model.block_fault(network.junctions, network.roads, blocks) is none
  for i in 0..81 {
    expect model.blocks_at(at(i % 9, i / 9), network.junctions, blocks) == 1
  }
}
