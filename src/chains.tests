import random
import /tests/lot_model
import /tests/maps { random_roads, side_road }
import /tests/model { at }

const fork: List<Road> = [side_road(0, 1), side_road(0, 2), side_road(0, 3)]

fn fork_to(end: Point) -> List<Point> { [at(100, 100), at(20, 100), end, at(160, 40)] }

test "of two turns of 45 degrees, the one to the earlier road is joined" {
  expect find_streets(fork_to(at(160, 160)), fork)
    == [Street { roads: [1, 0], junctions: [2, 0, 1] }, Street { roads: [2], junctions: [0, 3] }]
}

test "a road isn't joined round a sharper turn, or to another kind" {
  expected = [
    Street { roads: [2, 0], junctions: [3, 0, 1] },
    Street { roads: [1], junctions: [0, 2] },
  ]
  expect find_streets(fork_to(at(160, 161)), fork) == expected

  mixed = [fork[0], Road { ..fork[1], kind: :main }, fork[2]]
  expect find_streets(fork_to(at(160, 160)), mixed) == expected
}

test "the straightest pair joins first, even by a hair on the largest map" {
  junctions = [at(500_000, 0), at(0, 0), at(999_998, 1), at(999_999, 1)]
  expect find_streets(junctions, fork).map(street => street.roads) == [[2, 0], [1]]
}

test "a ring is one street, which begins with its earliest road" {
  junctions = [
    at(80, 40),
    at(120, 40),
    at(160, 80),
    at(160, 120),
    at(120, 160),
    at(80, 160),
    at(40, 120),
    at(40, 80),
  ]

  roads = List.filled_by(8, i => side_road(i, (i + 1) % 8))
  expect find_streets(junctions, roads)
    == [Street { roads: [0, 1, 2, 3, 4, 5, 6, 7], junctions: [0, 1, 2, 3, 4, 5, 6, 7, 0] }]
}

// A small grid makes many ties, and roads that lie along each other.
test "any roads make the streets that the model does" (seed: Int) {
  var rng = random.new(seed)
  side = each(3, 6, 1000)
  junctions = List.filled_by(rng.between(1, 12), _ => at(rng.below(side), rng.below(side)))
  roads = random_roads(edit rng, junctions, rng.below(40))
  expect find_streets(junctions, roads) == lot_model.streets_of(junctions, roads)
}
