import random
import ./fit
import ./land { Cell, Land }
import ./network { Limits }
import ./proposals { Proposal }
import /tests/maps { drawn }
import /tests/model { at }

fn thorough(village: Point) -> Goal { Goal { village, effort: :thorough } }

fn quick(village: Point) -> Goal { Goal { village, effort: :quick } }

// Builds the way that's found, and returns its length. No stretch may need adjusting.
fn build_route(edit network: Network, village: Point, block_size: Int) -> F64? {
  options = Options { block_size }
  var router = Router.new(network.land, options)
  for _ in network.junctions { _ = router.add_junction(network) }

  road = try router.search(network, thorough(village), 3 * block_size)
  var from = road.origin, length = 0.0
  for toward in road.stops {
    length += vector.between(network.junctions[from], toward).length()
    stretch = fit.fit(edit network, Proposal { from, toward, kind: :main }, options.reach())
    expect stretch.adjustments.is_empty()
    from = stretch.to
  }

  length
}

test "a way round a hill is nearly the shortest, whatever the size of the cells" (seed: Int) {
  var rng = random.new(seed)
  cell_size = rng.choice([10, 25, 50, 100, 500]) else panic("there are sizes")
  land = Land.new(1500 / cell_size, 1500 / cell_size, cell_size, (column, row) => {
    is_hill = 500 <= column * cell_size < 1000 and row * cell_size < 1000
    Cell { ground: :slope(if is_hill { 13 } else { 12 }) }
  })

  start = at(rng.below(500), rng.below(900))
  village = at(rng.between(1200, 1450), rng.between(50, 900))
  shortest = vector.between(start, at(500, 1000)).length()
    + 500.0
    + vector.between(at(1000, 1000), village).length()

  var network = Network.new(land, Limits {}, start, 100)
  length = build_route(edit network, village, 50) else panic("there's a way")
  shortfall = vector.between(network.junctions[network.junctions.size - 1], village).length()
  expect shortfall < 150.0 and length + shortfall < 1.15 * shortest
}

test "a way leaves from the junction that's nearest over open ground" {
  land = drawn(["....~....", "....~....", "....~....", "....~....", "........."])
  var network = Network.new(land, Limits {}, at(35, 5), 10)
  far_end = network.build(0, :open(at(25, 45)), :side)
  expect build_route(edit network, at(85, 5), 8) is not none
  expect network.roads[1].from == far_end and network.junctions.last() == at(85, 5)
}

test "a way ends in front of a village that's on a hill, if that's near enough" {
  land = drawn(["...", "..^", "..."])
  var network = Network.new(land, Limits {}, at(2, 15), 10)
  expect build_route(edit network, at(25, 15), 1) is none
  expect build_route(edit network, at(25, 15), 3) is not none
  expect network.junctions.last() == at(19, 15)
}

test "villages with no way wait together, until a junction gives them one" {
  land = drawn(["..~.....~..", "..~.....~..", "..~.....~.."])
  var network = Network.new(land, Limits {}, at(5, 15), 10)
  var router = Router.new(land, Options { block_size: 4 })
  expect router.add_junction(network) == []
  for village in [at(65, 5), at(65, 25), at(105, 15)] {
    expect router.search(network, thorough(village), 12) is none
  }

  shore = network.build(0, :open(at(19, 15)), :main)
  expect router.add_junction(network) == []

  far_shore = network.build(shore, :open(at(30, 15)), :main)
  expect router.add_junction(network) == [thorough(at(65, 5)), thorough(at(65, 25))]
  expect router.search(network, thorough(at(65, 25)), 12)?.origin == far_shore
}

test "a village that's found to be cut off waits for a way too" {
  land = drawn(["..~.....~..", "..~.....~..", "..~.....~.."])
  var network = Network.new(land, Limits {}, at(5, 15), 10)
  var router = Router.new(land, Options { block_size: 4 })
  _ = router.add_junction(network)
  expect not router.wait_if_cut_off(network, quick(at(65, 25)), 12)
  expect router.search(network, thorough(at(65, 5)), 12) is none
  expect router.wait_if_cut_off(network, quick(at(65, 25)), 12)

  // This one is on the next island, which no search has been to.
  expect not router.wait_if_cut_off(network, quick(at(95, 25)), 12)

  _ = network.build(0, :open(at(30, 15)), :main)
  expect router.add_junction(network) == [thorough(at(65, 5)), quick(at(65, 25))]
  expect not router.wait_if_cut_off(network, quick(at(65, 25)), 12)
}
