import random
import /tests/maps { drawn, land_of, random_terrain }
import /tests/model { at }

test "the start has to be on dry land" {
  land = drawn([".~"])
  expect Network.new(land, Limits {}, at(20, 0), 10) fails :off_map
  expect Network.new(land, Limits {}, at(10, 0), 10) fails :in_water
}

test "the ground allows a road right up to the limits, and no further" {
  land = drawn([".~~.", "/...", "^..."])
  var network = Network.new(land, Limits { max_grade: 49, longest_bridge: 19 }, at(5, 5), 10)
  expect network.build(0, :open(at(35, 5)), :main) fails :too_much_water
  expect network.build(0, :open(at(15, 5)), :main) fails :too_much_water
  expect network.build(0, :open(at(5, 25)), :main) fails :too_steep
  expect network.build(0, :open(at(-1, 5)), :main) fails :off_map

  network = Network.new(land, Limits { max_grade: 80, longest_bridge: 20 }, at(5, 5), 10)
  expect network.build(0, :open(at(35, 5)), :side) fails :too_much_water
  expect network.build(0, :open(at(35, 5)), :main) == 1
  expect network.build(0, :open(at(5, 25)), :side) == 2
  expect network.roads.map(road => road.is_bridge()) == [true, false]
}

test "a road joins another by splitting it, and can't just cross it" {
  land = drawn(["..", ".."])
  var network = Network.new(land, Limits {}, at(0, 5), 10)
  _ = network.build(0, :open(at(19, 6)), :main)
  corner = network.build(0, :open(at(10, 19)), :side)
  expect network.build(corner, :open(at(10, 0)), :side) fails :blocked
  expect network.build(corner, :junction(each(0, corner)), :side) fails :blocked
  expect network.build(corner, :open(at(19, 6)), :side) fails :blocked

  expect network.build(corner, :road(0, at(10, 6)), :side) == 3
  expect network.roads.map(road => (road.from, road.to, road.kind))
    == [(0, 3, :main), (0, 2, :side), (3, 1, :main), (2, 3, :side)]
}

test "a road isn't split if that would bend it onto a cliff" {
  land = drawn(["...", ".^.", "..."])
  var network = Network.new(land, Limits {}, at(0, 9), 10)
  _ = network.build(0, :open(at(29, 9)), :main)
  corner = network.build(1, :open(at(25, 25)), :side)
  expect network.build(corner, :road(0, at(25, 11)), :side) fails :too_steep
  expect network.build(corner, :road(0, at(25, 9)), :side) succeeds
}

test "a road may graze one water cell's corner, but can't pass between two" {
  limits = Limits { longest_bridge: each(0, 300) }
  (from, to) = each((at(5, 5), at(15, 15)), (at(15, 15), at(5, 5)))
  (pond, stream) = (drawn([".~", ".."]), drawn([".~", "~."]))
  var network = Network.new(pond, limits, from, 10)
  expect network.build(0, :open(to), :main) succeeds
  expect network.roads[0].water == 0

  network = Network.new(stream, limits, from, 10)
  expect network.build(0, :open(to), :main) fails :too_much_water
}

test "a bridge isn't split if that would bend a half between two water cells" {
  land = drawn([".~.", "~..", "..."])
  (near, far) = (at(5, 5), at(25, 24))
  (from, to) = each((near, far), (far, near))
  var network = Network.new(land, Limits {}, from, 10)
  _ = network.build(0, :open(to), :main)
  corner = network.build(if from == far { 0 } else { 1 }, :open(at(12, 28)), :side)
  expect network.build(corner, :road(0, at(15, 15)), :side) fails :too_much_water
  expect network.build(corner, :road(0, at(15, 14)), :side) succeeds
}

test "no series of wild requests breaks a rule, and a refusal changes nothing" (seed: Int) {
  var rng = random.new(seed)
  terrain = random_terrain(edit rng, 5, each(1, 3), 0.3)
  land = land_of(terrain, _ => 100)
  limits = Limits { max_grade: 20, longest_bridge: 3, longest_side_bridge: rng.below(6) }
  var network = Network.new(land, limits, at(2, 2), rng.between(1, 4)) catch :in_water { return }
  for _ in 0..150 {
    point = at(rng.between(-1, land.width), rng.between(-1, land.height))
    end: End = match rng.below(3) {
      0 => :junction(rng.below(network.junctions.size))
      1 if network.roads.size > 0 => :road(rng.below(network.roads.size), point)
      else => :open(point)
    }

    before = (copy network.junctions, copy network.roads)
    kind = if rng.chance(0.5) { Kind.main } else { Kind.side }
    _ = network.build(rng.below(network.junctions.size), end, kind) catch _ {
      expect (network.junctions, network.roads) == before
    }
  }

  expect model.broken_rule(network.junctions, network.roads, terrain, limits) is none
}
