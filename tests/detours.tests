// A country road has to find the way round a hill or a lake, if there's a wide enough one.

import random
import streets { Cell, Ground, Land, Options, Point, Town }
import ./model { at, shortest_drives }
import ./towns { has_road_near }

const steep: Ground = :slope(30)
const village: Point = at(3512, 1512)

// The town is in the west of the map, and the village in the east.
fn town_beside(ground: Ground, seed: Int, is_obstacle: fn(Int, Int) -> Bool) -> Town {
  land = Land.new(160, 120, 25, (column, row) => {
    if is_obstacle(column, row) { return Cell { ground } }
    if (column, row) == (140, 60) { return Cell { density: 50 } }
    Cell { density: if 8 <= column <= 31 and 48 <= row <= 71 { 100 } else { 0 } }
  })

  var rng = random.new(seed)
  streets.grow(land, at(500, 1500), edit rng)
}

fn reaches_village(town: Town) -> Bool {
  drives = shortest_drives(town.junctions, town.roads)
  for id, junction in town.junctions {
    if junction.distance_squared(village) < 240 * 240 and drives[id] <= 6000.0 { return true }
  }

  false
}

test "a road goes round a hill" {
  town = town_beside(steep, each(1..=100), (column, row) => 64 <= column <= 95 and 44 <= row <= 75)
  expect reaches_village(town)
}

test "a road goes round a lake" {
  town = town_beside(:water, each(1..=100), (column, row) => 64 <= column <= 95 and 20 <= row <= 99)
  expect reaches_village(town)
}

test "a road finds the pass through a ridge" {
  town = town_beside(steep, each(1..=100), (column, row) => {
    76 <= column <= 83 and not (10 <= row <= 19)
  })

  expect reaches_village(town)
}

test "a road goes past a village, to get into a hollow that opens the other way" {
  town = town_beside(steep, each(1..=100), (column, row) => {
    120 <= column <= 151 and 40 <= row <= 79 and not (128 <= column and 48 <= row <= 71)
  })

  expect reaches_village(town)
}

test "no road gets over a ridge that has no pass" {
  town = town_beside(steep, each(1..=100), (column, _) => 76 <= column <= 83)
  expect town.junctions.all(point => point.x < 1900)
}

// The road is nearest to the village at (1895, 1436), and goes eight stretches along the ridge.
test "a village with no way to it gets no more proposals" {
  town = town_beside(steep, 1, (column, _) => 76 <= column <= 83)
  expect (town.accepted.size, town.rejected.size) == (111, 101)
  expect town.junctions.last() == at(1896, 798)
}

// These are the counts with no detour, so one would show.
test "hamlets on a plain get no detours" {
  var rng = random.new(1)
  land = Land.new(100, 100, 50, (_, _) => Cell { density: if rng.chance(0.02) { 20 } else { 0 } })
  town = streets.grow(land, at(0, 0), edit rng)
  expect (town.accepted.size, town.rejected.size) == (1162, 464)
  expect town.junctions.last() == at(1440, 60)
}

test "a country road bridges a river that has no way round" {
  town = town_beside(:water, each(1..=100), (column, _) => 76 <= column <= 79)
  expect reaches_village(town) and town.roads.any(road => road.is_bridge())
}

test "a way is found on the largest map, however many blocks fit in a cell" {
  land = Land.new(4, 4, 250_000, (column, row) => {
    if column == 1 and row < 3 { return Cell { ground: steep } }
    Cell { density: if (column, row) == (2, 0) { 1 } else { 0 } }
  })

  var rng = random.new(1)
  options = Options { urban_density: Int.max_value() }
  town = streets.grow(land, at(0, 0), edit rng, options)
  expect has_road_near(town, at(625_000, 125_000))
}

test "a detour that ends in front of a village doesn't wander on along the cliff" {
  // The start is in a hollow that opens to the west, and the village is just up a long cliff.
  land = Land.new(160, 200, 25, (column, row) => {
    if (column, row) == (140, 100) { return Cell { density: 50, ground: steep } }
    is_rim = 20 <= column < 40 and 90 <= row < 110 and not (column < 36 and 98 <= row < 102)
    if is_rim or column >= 136 { Cell { ground: steep } } else { Cell {} }
  })

  var rng = random.new(each(1..=20))
  town = streets.grow(land, at(890, 2500), edit rng)
  expect has_road_near(town, at(3512, 2512))
  expect town.junctions.all(point => point.x < 3000 or (point.y - 2512).abs() < 400)
}

test "a way that only opens up later is taken" (seed: Int) {
  // The west bank has the start, and a river town behind a ridge. Once that town has bridged the
  // river, there's a way round another ridge to the densest village, which was tried first.
  land = Land.new(160, 60, 25, (column, row) => {
    if (30 <= column < 36 or 120 <= column < 126) and row < 50 { return Cell { ground: steep } }
    if 80 <= column < 84 { return Cell { ground: :water } }
    if (column, row) == (150, 5) { return Cell { density: 200 } }
    Cell { density: if 60 <= column < 96 and row < 16 { 100 } else { 0 } }
  })

  var rng = random.new(seed)
  town = streets.grow(land, at(100, 100), edit rng)
  expect has_road_near(town, at(3762, 137))
}
