import random
import ./land { Cell }
import ./network { End, Limits }
import /tests/model { at }

// Draws a map of 10-unit cells, where a digit is a density and ~ is water with people on it.
// Returns the density of each village. With blocks of 5 units, a square is 4 cells wide.
fn villages_on(rows: [Str]) -> List<Int> {
  land = Land.new(rows[0].size, rows.size, 10, (column, row) => {
    if rows[row][column] == '~' { return Cell { density: 50, ground: :water } }
    Cell { density: Int(rows[row][column].to_digit(10) else 0) }
  })

  find_villages(land, Options { block_size: 5, min_density: 2 }).map(village => village.density)
}

test "a village is a group of cells in one square, and is known by its densest" {
  expect villages_on(["2.5.", "2.2.", "222."]) == [5]
  expect villages_on(["2.5.", ".3.."]) == [2, 5, 3]
  expect villages_on([each("4~3.", "413.")]) == [4, 3]
  expect villages_on(["23456789"]) == [5, 9]
  expect villages_on(["2", "3", "4", "5", "6"]) == [5, 6]
}

test "a country road sets out from the nearest junction, as roads are added and split" (seed: Int) {
  land = Land.new(1, 1, 100, (_, _) => Cell {})
  var rng = random.new(seed), network = Network.new(land, Limits {}, at(50, 50), 10)
  var departures = Departures {}
  _ = network.build(0, :open(at(60, 50)), :main)
  for _ in 0..200 {
    point = at(rng.below(100), rng.below(100))
    end: End = if rng.chance(0.5) {
      :open(point)
    } else {
      :road(rng.below(network.roads.size), point)
    }

    from = rng.below(network.junctions.size)
    _ = network.build(from, end, if rng.chance(0.3) { :main } else { :side }) catch :blocked {
      continue
    }

    if rng.chance(0.5) { continue }

    departures.catch_up(network)
    village = at(rng.below(100), rng.below(100))
    for is_on_main_road in [false, true] {
      ends = network.roads
        .filter(road => road.kind == :main or not is_on_main_road)
        .flat_map(road => [road.from, road.to])
      found = departures.nearest(village, is_on_main_road)
      expect ends.has(found)
      expect ends.map(id => village.distance_squared(network.junctions[id])).min()
        == village.distance_squared(network.junctions[found])
    }
  }
}

// Lists the x of each village that gets a try, if they're all refused for one reason. The map is
// too narrow for a detour.
fn tries_refused_as(reason: Reason) -> List<Int> {
  densities = Map.of_pairs([(91, 9), (99, 8), (101, 7), (109, 6)])
  land = Land.new(120, 1, 1, (column, _) => Cell { density: densities.get(column) else 0 })
  network = Network.new(land, Limits {}, at(0, 0), 20)
  var villages = Villages.new(land, Options { block_size: 10 }), tried = List<Int>()
  while villages.next_road(network) is some(road) {
    tried.push(road.village.x)
    villages.note_refusal(road.village, reason)
  }

  tried
}

test "once the ground has stopped a village's last try, the others in its plot get none" {
  expect tries_refused_as(each(Reason.too_steep, :too_much_water)) == [91, 91, 101, 101]
  expect tries_refused_as(each(Reason.sharp_angle, :blocked, :too_short, :already_linked))
    == [91, 91, 99, 99, 101, 101, 109, 109]
}
