import random
import /tests/maps { drawn, land_of, random_terrain }
import /tests/model { at }

fn Land.between(self, a: Point, b: Point) -> Survey? { @survey(Segment { a, b }) }

test "a map has to have cells, and fit the coordinates" {
  expect Land.new(each(0, -1), 1, 1, (_, _) => Cell {}) fails :empty
  expect Land.new(1, 1, 0, (_, _) => Cell {}) fails :empty
  expect Land.new(1, 2, each(500_001, Int.max_value()), (_, _) => Cell {}) fails :too_large
  expect Land.new(1, 2, 500_000, (_, _) => Cell {}).height == 1_000_000
}

test "a point belongs to one cell, or is off the map" {
  land = drawn([".~", ".."])
  expect land.is_dry(at(9, 0)) and land.is_dry(at(19, 10))
  expect not land.is_dry(each(at(10, 0), at(19, 9), at(-1, 0), at(0, 20), at(20, 10)))
  expect land.between(at(0, 0), at(0, 20)) is none
}

test "a map gives back each cell as it was given" (cells: [Cell; 6]) {
  land = Land.new(3, 2, 10, (column, row) => cells[row * 3 + column])
  for i, cell in cells { expect land.cell_at(at(i % 3 * 10, i / 3 * 10 + 9)) == cell }
}

test "all the water under a road is added up" {
  land = drawn([".~.~~."])
  expect land.between(at(5, 5), at(25, 5)) == Survey { grade: 0, water: 10 }
  expect land.between(at(55, 5), at(5, 5)) == Survey { grade: 0, water: 30 }
  expect land.between(at(5, 5), at(25, 6)) == Survey { grade: 0, water: 11 }
}

test "a tilt is steep going up, and level going across" {
  land = drawn(["//", "//"])
  expect land.between(at(0, 0), at(15, 0))?.grade == 50
  expect land.between(at(0, 0), at(0, 15))?.grade == 0
  expect land.between(at(9, 12), at(0, 0))?.grade == 30
}

test "a road can't slip between two cliffs that meet at a corner" {
  expect drawn(each([".^", ".."], ["..", "^."])).between(at(5, 5), at(15, 15))?.grade == 80
}

test "a road only slips through water if it's dry on both sides of the corner" {
  (a, b) = (at(14, 5), at(5, 14))  // The corner is at (9.5, 9.5).
  expect drawn(["~.", ".~"]).between(a, b)?.slips_through_water == true
  expect drawn(each(["~~", ".~"], ["~.", "~~"], [".~", "~."])).between(a, b)?.slips_through_water
    == false
}

test "the longest road on the largest map is measured exactly" {
  land = Land.new(2, 1, max_side / 2, (_, _) => Cell { ground: :water })
  expect land.between(at(0, 0), at(400_000, 300_000))?.water == 500_000

  (first, last) = (at(0, 0), at(max_side - 1, max_side - 1))
  sea = Land.new(1, 1, max_side, (_, _) => Cell { ground: :water })
  expect sea.between(first, last)?.water == 1_414_213
  wall = Land.new(1, 1, max_side, (_, _) => Cell { ground: :tilt(max_side, max_side) })
  expect wall.between(last, first)?.grade == 1_414_214
}

test "a survey gives the lowest limits that the model says a road meets" (seed: Int) {
  var rng = random.new(seed)
  terrain = random_terrain(edit rng, 5, each(1, 2, 7, 200_000), 0.9)
  land = land_of(terrain, _ => 100)
  for _ in 0..30 {
    a = at(rng.below(land.width), rng.below(land.height))
    b = at(rng.below(land.width), rng.below(land.height))
    if a == b { continue }

    Survey { grade, water, slips_through_water } =
      land.between(a, b) else panic("both ends are on the map")
    expect slips_through_water == terrain.slips_through_water(a, b)
    expect not terrain.is_steeper(a, b, grade) and not terrain.is_wetter(a, b, water)
    expect grade == 0 or terrain.is_steeper(a, b, grade - 1)
    expect water == 0 or terrain.is_wetter(a, b, water - 1)
    expect land.is_dry(a) == terrain.is_dry(a)
  }
}
