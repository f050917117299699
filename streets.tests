import random
import /tests/maps { land_of, map_of, middle, random_terrain }
import /tests/model { Terrain, at }
import /tests/towns { town_on }

fn crowded_plain() -> Land { map_of((_, _) => Cell { density: 100 }) }

fn has_reason(town: Town, reason: Reason) -> Bool {
  town.rejected.any(each => each.reason == reason)
}

test "a town can't start off the map or in water" {
  expect town_on(crowded_plain(), at(2000, 0)) fails :off_map
  expect town_on(map_of((_, _) => Cell { ground: :water }), middle) fails :in_water
}

test "where nobody lives, nothing is built" {
  town = town_on(map_of((_, _) => Cell {}), middle)
  expect town.junctions == [middle] and town.roads.is_empty() and town.blocks.is_empty()
  expect town.rejected.map(each => each.reason) == List.filled(4, Reason.no_people)
}

test "a river is crossed only if a bridge may be that long" {
  land =
    map_of((x, _) => if 1200 <= x < 1400 { Cell { ground: :water } } else { Cell { density: 100 } })
  bridged = town_on(land, middle, Options { limits: Limits { longest_bridge: 220 } })
  expect bridged.junctions.any(point => point.x >= 1400)
  expect bridged.roads.any(road => road.is_bridge())
  expect bridged.roads.all(road => road.kind == :main or not road.is_bridge())

  stranded = town_on(land, middle, Options { limits: Limits { longest_bridge: 199 } })
  expect stranded.junctions.all(point => point.x < 1200) and has_reason(stranded, :too_much_water)
}

test "a ridge is crossed only if a road may be that steep" {
  land = map_of((x, _) => Cell { density: 100, ground: :slope(if x == 1200 { 20 } else { 0 }) })
  over = town_on(land, middle, Options { limits: Limits { max_grade: 20 } })
  expect over.junctions.any(point => point.x > 1220) and not has_reason(over, :too_steep)

  stopped = town_on(land, middle, Options { limits: Limits { max_grade: 19 } })
  expect stopped.junctions.all(point => point.x < 1200) and has_reason(stopped, :too_steep)
}

test "a town stops at its limit of junctions, and says so" {
  most = each(1, 2, 40)
  town = town_on(crowded_plain(), middle, Options { max_junctions: most })
  expect town.junctions.size == most and has_reason(town, :town_full)
}

test "the same random numbers give the same town, and others give another" {
  land = crowded_plain()
  expect town_on(land, middle, seed: 1) == town_on(land, middle, seed: 1)
  expect town_on(land, middle, seed: 1) != town_on(land, middle, seed: 2)
}

test "a town on any land, at any scale, keeps every rule" (seed: Int) {
  var rng = random.new(seed)
  cell_size = each(1, 9, 100_000)
  terrain = random_terrain(edit rng, 10, cell_size, 0.5 * rng.float())
  hamlets = List.filled_by(rng.below(20), _ => rng.below(100))
  is_crowded = each(true, false)
  land = land_of(terrain, i => if is_crowded or hamlets.has(i) { 100 } else { 0 })
  start = at(rng.below(land.width), rng.below(land.height))
  if not terrain.is_dry(start) { return }

  limits = Limits {
    max_grade: rng.below(40),
    longest_bridge: rng.below(4 * cell_size),
    longest_side_bridge: rng.below(2 * cell_size),
  }

  center = at(rng.between(-land.width, 2 * land.width), rng.below(land.height))
  options = Options {
    style: if rng.chance(0.5) { :grid(360.0 * rng.float()) } else { :radial(center) },
    limits,
    block_size: rng.between(cell_size / 2 + 1, 3 * cell_size),
    urban_density: rng.between(1, 600),
    main_spacing: rng.between(1, 6),
  }

  town = grow(land, start, edit rng, options)
  expect town.junctions[0] == start
  expect model.broken_rule(town.junctions, town.roads, terrain, limits) is none
  expect model.block_fault(town.junctions, town.roads, town.blocks) is none
  expect_accounts_to_balance(town)
}

// Each accepted proposal adds a road, and one more if it snaps to a new junction on an old road.
fn expect_accounts_to_balance(town: Town) {
  var junctions = 1, roads = 0
  for Accepted { proposal, to, adjustments } in town.accepted {
    expect proposal.from < junctions and to <= junctions
    expect town.junctions[to] == proposal.toward or not adjustments.is_empty()
    roads += if to == junctions and adjustments.has(:snapped) { 2 } else { 1 }
    if to == junctions { junctions += 1 }
  }

  expect junctions == town.junctions.size and roads == town.roads.size
  expect town.rejected.all(each => each.proposal.from < junctions)
}

// Counts the side streets that run within two degrees of a style's directions, and all of them.
fn count_aligned(town: Town, axis_degrees: fn(F64, F64) -> F64) -> (Int, Int) {
  streets = town.roads.filter(road => road.kind == :side)
  aligned = streets.count(road => {
    (a, b) = (town.junctions[road.from], town.junctions[road.to])
    degrees = F64(b.y - a.y).atan2(F64(b.x - a.x)).to_degrees()
    off = degrees - axis_degrees(F64(a.x + b.x) / 2.0, F64(a.y + b.y) / 2.0)
    (off - 90.0 * (off / 90.0).round()).abs() < 2.0
  })

  (aligned, streets.size)
}

test "most side streets follow the style" {
  grid = town_on(crowded_plain(), middle, Options { style: :grid(25.0) })
  (on_grid, in_grid) = count_aligned(grid, (_, _) => 25.0)
  expect in_grid > 500 and on_grid > in_grid * 3 / 4

  radial = town_on(crowded_plain(), middle, Options { style: :radial(middle) })
  (on_web, in_web) = count_aligned(radial, (x, y) => (y - 1000.0).atan2(x - 1000.0).to_degrees())
  expect in_web > 500 and on_web > in_web / 2
}

test "a crowded plain is filled with blocks of about the size that was asked for" {
  town = town_on(crowded_plain(), middle, Options { block_size: 100 })
  expect town.blocks.sum(block => block.area) > 0.85 * 2000.0 * 2000.0
  expect town.blocks.all(block => 2000.0 < block.area < 25_000.0)
}

test "side streets thin out with the people, and stop where they do" {
  land = map_of((x, _) => Cell { density: if x < 800 { 100 } else if x < 1600 { 8 } else { 2 } })
  town = town_on(land, at(800, 1000), Options { min_density: 3 })
  xs = town.roads.filter(road => road.kind == :side).map(road => town.junctions[road.to].x)

  // In the thin part, a street has a chance of 0.4 from each of its ends, and so 0.64 in all.
  expect xs.count(x => x < 800) * 3 / 4 > xs.count(x => x >= 800) > 0
  expect xs.all(x => x < 1600 + 80) and has_reason(town, :no_people)
}

test "options at the ends of their ranges still give a sound town" {
  side = each(1, 7, 1_000_000)
  terrain = Terrain { columns: 1, cell_size: side, grounds: [:slope(0)] }
  limits = Limits { max_grade: 0, longest_bridge: each(0, 2_000_000) }
  options = Options {
    style: each(Style.grid(1.0e300), :radial(at(0, 0)), :radial(at(-4_000_000, 4_000_000))),
    limits,
    block_size: each(1, 999_999),
    main_spacing: each(1, Int.max_value()),
    urban_density: each(1, Int.max_value()),
    max_junctions: 30,
  }

  town = town_on(land_of(terrain, _ => 100), each(at(0, 0), at(side - 1, side - 1)), options)
  expect model.broken_rule(town.junctions, town.roads, terrain, limits) is none
  expect model.block_fault(town.junctions, town.roads, town.blocks) is none
}

test "country roads through rough land keep every rule" (seed: Int) {
  var rng = random.new(seed)
  terrain = random_terrain(edit rng, 30, 10, 0.3)
  hamlets = List.filled_by(8, _ => rng.below(900))
  land = land_of(terrain, i => if hamlets.has(i) { 100 } else { 0 })
  start = at(rng.below(land.width), rng.below(land.height))
  if not terrain.is_dry(start) { return }

  limits = Limits { longest_bridge: rng.below(25) }
  town = grow(land, start, edit rng, Options { limits, block_size: rng.between(1, 15) })
  expect model.broken_rule(town.junctions, town.roads, terrain, limits) is none
  expect model.block_fault(town.junctions, town.roads, town.blocks) is none
  expect_accounts_to_balance(town)
}

// That no position strays out of range is the one thing that isn't proved of the floats.
test "long stretches and bridges at the corners of the largest map stay in range" (seed: Int) {
  var rng = random.new(seed)
  terrain = random_terrain(edit rng, 8, 125_000, rng.float())
  is_crowded = each(true, false)
  land = land_of(terrain, i => if is_crowded or i is 0 | 7 | 56 | 63 { 100 } else { 0 })
  start = at(each(0, 999_999), if rng.chance(0.5) { 0 } else { 999_999 })
  if not terrain.is_dry(start) { return }

  center = at(rng.between(-4_000_000, 4_000_000), rng.between(-4_000_000, 4_000_000))
  limits = Limits { longest_bridge: 2_000_000, longest_side_bridge: rng.below(2_000_001) }
  options = Options {
    style: if rng.chance(0.5) { :grid(360.0 * rng.float()) } else { :radial(center) },
    limits,
    block_size: each(1_000_000, rng.between(100_000, 1_000_000)),
    main_spacing: rng.between(1, 9),
  }

  town = grow(land, start, edit rng, options)
  expect model.broken_rule(town.junctions, town.roads, terrain, limits) is none
  expect model.block_fault(town.junctions, town.roads, town.blocks) is none
}

test "a stretch can be too short with no road in its way, and its reason allows for that" {
  // The start is on a ledge, and the only village is a few steps away.
  land = map_of((x, y) => {
    if at(x, y) == middle { Cell { density: 100 } } else { Cell { ground: :slope(50) } }
  })

  town = town_on(land, middle)
  expect town.roads.is_empty() and has_reason(town, :too_short)
  expect Reason.too_short.explanation.starts_with("it would be too short")
}

test "a town is the same whether people are counted by the hectare or the square kilometer" {
  towns = [1, 100].map(unit => {
    land = Land.new(50, 50, 20, (column, _) => {
      Cell { density: unit * (if column < 25 { 50 } else { 15 }) }
    })

    town_on(land, at(200, 500), Options { min_density: 20 * unit, urban_density: 50 * unit })
  })

  expect towns[1].roads.size == 165 and towns[1] == towns[0]
}

// The unit is a power of two, so that floats round the same way in both towns.
test "any town is the same in a larger unit of density, up to the largest" (seed: Int) {
  var rng = random.new(seed)
  densities = List.filled_by(400, _ => if rng.chance(0.2) { rng.below(256) } else { 0 })
  (least, urban) = (rng.between(1, 100), rng.between(1, 300))
  towns = [1, 1 << each(4, 12, 24)].map(unit => {
    land = Land.new(20, 20, 100, (column, row) => {
      Cell { density: unit * densities[row * 20 + column] }
    })

    town_on(land, middle, Options { min_density: least * unit, urban_density: urban * unit }, seed)
  })

  expect towns[0] == towns[1]
}

// The stream is one cell wide, and its cells touch only at their corners.
fn diagonal_stream() -> Land {
  Land.new(50, 50, 20, (column, row) => {
    if column == row { Cell { ground: :water } } else { Cell { density: 100 } }
  })
}

fn is_above_stream(point: Point) -> Bool { point.x / 20 > point.y / 20 }

test "with no bridges, a town keeps to its own bank of a diagonal stream" {
  start = at(700, 200)
  options = Options { style: :radial(start), limits: Limits { longest_bridge: 0 } }
  expect town_on(diagonal_stream(), start, options, each(1..=100)).junctions.all(is_above_stream)
}

test "only main roads cross a diagonal stream, and they're bridges" {
  town = town_on(diagonal_stream(), at(700, 200), Options { style: :grid(45.0) }, each(1..=100))
  expect not town.junctions.all(is_above_stream)
  for road in town.roads {
    if is_above_stream(town.junctions[road.from]) != is_above_stream(town.junctions[road.to]) {
      expect road.kind == :main and road.water >= 1
    }
  }
}

// Small cells and a diagonal grid send many roads exactly through corners.
test "only bridges get from one bank to another, however the water lies" (seed: Int) {
  var rng = random.new(seed)
  grounds =
    List.filled_by(144, i => if i > 0 and rng.chance(0.3) { Ground.water } else { :slope(0) })
  terrain = Terrain { columns: 12, cell_size: rng.between(1, 5), grounds }
  limits = Limits { longest_bridge: if rng.chance(0.5) { 0 } else { 6 } }
  options = Options { style: :grid(45.0), limits, block_size: rng.between(2, 6) }
  town = town_on(land_of(terrain, _ => 100), at(0, 0), options, seed)
  expect model.broken_rule(town.junctions, town.roads, terrain, limits) is none
}
