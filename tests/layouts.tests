// Compares whole layouts with the slow model's, on random land and with random options.

import random { Rng }
import streets { Cell, Land, Layout, Limits, Lot, LotOptions, Options, Refused, Town }
import ./lot_model
import ./maps { random_land, random_roads, side_road }
import ./model { at }

fn random_options(edit rng: Rng) -> LotOptions {
  LotOptions {
    frontage: rng.between(6, 12),
    depth: rng.between(4, 20),
    setback: rng.between(2, 6),
    max_grade: rng.below(50),
    min_density: rng.below(9),
  }
}

// Numbers the town both ways, which has to change nothing else.
fn expect_to_match_model(land: Land, town: Town, options: LotOptions) {
  plain = checked_layout(land, town, options)
  hundreds = checked_layout(land, town, LotOptions { ..options, by_the_hundred: true })
  expect without_numbers(hundreds) == without_numbers(plain)
}

fn without_numbers(layout: Layout) -> (List<Lot>, List<Refused>) {
  lots = layout.lots.map(lot => Lot { ..lot, number: 0 })
  (lots, layout.refused.map(site => Refused { ..site, number: 0 }))
}

fn checked_layout(land: Land, town: Town, options: LotOptions) -> Layout {
  layout = streets.lay_out(land, town, options)
  expect layout.streets == lot_model.streets_of(town.junctions, town.roads)
  expect (layout.lots, layout.refused) == lot_model.lots_of(land, town, options)
  expect layout.lots.all(lot => layout.lot_at(lot.street, lot.number) == lot)
  expect layout.refused.all(site => layout.lot_at(site.street, site.number) is none)
  expect_no_harm(layout, land, town)
  layout
}

// These are the rules that must always hold, whatever the others say.
fn expect_no_harm(layout: Layout, land: Land, town: Town) {
  expect layout.streets.flat_map(street => street.roads).sorted()
    == List.filled_by(town.roads.size, id => Size(id))
  expect Set.of(layout.lots.map(lot => (lot.street, lot.number))).size == layout.lots.size

  roads = town.roads.map(road => [town.junctions[road.from], town.junctions[road.to]])
  for i, lot in layout.lots {
    expect not layout.lots[..i].any(other => lot_model.overlap(lot.corners, other.corners))
    expect not roads.any(road => lot_model.overlap(lot.corners, road))
    expect lot_model.cells_under(lot.corners, land).all(cell => cell.ground != :water)
  }
}

test "any hand-drawn town has the model's lots, though its roads cross or overlap" (seed: Int) {
  var rng = random.new(seed)
  cell_size = each(3, 20)
  land = random_land(edit rng, 120 / cell_size, cell_size, 0.2 * rng.float())
  step = each(1, 17)
  junctions = List.filled_by(8, _ => at(step * rng.below(120 / step), step * rng.below(120 / step)))
  town = Town { junctions, roads: random_roads(edit rng, junctions, rng.between(1, 8)) }
  expect_to_match_model(land, town, random_options(edit rng))
}

test "any grown town has the model's lots" (seed: Int) {
  var rng = random.new(seed)
  (land, start) = (random_land(edit rng, 12, 12, 0.2 * rng.float()), at(70, 70))
  if not land.is_dry(start) { return }

  options = Options {
    style: if rng.chance(0.5) { :grid(360.0 * rng.float()) } else { :radial(start) },
    limits: Limits { max_grade: 30, longest_side_bridge: 20 },
    block_size: rng.between(25, 50),
    urban_density: 8,
  }

  expect_to_match_model(
    land,
    streets.grow(land, start, edit rng, options),
    random_options(edit rng),
  )
}

test "any street with long sections has the model's lots" (seed: Int) {
  var rng = random.new(seed)
  var town = Town { junctions: [at(0, 10)], roads: [] }
  for id in 1..5 {
    length = rng.choice([5, 40, 304, 310, 620]) else panic("there's a choice")
    town.junctions.push(at(town.junctions[id - 1].x + length, 10))
    town.roads.push(if rng.chance(0.5) { side_road(id - 1, id) } else { side_road(id, id - 1) })
  }

  for id in 0..5 {
    if rng.chance(0.3) { continue }
    town.roads.push(side_road(id, town.junctions.size))
    town.junctions.push(at(town.junctions[id].x, 30))
  }

  land = Land.new(25, 1, 100, (_, _) => Cell { density: rng.below(3) })
  expect_to_match_model(land, town, LotOptions { frontage: 6, depth: 4, setback: 2 })
}

fn largest_plain() -> Land { Land.new(1, 1, 1_000_000, (_, _) => Cell { density: 1 }) }

const diagonal: Town = Town {
  junctions: [at(0, 0), at(999_999, 999_999)],
  roads: [side_road(0, 1)],
}

test "a frontage or a setback that's longer than any road leaves no sites" {
  huge = each(1_414_213, Int.max_value())
  options = each(LotOptions { frontage: huge }, LotOptions { setback: huge })
  layout = streets.lay_out(largest_plain(), diagonal, options)
  expect layout.streets.size == 1 and layout.lots.is_empty() and layout.refused.is_empty()
}

test "a site that's deeper than any map is off it" {
  options = LotOptions {
    frontage: 200_000,
    depth: each(1_999_997, 3_999_995, Int.max_value()),
    setback: each(2, 600_000),
  }

  layout = streets.lay_out(largest_plain(), diagonal, options)
  expect layout.lots.is_empty() and layout.refused.size == if options.setback == 2 { 14 } else { 2 }
  expect layout.refused.all(site => site.reason == :off_map)
}

test "huge lots on the largest map are the model's" {
  options = LotOptions { frontage: 100_000, depth: 300_000, setback: each(2, 100_000) }
  expect_to_match_model(largest_plain(), diagonal, options)
  expect not streets.lay_out(largest_plain(), diagonal, options).lots.is_empty()
}
