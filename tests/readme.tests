// The town of README.md's example. slow/importer.sh runs the example itself.

import random
import streets { Cell, Land, Limits, Lot, LotOptions, Options, Town }
import ./lot_model
import ./model { at }

fn readme_town() -> (Land, Town) {
  land = Land.new(100, 100, 20, (column, row) => {
    if 60 <= column < 66 { return Cell { ground: :water } }
    Cell { density: 60, ground: :slope(if row < 10 { 30 } else { 2 }) }
  })

  var rng = random.new(7)
  options = Options { style: :grid(15.0), limits: Limits { max_grade: 10, longest_bridge: 150 } }
  town = streets.grow(land, at(800, 1000), edit rng, options)
  (land, town)
}

test "the README's town has its streets and lots, each wholly in the block that it names" {
  (land, town) = readme_town()
  expect town.roads.size == 1478 and town.blocks.size == 696

  layout = streets.lay_out(land, town)
  expect layout.streets.size == 110
  expect layout.lots.size == 3924 and layout.lots.size + layout.refused.size == 9342
  expect layout.lot_at(0, 12)?.door == at(137, 819)

  // Every edge of a block is a road, so a lot that touches none is all in one place.
  roads = town.roads.map(road => [town.junctions[road.from], town.junctions[road.to]])
  for each in layout.lots {
    expect not roads.any(road => lot_model.overlap(each.corners, road))
    expect each.block == lot_model.block_at(each.corners[0], town.junctions, town.blocks)
  }
}

test "the README's town has the same lots by the hundred" {
  (land, town) = readme_town()
  layout = streets.lay_out(land, town, LotOptions { by_the_hundred: true })
  expect layout.streets.size == 110 and layout.lots.size == 3924 and layout.refused.size == 5418

  lot = streets.lay_out(land, town).lot_at(0, 12) else panic("the example finds this lot")
  expect layout.lot_at(0, 204) == Lot { ..lot, number: 204 } and lot.door == at(137, 819)
  expect layout.lots.map(each => each.number).max() == 3106
}
