// What a town says of a proposal has to be true of what's listed with it.

import random
import streets { Cell, Ground, Land, Options, Town }
import ./model { Terrain, at }

// The south half of the map is a hillside.
fn hilly_terrain() -> Terrain {
  grounds = List.filled_by(900, i => if i / 30 >= 15 { Ground.tilt(0, 40) } else { :slope(0) })
  Terrain { columns: 30, cell_size: 20, grounds }
}

fn hilly_town() -> Town {
  grounds = hilly_terrain().grounds
  land =
    Land.new(30, 30, 20, (column, row) => Cell { density: 60, ground: grounds[row * 30 + column] })
  var rng = random.new(2)
  streets.grow(land, at(100, 100), edit rng, Options { style: :grid(15.0) })
}

test "a stretch that's too steep once it has snapped lists the line that's too steep" {
  town = hilly_town()
  entry = town.rejected[87]
  start = town.junctions[entry.proposal.from]
  expect town.roads.size == 82
  expect (start, entry.proposal.toward) == (at(233, 342), at(156, 321))
    and entry.reason == :too_steep
  expect hilly_terrain().is_steeper(start, entry.first_end, 12)
}
