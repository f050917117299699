// What a town says of a proposal has to be true of what's listed with it.

import random
import streets { Accepted, Cell, Ground, Land, Options, Point, Rejected, Town }
import ./maps { land_of }
import ./model { Terrain, at }

// The south half of the map is a hillside.
fn hilly_terrain() -> Terrain {
  grounds = List.filled_by(900, i => if i / 30 >= 15 { Ground.tilt(0, 40) } else { :slope(0) })
  Terrain { columns: 30, cell_size: 20, grounds }
}

fn hilly_town() -> Town {
  land = land_of(hilly_terrain(), _ => 60)
  var rng = random.new(2)
  streets.grow(land, at(100, 100), edit rng, Options { style: :grid(15.0) })
}

// The start of a rejected proposal, and the point that it was toward.
fn proposed(town: Town, entry: Rejected) -> (Point, Point) {
  (town.junctions[entry.proposal.from], entry.proposal.toward)
}

test "a stretch that's too steep once it has snapped lists the line that's too steep" {
  town = hilly_town()
  entry = town.rejected[87]
  expect town.roads.size == 82
  expect proposed(town, entry) == (at(233, 342), at(156, 321)) and entry.reason == :too_steep
  expect entry.first_end == at(151, 300) and entry.split_road is none
  expect hilly_terrain().is_steeper(at(233, 342), entry.first_end, 12)
}

test "a rejection names the road that it would have split" {
  town = hilly_town()
  entry = town.rejected[8]
  expect proposed(town, entry) == (at(48, 293), at(125, 314)) and entry.reason == :sharp_angle
  expect entry.first_end == at(111, 310)
  expect entry.split_road.map(((from, to)) => (town.junctions[from], town.junctions[to]))
    == (at(151, 300), at(73, 320))
}

test "a level stretch is too steep if a half of the road that it would split is" {
  grounds =
    List.filled_by(1600, i => Ground.slope(if i % 5 == 3 and i / 40 % 5 == 3 { 30 } else { 0 }))
  terrain = Terrain { columns: 40, cell_size: 1, grounds }
  land = land_of(terrain, _ => 60)
  var rng = random.new(3)
  town = streets.grow(land, at(20, 20), edit rng, Options { style: :grid(45.0), block_size: 6 })
  entry = town.rejected[118]
  expect town.roads.size == 173
  expect proposed(town, entry) == (at(33, 21), at(29, 17)) and entry.reason == :too_steep
  expect entry.first_end == at(30, 18)
  expect entry.split_road.map(((from, to)) => (town.junctions[from], town.junctions[to]))
    == (at(27, 19), at(34, 17))

  // The half touches the corner of the steep cell at (28, 18).
  expect not terrain.is_steeper(at(33, 21), entry.first_end, 0)
  expect terrain.is_steeper(at(27, 19), entry.first_end, 12)
}

test "a rejection that didn't snap gives the point that it was proposed toward" {
  town = hilly_town()
  entry = town.rejected[0]
  expect proposed(town, entry) == (at(121, 23), at(167, -42)) and entry.reason == :off_map
  expect entry.first_end == at(167, -42) and entry.split_road is none
}

fn pond_town() -> Town {
  land = Land.new(30, 30, 20, (column, row) => {
    if 11 <= column <= 12 and 16 <= row <= 17 {
      Cell { ground: :water }
    } else {
      Cell { density: 60 }
    }
  })

  var rng = random.new(1)
  streets.grow(land, at(100, 100), edit rng)
}

test "a rejection that had no try gives the point that it was proposed toward" {
  town = pond_town()
  entry = town.rejected[7]
  expect proposed(town, entry) == (at(580, 420), at(580, 340)) and entry.reason == :already_served
  expect entry.first_end == at(580, 340) and entry.split_road is none
}

test "each proposal that a full town refuses gives the point that it was proposed toward" {
  land = Land.new(30, 30, 20, (_, _) => Cell { density: 60 })
  var rng = random.new(1)
  town = streets.grow(land, at(300, 300), edit rng, Options { max_junctions: 2 })
  expect town.roads.size == 1 and town.junctions[1] == at(380, 300) and town.rejected.size == 6
  for Rejected { proposal, reason, first_end, split_road } in town.rejected {
    expect reason == :town_full and first_end == proposal.toward and split_road is none
  }
}

// The start of a stretch, the point that it was proposed toward, and its end.
fn built(town: Town, stretch: Accepted) -> (Point, Point, Point) {
  (town.junctions[stretch.proposal.from], stretch.proposal.toward, town.junctions[stretch.to])
}

test "a stretch that bends, and snaps back to where it was proposed, isn't bent" {
  town = pond_town()
  expect town.roads.size == 112
  expect built(town, town.accepted[70]) == (at(260, 340), at(260, 420), at(260, 420))
  expect town.accepted[70].adjustments == [:snapped]
}

test "a stretch that's shortened, and snaps further than it was proposed, isn't shortened" {
  var rng = random.new(1689)
  land = Land.new(30, 30, 20, (_, _) => {
    if rng.chance(0.1) { Cell { ground: :water } } else { Cell { density: 60 } }
  })

  town = streets.grow(land, at(100, 100), edit rng)
  expect built(town, town.accepted[110]) == (at(386, 360), at(386, 280), at(394, 269))
  expect town.accepted[110].adjustments == [:snapped]
}
