// Wherever a strip of open ground two blocks wide leads from a junction to a village, that village
// has to get a road.

import random { Rng }
import streets { Ground, Options, Point, Town }
import ./maps { land_of }
import ./model { Terrain, at }
import ./towns { any_options, has_road_near }

// Each map is this many blocks wide.
const map_blocks = 24

// A cell may be anything from a quarter of a block to a few blocks wide.
fn any_sizes(edit rng: Rng) -> (Int, Int) {
  block_size = if rng.chance(0.3) { rng.between(1, 8) } else { rng.between(9, 20_000) }
  widest = if rng.chance(0.6) { block_size } else { 4 * block_size }
  (block_size, rng.between(block_size.ceil_div(4), widest))
}

fn any_obstacle(edit rng: Rng) -> Ground {
  match rng.below(3) {
    0 => :water
    1 => :slope(rng.between(13, 40))
    else => :tilt(rng.between(-30, 30), rng.between(-30, 30))
  }
}

// The villages are single cells that don't touch, and the town is a crowded patch around the start.
data Country { terrain: Terrain, start: Point, town_radius: Int, villages: List<Point> }

fn Country.grow(self, options: Options, edit rng: Rng) -> Town {
  land = land_of(@terrain, i => {
    middle = @terrain.middle_of(i)
    is_town = middle.distance_squared(@start) < @town_radius * @town_radius
    if @villages.has(middle) { 200 } else if is_town { 100 } else { 0 }
  })

  streets.grow(land, @start, edit rng, options)
}

test "a road follows a winding strip that's only just wide enough" (seed: Int) {
  expect_road_along_strip(seed)
}

test "no village among hills and lakes is left with a strip to it and no road" (seed: Int) {
  expect_no_strip_left(seed)
}

// A strip goes three quarters of the way round a hill, and ends near a plot that's full of
// villages. Whichever of them is tried first may be too far up the hill to have a way.
test "a village gets its detour even if it had no country road of its own" (seed: Int) {
  var rng = random.new(seed)
  cell_size = rng.between(1, 1000)
  block_size = rng.between(4 * cell_size, 6 * cell_size)
  columns = 16 * block_size / cell_size
  var terrain = Terrain { columns, cell_size, grounds: List.filled(columns * columns, :slope(30)) }
  end = at(2 * block_size, rng.between(3 * block_size, 5 * block_size))
  bends = [(2, 14), (14, 14), (14, 2), (2, 2)].map(((x, y)) => at(x * block_size, y * block_size))
  for i, bend in bends {
    terrain.open_strip(bend, bends.get(i + 1) else end, block_size)
  }

  (left, top) = (rng.between(1, 3), rng.between(6, 7))
  villages = List.filled_by(columns * columns, i => i).filter_map(i => {
    middle = terrain.middle_of(i)
    is_in_plot = (middle.x / block_size, middle.y / block_size) == (left, top)
    if is_in_plot and (i % columns + i / columns) % 2 == 0 { some(middle) } else { none }
  })

  country = Country { terrain, start: bends[0], town_radius: 0, villages }
  town = country.grow(any_options(edit rng, block_size, map_blocks * block_size), edit rng)
  for village in villages {
    if village.distance_squared(end) <= 8 * block_size * block_size {
      expect has_road_near(town, village, block_size)
    }
  }
}

// This is rare. About one map in 25,000 needs a second detour to the same village.
test "a detour that's cut short is followed by another" {
  expect_road_along_strip(19241)
  expect_no_strip_left(each(4006, 8894, 36587))
}

fn expect_road_along_strip(seed: Int) {
  var rng = random.new(seed)
  (block_size, cell_size) = any_sizes(edit rng)
  columns = (map_blocks * block_size).ceil_div(cell_size)
  obstacle = if rng.chance(0.7) { some(any_obstacle(edit rng)) } else { none }
  grounds = List.filled_by(columns * columns, _ => obstacle else any_obstacle(edit rng))
  var terrain = Terrain { columns, cell_size, grounds }

  // The strip turns at each of these, and only the cells that it overlaps are opened.
  bends = List.filled_by(rng.between(2, 6), _ => {
    at(
      rng.between(block_size, (map_blocks - 1) * block_size - 1),
      rng.between(block_size, (map_blocks - 1) * block_size - 1),
    )
  })

  for i in 1..bends.size { terrain.open_strip(bends[i - 1], bends[i], block_size) }

  // The village needn't be on open ground itself.
  end = bends[bends.size - 1]
  near_end = List.filled_by(columns * columns, i => i).filter(i => {
    terrain.grounds[i] != :water
      and terrain.middle_of(i).distance_squared(end) <= 8 * block_size * block_size
  })

  village = terrain.middle_of(rng.choice(near_end) else panic("the strip ends in an open cell"))
  country = Country {
    terrain,
    start: bends[0],
    town_radius: rng.below(8 * block_size),
    villages: [village],
  }

  town = country.grow(any_options(edit rng, block_size, map_blocks * block_size), edit rng)
  expect has_road_near(town, village, block_size)
}

fn expect_no_strip_left(seed: Int) {
  var rng = random.new(seed)
  (block_size, cell_size) = any_sizes(edit rng)
  columns = (map_blocks * block_size).ceil_div(cell_size)
  var grounds = List.filled(columns * columns, Ground.slope(12))
  for _ in 0..rng.between(3, 14) {
    (long, short) = (rng.between(1, columns * 2 / 3), rng.between(1, columns / 6))
    (width, height) = if rng.chance(0.5) { (long, short) } else { (short, long) }
    (left, top) = (rng.between(0, columns - width), rng.between(0, columns - height))
    ground = any_obstacle(edit rng)
    for row in top..top + height {
      for column in left..left + width { grounds[row * columns + column] = ground }
    }
  }

  terrain = Terrain { columns, cell_size, grounds }
  start = at(rng.below(columns * cell_size), rng.below(columns * cell_size))
  if not terrain.is_dry(start) { return }

  town_radius = rng.below(5 * block_size)
  spots = List.filled_by(rng.between(1, 12), _ => {
    terrain.middle_of(2 * rng.below(columns / 2) * columns + 2 * rng.below(columns / 2))
  })

  // A village that touched the town would be part of it.
  gap = town_radius + 2 * cell_size
  villages = spots.filter(spot => terrain.is_dry(spot) and spot.distance_squared(start) > gap * gap)
  options = any_options(edit rng, block_size, map_blocks * block_size)
  town = Country { terrain, start, town_radius, villages }.grow(options, edit rng)

  missed = villages.filter(village => not has_road_near(town, village, block_size))
  if missed.is_empty() { return }

  middles = terrain.strip_middles(town.junctions, block_size, options.limits.max_grade)
  for village in missed {
    expect middles.all(middle => middle.distance_squared(village) >= 9 * block_size * block_size)
  }
}
