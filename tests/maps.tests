// Maps for the tests to build on.

import random
import /src/geometry { Point }
import /src/land { Cell, Density, Ground, Land }
import /src/network { Kind, Road }
import ./model { Terrain, at }

// Makes a map of 10-unit cells, where ~ is water, ^ is a cliff, and / rises along x.
pub fn drawn(rows: [Str]) -> Land {
  Land.new(rows[0].size, rows.size, 10, (column, row) => Cell {
    ground: match rows[row][column] {
      '~' => :water
      '^' => :slope(80)
      '/' => :tilt(50, 0)
      else => :slope(0)
    },
  })
}

// Makes a square map of 2,000 units. `cell_at` is given a point, and not a column and a row.
pub fn map_of(cell_at: fn(Int, Int) -> Cell) -> Land {
  Land.new(100, 100, 20, (column, row) => cell_at(column * 20, row * 20))
}

// The middle of that map.
pub const middle: Point = at(1000, 1000)

// Makes a square map, where `roughness` is the share of the cells that aren't level land.
pub fn random_terrain(edit rng: random.Rng, side: Int, cell_size: Int, roughness: F64) -> Terrain {
  grounds = List.filled_by(side * side, _ => {
    if not rng.chance(roughness) { return Ground.slope(0) }
    match rng.below(3) {
      0 => Ground.water
      1 => Ground.slope(rng.below(40))
      else => Ground.tilt(rng.between(-40, 40), rng.between(-40, 40))
    }
  })

  Terrain { columns: side, cell_size, grounds }
}

// `density_of` is given a cell's position in the terrain's list.
pub fn land_of(terrain: Terrain, density_of: fn(Int) -> Density) -> Land {
  Terrain { columns, cell_size, grounds } = terrain
  Land.new(columns, grounds.size / columns, cell_size, (column, row) => {
    index = row * columns + column
    Cell { density: density_of(index), ground: grounds[index] }
  })
}

pub fn level_terrain(columns: Int, rows: Int, cell_size: Int) -> Terrain {
  Terrain { columns, cell_size, grounds: List.filled(columns * rows, :slope(0)) }
}

pub fn side_road(from: Size, to: Size) -> Road { Road { from, to, kind: :side, water: 0 } }

// Draws roads between any of the junctions that are in different places, so they may cross, overlap
// or be cut off.
pub fn random_roads(edit rng: random.Rng, junctions: [Point], tries: Int) -> List<Road> {
  var roads = List<Road>()
  for _ in 0..tries {
    (from, to) = (rng.below(junctions.size), rng.below(junctions.size))
    kind: Kind = if rng.chance(0.2) { :main } else { :side }
    water = if rng.chance(0.1) { 1 } else { 0 }
    if junctions[from] != junctions[to] { roads.push(Road { from, to, kind, water }) }
  }

  roads
}

// Makes a square map like `random_terrain`'s, whose cells have from 0 to 9 people.
pub fn random_land(edit rng: random.Rng, side: Int, cell_size: Int, roughness: F64) -> Land {
  terrain = random_terrain(edit rng, side, cell_size, roughness)
  land_of(terrain, _ => rng.below(10))
}
