// Checks that the time for each site doesn't grow with the town, as it would if a site were
// compared with every road, lot or block. To time another size, give the large map's side.

import random
import streets { Block, Cell, Land, LotOptions, Point, Road, Town }
import ./stopwatch { Stopwatch }

// The large map has 64 times the area. Its slower memory alone can double a site's time.
const default_side = 20_000
const most_slowdown = 4.0

// Diagonals are long roads whose rectangles all overlap. A comb is one block with a very long
// outline, and rings are blocks inside each other.
type Plan = grown | diagonals | comb | rings

fn town_of(plan: Plan, land: Land) -> Town {
  side = land.width
  var town = Town { junctions: [], roads: [] }
  match plan {
    :grown => {
      var rng = random.new(1)
      town = streets.grow(land, Point { x: 10, y: 10 }, edit rng)
    }
    :diagonals => for x in 100..side by 100 { _ = draw(edit town, [(x, 0), (0, x)]) }
    :comb => {
      var points: List<(Int, Int)> = [(side - 1, 0), (0, 0)]
      for x in 0..side - 200 by 200 {
        for y in 100..side by 100 { points.push((x, y)) }
        for y in 100..side by 100 { points.push((x + 100, side - y)) }
      }

      add_block(edit town, points, [])
    }
    :rings => for gap in reverse 0..side / 200 {
      (low, high) = (100 * gap, side - 1 - 100 * gap)
      holes = town.blocks.last_items(1).map(inner => inner.outline.reversed())
      add_block(edit town, [(low, low), (high, low), (high, high), (low, high)], holes)
    }
  }

  town
}

// Adds roads through some points in order, and returns their junctions.
fn draw(edit town: Town, points: [(Int, Int)]) -> List<Size> {
  first = town.junctions.size
  for i, (x, y) in points {
    town.junctions.push(Point { x, y })
    if i > 0 {
      town.roads.push(Road { from: first + i - 1, to: first + i, kind: :side, water: 0 })
    }
  }

  List.filled_by(points.size, i => first + i)
}

fn add_block(edit town: Town, points: [(Int, Int)], take holes: List<List<Size>>) {
  outline = draw(edit town, points)
  town.roads.push(Road { from: outline[outline.size - 1], to: outline[0], kind: :side, water: 0 })
  town.blocks.push(Block { outline, holes, area: 0.0 })
}

fn time_per_site(plan: Plan, side: Int, options: LotOptions) -> F64 {
  land = Land.new(side / 20, side / 20, 20, (_, _) => Cell { density: 60 })
  town = town_of(plan, land)
  stopwatch = Stopwatch.start()
  layout = streets.lay_out(land, town, options)
  seconds = stopwatch.seconds()

  sites = layout.lots.size + layout.refused.size
  Console.print("{plan}: {town.blocks.size} blocks, {sites} sites, {seconds.to_fixed(3)} s")
  if layout.lots.size < sites / 3 { panic("many of the sites are lots") }
  seconds / F64(sites)
}

fn main() -> u8 {
  side = if Env.args().first() is some(word) {
    word.to_int() else panic("not a number")
  } else {
    default_side
  }

  var is_too_slow = false
  for plan in Plan.all {
    for by_the_hundred in [false, true] {
      options = LotOptions { by_the_hundred }
      slowdown = time_per_site(plan, side, options) / time_per_site(plan, default_side / 8, options)
      name = if by_the_hundred { "{plan}, by the hundred" } else { "{plan}" }
      Console.print("{name}: a site takes {slowdown.to_fixed(1)} times as long in the large town")
      if slowdown > most_slowdown { is_too_slow = true }
    }
  }

  if is_too_slow { 1 } else { 0 }
}
