// Checks that the time for each proposal doesn't grow with the map, as it would if any part of
// growth looked at every road.

import random
import streets { Cell, Land, Limits, Options, Point }
import ./stopwatch { Stopwatch }

// The large map has 64 times the area. Its slower memory alone can double a proposal's time.
const small_side = 250
const large_side = 2000
const most_slowdown = 4.0

// Hamlets need many short country roads, and a far shore many that can't arrive. Lakes need bridges
// that are tens of blocks long. Hamlets behind a ridge each need a detour.
type Region = city | hamlets | far_shore | lakes | ridge

fn land_of(region: Region, side: Int) -> Land {
  var rng = random.new(5)
  Land.new(side, side, if region == :hamlets { 100 } else { 20 }, (column, row) => match region {
    :city => Cell { density: 60 }
    :hamlets => Cell { density: if rng.chance(0.01) { 20 } else { 0 } }
    :far_shore if column < side / 2 => Cell { density: 60 }
    :far_shore if column < side / 2 + 30 => Cell { ground: :water }
    :far_shore => Cell { density: if rng.chance(0.01) { 20 } else { 0 } }
    :lakes if (F64(column) / 40.0).sin() * (F64(row) / 50.0).sin() > 0.3 => Cell { ground: :water }
    :lakes => Cell { density: 60 }
    :ridge if column == side / 2 and row < side - 10 => Cell { ground: :slope(30) }
    :ridge => Cell { density: if rng.chance(0.002) { 20 } else { 0 } }
  })
}

fn time_per_proposal(region: Region, side: Int, main_spacing: Int) -> F64 {
  land = land_of(region, side)
  long_bridges = Limits { longest_bridge: 6000, longest_side_bridge: 6000 }
  limits = if region == :lakes { long_bridges } else { Limits {} }
  var rng = random.new(1)
  stopwatch = Stopwatch.start()
  town = streets.grow(land, Point { x: 10, y: 10 }, edit rng, Options { limits, main_spacing })
  stopwatch.seconds() / F64(town.accepted.size + town.rejected.size)
}

fn main() -> u8 {
  var is_too_slow = false
  other_spacings = [1, 300, 1000, Int.max_value()].flat_map(spacing => {
    [Region.city, :hamlets].map(region => (region, spacing))
  })

  for (region, spacing) in Region.all.map(region => (region, 8)) + other_spacings {
    slowdown = time_per_proposal(region, large_side, spacing)
      / time_per_proposal(region, small_side, spacing)
    Console.print(
      "{region}, spacing {spacing}: {slowdown.to_fixed(1)} times as long on the large map"
    )
    if slowdown > most_slowdown { is_too_slow = true }
  }

  if is_too_slow { 1 } else { 0 }
}
