// Checks that large maps which are hard on growth take only seconds.

import random
import streets { Cell, Land, Options, Point, Town }
import ./stopwatch { Stopwatch }

const most_seconds = 10.0

fn timed_town(land: Land, options: Options) -> (Town, F64) {
  var rng = random.new(1)
  stopwatch = Stopwatch.start()
  town = streets.grow(land, Point { x: 10, y: 10 }, edit rng, options)
  (town, stopwatch.seconds())
}

// The river is too wide to bridge, and there are nearly a million villages beyond it.
fn is_far_shore_quick(block_size: Int) -> Bool {
  var people = random.new(5)
  land = Land.new(4000, 4000, 2, (column, _) => {
    if 1000 <= column < 1200 { return Cell { ground: :water } }
    Cell { density: if people.chance(0.1) { 60 } else { 0 } }
  })

  (town, seconds) = timed_town(land, Options { block_size })
  Console.print("a far shore, with blocks of {block_size}: {seconds.to_fixed(1)} s")
  seconds < most_seconds and town.junctions.all(point => point.x < 2000)
}

fn are_hamlets_quick(main_spacing: Int, roads: Int) -> Bool {
  var people = random.new(5)
  land =
    Land.new(2000, 2000, 100, (_, _) => Cell { density: if people.chance(0.01) { 20 } else { 0 } })
  (town, seconds) = timed_town(land, Options { main_spacing })
  Console.print("hamlets, with a spacing of {main_spacing}: {seconds.to_fixed(1)} s")
  seconds < most_seconds and town.roads.size == roads
}

fn main() -> u8 {
  results = [
    is_far_shore_quick(200),
    is_far_shore_quick(80),
    are_hamlets_quick(1000, roads: 383_179),
    are_hamlets_quick(8, roads: 439_261),
  ]

  if results.has(false) { 1 } else { 0 }
}
