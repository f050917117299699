// Checks that villages with no way to them don't cost much more time than they would on a plain,
// however many of them there are in a block.

import random
import streets { Cell, Ground, Land, Options, Point }
import ./stopwatch { Stopwatch }

const side = 1500
const most_slowdown = 8.0

// Beyond a river, the far shore may also be cut up into islands, or strewn with steep cells.
type Barrier = plain | river | cliff | islands | boulders

fn land_of(barrier: Barrier) -> Land {
  var rng = random.new(5)
  Land.new(side, side, 2, (column, row) => {
    ground: Ground = match barrier {
      :plain => :slope(0)
      _ if column < 400 => :slope(0)
      :cliff if column < 600 => :slope(30)
      _ if column < 600 => :water
      :islands if row % 300 < 100 or column % 300 < 100 => :water
      :boulders if rng.chance(0.0005) => :slope(30)
      else => :slope(0)
    }

    Cell { density: if rng.chance(0.1) { rng.between(1, 100) } else { 0 }, ground }
  })
}

fn growing_time(barrier: Barrier, block_size: Int) -> F64 {
  land = land_of(barrier)
  var rng = random.new(1)
  stopwatch = Stopwatch.start()
  _ = streets.grow(land, Point { x: 10, y: 10 }, edit rng, Options { block_size })
  stopwatch.seconds()
}

fn main() -> u8 {
  var is_too_slow = false
  for block_size in [60, 300] {
    on_a_plain = growing_time(:plain, block_size)
    for barrier in [Barrier.river, :cliff, :islands, :boulders] {
      slowdown = growing_time(barrier, block_size) / on_a_plain
      Console.print("{barrier}, with blocks of {block_size}: {slowdown.to_fixed(1)} times as long")
      if slowdown > most_slowdown { is_too_slow = true }
    }
  }

  if is_too_slow { 1 } else { 0 }
}
