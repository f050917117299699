// Checks that deciding whether a branch is needed takes about as long in a wide district as in a
// narrow one, whether most of its main roads run the branch's way or none does.

import random
import /src/geometry { Point }
import /src/land { Cell, Land }
import /src/network { Limits, Network }
import /src/steering
import /src/vector
import ./stopwatch { Stopwatch }

const block_size = 80
const map_blocks = 400

// The wide district has 400 times the area.
const narrow_blocks = 8.0
const wide_blocks = 160.0
const most_slowdown = 6.0

// Main roads run eastward across the map, a block apart, from one along its west edge.
fn comb(land: Land) -> Network {
  var network = Network.new(land, Limits {}, Point { x: 0, y: 0 }, 2 * block_size)
  var spine: Size = 0
  for row in 1..map_blocks {
    spine = network.build(spine, :open(Point { x: 0, y: row * block_size }), :main)
    var tip = spine
    for column in 1..map_blocks {
      tip = network.build(tip, :open(Point { x: column * block_size, y: row * block_size }), :main)
    }
  }

  network
}

fn deciding_time(network: Network, degrees: F64, district_blocks: F64) -> F64 {
  var rng = random.new(1), served = 0
  (course, district) = (vector.heading(degrees), district_blocks * F64(block_size))
  stopwatch = Stopwatch.start()
  for _ in 0..50_000 {
    start = Point { x: rng.between(12_000, 20_000), y: rng.between(12_000, 20_000) }
    if steering.has_parallel_main_road(network, start, course, district) { served += 1 }
  }

  if served != (if degrees == 0.0 { 50_000 } else { 0 }) { panic("the roads only run eastward") }
  stopwatch.seconds()
}

fn main() -> u8 {
  land = Land.new(map_blocks, map_blocks, block_size, (_, _) => Cell {})
  network = comb(land)
  var is_too_slow = false
  for degrees in [0.0, 45.0, 90.0] {
    slowdown =
      deciding_time(network, degrees, wide_blocks) / deciding_time(network, degrees, narrow_blocks)
    Console.print("a branch at {degrees} degrees: {slowdown.to_fixed(1)} times as long")
    if slowdown > most_slowdown { is_too_slow = true }
  }

  if is_too_slow { 1 } else { 0 }
}
