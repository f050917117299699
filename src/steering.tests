import random
import ./land { Cell, Land }
import ./network { End, Kind, Limits }
import /tests/model { at }

// Steers a road that's going east from (500, 500), and returns its new angle.
fn new_angle(is_populated: fn(Int, Int) -> Bool) -> Int? {
  land = Land.new(100, 100, 10, (x, y) => Cell { density: if is_populated(x, y) { 50 } else { 0 } })
  var rng = random.new(1)
  east = vector.heading(0.0)
  heading = try steer(Census.new(land, 1, 50, 1000), at(500, 500), east, east, 40.0, edit rng)
  vector.whole(heading.y.atan2(heading.x).to_degrees())
}

test "a road turns gently toward people, holds its course among them, and never turns back" {
  expect new_angle((x, y) => x > 85 and y > 85) == 20
  expect new_angle((x, y) => x > 85 and y < 15) == -20
  expect new_angle((_, _) => true) == 0
  expect new_angle((x, _) => x < 45) is none
}

// Asks about a branch eastward from (0, 300), where a road already runs east at the given y.
fn is_served_by(kind: Kind, y: Int) -> Bool {
  land = Land.new(1, 1, 1000, (_, _) => Cell {})
  var network = Network.new(land, Limits {}, at(0, 300), 100)
  corner = network.build(0, :open(at(0, y)), :main)
  _ = network.build(corner, :open(at(200, y)), kind)
  has_parallel_main_road(network, at(0, 300), vector.heading(0.0), 400.0)
}

test "only a main road that's parallel and near makes a branch needless" {
  expect is_served_by(:main, 380)
  expect not is_served_by(:main, 700) and not is_served_by(:side, 380)
}

// The roads are of all lengths, and many have been split, which bends them.
test "a branch is needless just if a look at every road finds one that serves" (seed: Int) {
  var rng = random.new(seed)
  side = each(20, 1000, 1_000_000)
  land = Land.new(1, 1, side, (_, _) => Cell {})
  var network = Network.new(land, Limits {}, at(0, 0), rng.between(side / 50 + 1, 2 * side))
  for _ in 0..150 {
    point = at(rng.below(side), rng.below(side))
    end: End = match rng.below(3) {
      0 if not network.roads.is_empty() => :road(rng.below(network.roads.size), point)
      1 => :junction(rng.below(network.junctions.size))
      else => :open(point)
    }

    kind: Kind = if rng.chance(0.3) { :main } else { :side }
    _ = network.build(rng.below(network.junctions.size), end, kind) catch :blocked { continue }
    for _ in 0..10 {
      (start, course) = (at(rng.below(side), rng.below(side)), vector.heading(360.0 * rng.float()))
      district = 2.0 * F64(side) * rng.float()
      center = vector.of(vector.step(start, course, 0.35 * district))
      expect has_parallel_main_road(network, start, course, district) == network.roads.any(road => {
        (a, b) = (vector.of(network.junctions[road.from]), vector.of(network.junctions[road.to]))
        road.kind == :main
          and (b - a).dot(course).abs() > 0.8 * (b - a).length()
          and ((a + b).scale(0.5) - center).length() < 0.35 * district
      })
    }
  }
}
