import random
import ./land { Cell, Land }
import ./network { Kind, Limits }
import /tests/model { at }

// Steers a road that's going east from (500, 500), and returns its new angle.
fn new_angle(is_populated: fn(Int, Int) -> Bool) -> Int? {
  land = Land.new(100, 100, 10, (x, y) => Cell { density: if is_populated(x, y) { 50 } else { 0 } })
  var rng = random.new(1)
  east = vector.heading(0.0)
  heading = try steer(Census.new(land, 1, 50, 1000), at(500, 500), east, east, 40.0, edit rng)
  vector.whole(heading.y.atan2(heading.x).to_degrees())
}

test "a road turns gently toward people, holds its course among them, and never turns back" {
  expect new_angle((x, y) => x > 85 and y > 85) == 20
  expect new_angle((x, y) => x > 85 and y < 15) == -20
  expect new_angle((_, _) => true) == 0
  expect new_angle((x, _) => x < 45) is none
}

// Asks about a branch eastward from (0, 300), where a road already runs east at the given y.
fn is_served_by(kind: Kind, y: Int) -> Bool {
  land = Land.new(1, 1, 1000, (_, _) => Cell {})
  var network = Network.new(land, Limits {}, at(0, 300), 100)
  corner = network.build(0, :open(at(0, y)), :main)
  _ = network.build(corner, :open(at(200, y)), kind)
  is_served(network, at(0, 300), vector.heading(0.0), 400.0)
}

test "only a main road that's parallel and near makes a branch needless" {
  expect is_served_by(:main, 380)
  expect not is_served_by(:main, 700) and not is_served_by(:side, 380)
}
