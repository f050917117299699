import ./land { Cell, Land }
import ./network { Limits }
import /tests/model { at }

const plain: Land = Land.new(1, 1, 400, (_, _) => Cell {})

// Junction 3 is the tip of a hook, which faces road 0 across open ground.
//
//     0 ---------------- 1
//                        |
//            3 --------- 2
fn hook(land: Land) -> Network {
  var network = Network.new(land, Limits {}, at(0, 100), 100)
  for i, point in [at(300, 100), at(300, 200), at(100, 200)] {
    _ = network.build(i, :open(point), :main)
  }

  network
}

fn end_toward(x: Int, y: Int) -> End { find_end(hook(plain), 3, at(x, y), 20.0) }

test end_toward {
  100, 300 => :open(at(100, 300))
  100, 121 => :open(at(100, 121))
  100, 200 => :open(at(100, 200))
  100, 50  => :road(0, at(100, 100))  // It's cut short.
  100, 115 => :road(0, at(100, 100))  // It's lengthened.
  133, 50  => :road(0, at(122, 100))
  250, 115 => :road(0, at(250, 100))  // It would run too close beside the road.
  10, 100  => :junction(0)            // A split there would leave a stub.
  -10, 95  => :junction(0)
  390, 205 => :junction(2)  // It would brush past.
}

test "the first of two roads stops a stretch" {
  var network = hook(plain)
  tip = network.build(3, :open(at(200, 300)), :side)
  expect find_end(network, tip, at(200, 0), 20.0) == :road(2, at(200, 200))
}

test "stubs, repeats and slivers are refused" {
  network = hook(plain)
  expect check_shape(network, 3, :open(at(100, 219)), 20.0) fails :too_short
  expect check_shape(network, 3, :junction(2), 20.0) fails :already_linked
  expect check_shape(network, 3, :open(at(200, 260)), 20.0) fails :sharp_angle
  expect check_shape(network, 0, :road(2, at(200, 200)), 20.0) fails :sharp_angle
  expect check_shape(network, 2, :road(0, at(100, 100)), 20.0) fails :sharp_angle
  expect check_shape(network, 3, :open(at(200, 280)), 20.0) succeeds
  expect check_shape(network, 3, each(End.junction(0), :road(0, at(100, 100))), 20.0) succeeds
}
