import ./land { Cell, Land }
import ./network { Limits }
import /tests/model { at }

// The road sets out from (0, 0) for a village at (100, 0).
fn road_by(take stops: List<Point>) -> CountryRoad {
  land = Land.new(1, 1, 1000, (_, _) => Cell {})
  CountryRoad.new(Network.new(land, Limits {}, at(0, 0), 20), 0, at(100, 0), stops)
}

test "a road gives up after eight stretches that get it no nearer, not counting its detour" {
  stops = List.filled_by(each(0, 20), i => at(0, 10 + i))
  var road = road_by(stops)
  for stop in stops {
    expect road.stops.first() == stop
    road.advance(stop, 4.0)
  }

  for i in 0..8 {
    expect not road.has_given_up()
    road.advance(at(0, 50 + i), 4.0)
  }

  expect road.has_given_up()
}

test "a road that arrives before its detour's last stop isn't finished until it's been there" {
  var road = road_by([at(95, 0), at(100, 5)])
  road.advance(at(97, 0), 4.0)
  expect road.has_arrived and not road.is_finished()

  road.advance(at(100, 5), 4.0)
  expect road.is_finished()
}
