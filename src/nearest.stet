// Finds the nearest of many points, without looking at them all, however far away it is.

import ./geometry { Bounds, Coordinate, Point, max_side }

pub data Place { id: Size, point: Point }

// This is a quadtree. A place is listed in the largest square around it that had room.
pub type Places { squares: Map<Bounds, List<Place>> }

const room_in_square = 8

const everywhere: Bounds = Bounds {
  low: Point { x: -4 * max_side, y: -4 * max_side },
  high: Point { x: 4 * max_side, y: 4 * max_side },
}

// A square this deep is a single point, so it always has room.
const deepest = 23

pub fn Places.new() -> Places { Places { squares: Map() } }

pub fn Places.add(edit self, place: Place) {
  var square = everywhere
  for _ in 0..deepest {
    if (@squares.get(square)?.size else 0) < room_in_square { break }
    square = quarter_with(square, place.point)
  }

  @squares.get_or_insert(square, []).push(place)
}

pub fn Places.nearest(self, target: Point) -> Place? {
  var nearest: Place? = none, least = Int.max_value()
  var squares: List<Bounds> = [everywhere]
  for _ in 0..deepest + 1 {
    var smaller = List<Bounds>()
    for square in squares {
      if least_distance_squared(target, square) >= least { continue }
      places = @squares.get(square) else continue
      for place in places {
        distance = target.distance_squared(place.point)
        if distance < least { (nearest, least) = (place, distance) }
      }

      smaller.extend(quarters(square))
    }

    squares = smaller
  }

  nearest
}

fn least_distance_squared(point: Point, square: Bounds) -> Int {
  point.distance_squared(Point {
    x: max(square.low.x, min(point.x, square.high.x)),
    y: max(square.low.y, min(point.y, square.high.y)),
  })
}

fn quarter_with(square: Bounds, point: Point) -> Bounds {
  Bounds { low, high } = square
  (left, right) = half_with(low.x, high.x, point.x)
  (top, bottom) = half_with(low.y, high.y, point.y)
  Bounds { low: Point { x: left, y: top }, high: Point { x: right, y: bottom } }
}

fn half_with(low: Coordinate, high: Coordinate, at: Coordinate) -> (Coordinate, Coordinate) {
  middle = (low + high).floor_div(2)
  if at <= middle { (low, middle) } else { (middle + 1, high) }
}

fn quarters(square: Bounds) -> [Bounds; 4] {
  Bounds { low, high } = square
  [
    quarter_with(square, low),
    quarter_with(square, Point { x: high.x, y: low.y }),
    quarter_with(square, Point { x: low.x, y: high.y }),
    quarter_with(square, high),
  ]
}
