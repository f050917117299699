// Finds the nearest of many points, without looking at them all, however far away it is.

import ./geometry { Bounds, Coordinate, Point, max_side }

pub data Place { id: Size, point: Point }

// This is a quadtree. A place is listed in the largest square around it that had room.
pub type Places { squares: Map<Bounds, List<Place>> }
  claim every place: Place {
    if @has(place) {
      any depth in 0..deepest + 1 { @leads_to(place, depth) }
    }
  }

const room_in_square = 8

const everywhere: Bounds = Bounds {
  low: Point { x: -4 * max_side, y: -4 * max_side },
  high: Point { x: 4 * max_side, y: 4 * max_side },
}

// A square this deep is a single point, so it always has room.
const deepest = 23

pub spec fn Places.has(self, place: Place) -> Bool {
  any square: Bounds { @lists(square, place) }
}

spec fn Places.lists(self, square: Bounds, place: Place) -> Bool {
  @squares.get(square) is some(places) and places.has(place)
}

// Says that a place is listed at a depth, and that no square on the way down to it is missing.
spec fn Places.leads_to(self, place: Place, depth: Int) -> Bool {
  @lists(square_at(place.point, depth), place)
    and every above in 0..depth { @squares.has(square_at(place.point, above)) }
}

spec fn square_at(point: Point, depth: Int) -> Bounds {
  claim result.has(point)

  if depth <= 0 { everywhere } else { quarter_with(square_at(point, depth - 1), point) }
}

pub fn Places.new() -> Places {
  claim every place: Place { not result.has(place) }

  Places { squares: Map() }
}

pub fn Places.add(edit self, place: Place) {
  claim every other: Place { @has(other) == (other == place or (old self).has(other)) }

  var square = everywhere, depth = 0
  while depth < deepest and @squares.get(square) is some(places) and places.size >= room_in_square {
    invariant 0 <= depth <= deepest and square == square_at(place.point, depth)
    invariant every above in 0..depth { @squares.has(square_at(place.point, above)) }

    square = quarter_with(square, place.point)
    depth += 1
  }

  @squares.get_or_insert(square, []).push(place)
}

pub fn Places.nearest(self, target: Point) -> Place? {
  claim if result is some(found) { @has(found) }
  claim every place: Place {
    if @has(place) {
      result is some(found)
        and target.distance_squared(found.point) <= target.distance_squared(place.point)
    }
  }

  var nearest: Place? = none
  var squares: List<Bounds> = [everywhere]
  for depth in 0..deepest + 1 {
    invariant if nearest is some(found) { @has(found) }

    // Any place that's nearer than the best so far is in one of the squares that are left.
    invariant every place: Place {
      every own: Size {
        if @leads_to(place, own) and is_nearer(place.point, nearest, target) {
          own >= depth and squares.has(square_at(place.point, depth))
        }
      }
    }

    var smaller = List<Bounds>()
    for at, square in squares {
      invariant every place: Place {
        every own: Size {
          if @leads_to(place, own) and is_nearer(place.point, nearest, target) {
            (own >= depth and squares[at..].has(square_at(place.point, depth)))
              or (own > depth and smaller.has(square_at(place.point, depth + 1)))
          }
        }
      }

      if not is_nearer(square.closest_point(target), nearest, target) { continue }
      places = @squares.get(square) else continue
      nearest = nearest_of(places, nearest, target)
      smaller.extend(quarters(square))
    }

    squares = smaller
  }

  nearest
}

fn is_nearer(point: Point, rival: Place?, target: Point) -> Bool {
  place = rival else return true
  target.distance_squared(point) < target.distance_squared(place.point)
}

fn nearest_of(places: [Place], rival: Place?, target: Point) -> Place? {
  claim result == rival or (result is some(found) and places.has(found))
  claim every place in places { not is_nearer(place.point, result, target) }
  claim every point: Point {
    if is_nearer(point, result, target) { is_nearer(point, rival, target) }
  }

  var nearest = rival
  for place in places {
    if is_nearer(place.point, nearest, target) { nearest = place }
  }

  nearest
}

fn quarter_with(square: Bounds, point: Point) -> Bounds {
  Bounds { low, high } = square
  (left, right) = half_with(low.x, high.x, point.x)
  (top, bottom) = half_with(low.y, high.y, point.y)
  Bounds { low: Point { x: left, y: top }, high: Point { x: right, y: bottom } }
}

fn half_with(low: Coordinate, high: Coordinate, at: Coordinate) -> (Coordinate, Coordinate) {
  middle = (low + high).floor_div(2)
  if at <= middle { (low, middle) } else { (middle + 1, high) }
}

fn quarters(square: Bounds) -> [Bounds; 4] {
  claim every point: Point {
    if square.has(point) { result.has(quarter_with(square, point)) }
  }

  Bounds { low, high } = square
  [
    quarter_with(square, low),
    quarter_with(square, Point { x: high.x, y: low.y }),
    quarter_with(square, Point { x: low.x, y: high.y }),
    quarter_with(square, high),
  ]
}
