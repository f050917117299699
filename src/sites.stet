// Cuts a road into parts, and works out the door and the corners of the site on each side of one.
// A slanting road's length is a square root, so floats could round a corner the wrong way. All of
// this is in whole numbers instead.

import ./chains { Street }
import ./geometry { Point, Segment, max_side }
import ./network { Road }
import ./options { LotOptions }

// Anything this far from a road is off even the largest map.
const too_far = 2 * max_side

// One side of one part of a road.
pub data Site { road: Size, verge: Verge, part: Int, is_odd: Bool }

// Lists a street's sites in the order of their numbers.
pub fn sites_along(
  street: Street,
  junctions: [Point],
  roads: [Road],
  options: LotOptions,
) -> List<Site> {
  var sites = List<Site>()
  for i, road in street.roads {
    if roads[road].is_bridge() { continue }
    line = Segment { a: junctions[street.junctions[i]], b: junctions[street.junctions[i + 1]] }
    verge = Verge.of(line, options) else continue
    for part in 0..verge.parts {
      sites.push(Site { road, verge, part, is_odd: true })
      sites.push(Site { road, verge, part, is_odd: false })
    }
  }

  sites
}

// A road in the direction of its street, and the number of parts that it's cut into.
pub type Verge { line: Segment, setback: Int, pub readonly parts: Int }

// Returns none if the road is too short for a part.
pub fn Verge.of(line: Segment, options: LotOptions) -> Verge? {
  length = line.a.distance_squared(line.b).isqrt()
  if options.setback > length { return none }

  parts = (length - 2 * options.setback) / options.frontage
  if parts >= 1 { Verge { line, setback: options.setback, parts } } else { none }
}

// Parts count from 0 here.
pub fn Verge.door(self, part: Int) -> Point { @point(2 * part + 1, 0, 0) }

// Lists the front corners in the street's direction, and then the back ones. Returns none if the
// site is too deep for any map.
pub fn Verge.corners(self, part: Int, is_odd: Bool, depth: Int) -> [Point; 4]? {
  if depth >= too_far - @setback { return none }

  hand = if is_odd { -1 } else { 1 }
  (front, back) = (hand * @setback, hand * (@setback + depth))
  (start, end) = (2 * part, 2 * part + 2)
  [@point(start, 1, front), @point(end, -1, front), @point(end, -1, back), @point(start, 1, back)]
}

// Goes past the setback and some halves of a part, then `further` units on, and then `aside` units
// the way that x turns to y.
fn Verge.point(self, halves: Int, further: Int, aside: Int) -> Point {
  Segment { a, b } = @line
  (dx, dy, n) = (b.x - a.x, b.y - a.y, 2 * @parts)

  // That's halves / n of the whole road, and then along / n units.
  along = (@setback + further) * n - 2 * @setback * halves
  square = a.distance_squared(b)
  Point {
    x: a.x + nearest(dx * halves, dx * along - dy * aside * n, square, n),
    y: a.y + nearest(dy * halves, dy * along + dx * aside * n, square, n),
  }
}

// Rounds (whole + scaled / √square) / n to the nearest whole number, halves up.
fn nearest(whole: Int, scaled: Int, square: Int, n: Int) -> Int {
  // Rounding each term down by itself loses less than 2, so one exact comparison settles it.
  size = Int(i128(scaled) * scaled / (i128(n * n) * square)).isqrt()
  low = (2 * whole + n).floor_div(2 * n) + if scaled >= 0 { size } else { -size - 1 }
  if times_root_is_at_most((2 * low + 1) * n - 2 * whole, square, 2 * scaled) {
    low + 1
  } else {
    low
  }
}

// Says whether factor × √square is at most a limit.
fn times_root_is_at_most(factor: Int, square: Int, limit: Int) -> Bool {
  i128(factor) * factor.abs() * square <= i128(limit) * limit.abs()
}
