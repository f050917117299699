// Cuts a road into parts, and works out the door and the corners of the site on each side of one.
// A slanting road's length is a square root, so floats could round a corner the wrong way. All of
// this is in whole numbers instead.

part numbering, rounding

import ./chains { Street }
import ./geometry {
  Coordinate, Point, Segment, are_on_the_largest_map, is_on_the_largest_map, max_side,
}
import ./network { Road }
import ./options { LotOptions }
import ./rules

// Anything this far from a road is off even the largest map.
const too_far = 2 * max_side

// No road has more halves of parts, even with the shortest frontage.
const most_halves = max_side / 2

// One side of one part of a road.
pub data Site { number: Int, road: Size, verge: Verge, part: Size, is_odd: Bool }
  where part < verge.parts

// Returns the number of roads at each junction.
pub fn count_roads(roads: [Road], junction_count: Size) -> List<Int> {
  proved require rules.link_two_junctions(roads, junction_count)
  claim result.size == junction_count and are_road_counts(result, roads)

  var counts = List.filled(junction_count, 0)
  for road in roads {
    counts[road.from] += 1
    counts[road.to] += 1
  }

  counts
}

// Lists a street's sites in the order of their numbers.
pub fn sites_along(
  street: Street,
  junctions: [Point],
  roads: [Road],
  road_counts: [Int],
  options: LotOptions,
) -> List<Site> {
  proved require street.can_be_driven(roads), are_on_the_largest_map(junctions)
  proved require rules.link_two_junctions(roads, junctions.size), road_counts.size == junctions.size
  proved require are_road_counts(road_counts, roads)
  claim have_rising_numbers(result)
  claim every number: Int {
    times_used(number, result) == Int(has_number(street, number, junctions, roads, options))
  }

  claim result.size == count_sites(street, junctions, roads, options)
  claim result.is_empty() or options.setback_fits_a_map()

  var sites = List<Site>(), section = 0, last_number = 0
  for i, road in street.roads {
    invariant sites.size == street.roads[..i].sum(id => sites_on(id, junctions, roads, options))
    invariant 0 <= section <= i and 0 <= last_number <= 100 * section + sites.size
    invariant have_rising_numbers(sites) and every site in sites { site.number <= last_number }
    invariant if options.by_the_hundred {
      section == sections_in(street, i, roads)
        and last_number == last_by_hundreds(street, i, junctions, roads, options)
    } else {
      last_number == sites.size
    }

    // The numbers of the roads so far are used once each, and no others are.
    invariant every number: Int {
      times_used(number, sites) == Int(
        if options.by_the_hundred {
          is_used_by_hundreds(number, street, i, junctions, roads, options)
        } else {
          1 <= number <= last_number
        }
      )
    }

    if options.by_the_hundred and (i == 0 or road_counts[street.junctions[i]] >= 3) {
      section += 1

      // A long section runs past its hundred. The next carries on from it, so no number is reused.
      last_number = max(last_number, 100 * section)
    }

    if roads[road].is_bridge() { continue }
    line = Segment { a: junctions[street.junctions[i]], b: junctions[street.junctions[i + 1]] }
    verge = Verge.of(line, options) else continue
    spec before = sites
    spec start = last_number
    for part in 0..verge.parts {
      invariant sites.size == before.size + 2 * part and last_number == start + 2 * part
      invariant have_rising_numbers(sites) and every site in sites { site.number <= last_number }
      invariant every number: Int {
        times_used(number, sites) == times_used(number, before) + Int(start < number <= last_number)
      }

      sites.push(Site { number: last_number + 1, road, verge, part, is_odd: true })
      sites.push(Site { number: last_number + 2, road, verge, part, is_odd: false })
      last_number += 2
    }
  }

  sites
}

pub spec fn count_sites(
  street: Street,
  junctions: [Point],
  roads: [Road],
  options: LotOptions,
) -> Int {
  street.roads.sum(id => sites_on(id, junctions, roads, options))
}

spec fn sites_on(id: Size, junctions: [Point], roads: [Road], options: LotOptions) -> Int {
  claim result >= 0

  road = roads.get(id) else return 0
  a = junctions.get(road.from) else return 0
  b = junctions.get(road.to) else return 0
  room = a.distance_squared(b).isqrt() - 2 * options.setback
  if road.water > 0 or room < 0 { 0 } else { 2 * (room / options.frontage) }
}

// A road in the direction of its street, and the number of parts that it's cut into.
pub type Verge { line: Segment, setback: Int, pub readonly parts: Int }
  claim is_on_the_largest_map(@line.a) and is_on_the_largest_map(@line.b) and @line.a != @line.b
  claim 1 <= @parts <= most_halves / 2 and 2 <= @setback <= max_side

// Returns none if the road is too short for a part.
pub fn Verge.of(line: Segment, options: LotOptions) -> Verge? {
  proved require is_on_the_largest_map(line.a), is_on_the_largest_map(line.b)

  length = line.a.distance_squared(line.b).isqrt()
  if options.setback > length / 2 { return none }

  parts = (length - 2 * options.setback) / options.frontage
  if parts >= 1 { Verge { line, setback: options.setback, parts } } else { none }
}

// Parts count from 0 here.
pub fn Verge.door(self, part: Int) -> Point {
  proved require 0 <= part < @parts

  @point(2 * part + 1, 0, 0)
}

// Lists the front corners in the street's direction, and then the back ones. Returns none if the
// site is too deep for any map.
pub fn Verge.corners(self, part: Int, is_odd: Bool, depth: Int) -> [Point; 4]? {
  proved require 0 <= part < @parts, depth >= 0
  claim never panics

  if depth >= too_far - @setback { return none }

  hand = if is_odd { -1 } else { 1 }
  (front, back) = (hand * @setback, hand * (@setback + depth))
  (start, end) = (2 * part, 2 * part + 2)
  [@point(start, 1, front), @point(end, -1, front), @point(end, -1, back), @point(start, 1, back)]
}

// Goes past the setback and some halves of a part, then `further` units on, and then `aside` units
// the way that x turns to y.
fn Verge.point(self, halves: Int, further: Int, aside: Int) -> Point {
  proved require 0 <= halves <= 2 * @parts, -1 <= further <= 1, -too_far <= aside <= too_far
  claim never panics

  Segment { a, b } = @line
  (dx, dy, n) = (b.x - a.x, b.y - a.y, 2 * @parts)

  // That's halves / n of the whole road, and then along / n units.
  proof along_fits(@setback, further, halves, n)
  along = (@setback + further) * n - 2 * @setback * halves
  Point {
    x: coordinate(a.x, dx, -dy, halves, along, aside * n, n),
    y: coordinate(a.y, dy, dx, halves, along, aside * n, n),
  }
}

// Along this axis, the road changes by `ahead`, and a quarter turn of it by `across`.
fn coordinate(
  start: Int,
  ahead: Int,
  across: Int,
  halves: Int,
  along: Int,
  aside: Int,
  n: Int,
) -> Coordinate {
  proved require 0 <= start < max_side, 0 <= start + ahead < max_side
  proved require can_offset(ahead, across, halves, along, aside, n)
  claim never panics

  proof offset_fits(ahead, across, halves, along, aside, n)
  nearest(
    start * n + ahead * halves,
    ahead * along + across * aside,
    ahead * ahead + across * across,
    n,
  )
}

// Rounds (whole + scaled / √square) / n to the nearest whole number, halves up.
fn nearest(whole: Int, scaled: Int, square: Int, n: Int) -> Int {
  proved require can_round(whole, scaled, square, n)
  claim never panics
  claim -max_side - farthest <= result <= max_side + farthest
  claim rounds_to_at_least(result, whole, scaled, square, n)
    and not rounds_to_at_least(result + 1, whole, scaled, square, n)

  // Rounding each term down by itself loses less than 2, so one exact comparison settles it.
  proof terms_fit(whole, scaled, square, n)
  first = (2 * whole + n).floor_div(2 * n)
  size = Int(i128(scaled) * scaled / (i128(n * n) * square)).isqrt()
  second = if scaled >= 0 { size } else { -size - 1 }

  // This is how far the next half is beyond the first term, times 2n.
  proof product_fits(second, farthest, n, most_halves)
  rest = 2 * second * n + (2 * first + 1) * n - 2 * whole
  proof sum_is_near(whole, scaled, square, n, first, size)
  first + second + Int(times_root_is_at_most(rest, square, 2 * scaled))
}

// Says whether factor × √square is at most a limit.
fn times_root_is_at_most(factor: Int, square: Int, limit: Int) -> Bool {
  proved require -most_factor <= factor <= most_factor, 0 <= square <= most_square
  proved require -most_limit <= limit <= most_limit
  claim never panics

  i128(factor) * factor.abs() * square <= i128(limit) * limit.abs()
}
