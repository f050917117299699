// Slow, plain versions of the rules for streets and lots, written from README.md's words. Like
// model.tests, they call none of the package's code.

import random
import /src/blocks { Block }
import /src/chains { Street }
import /src/geometry { Point }
import /src/growth { Town }
import /src/land { Cell, Land }
import /src/layout { Refused }
import /src/lots { Lot }
import /src/network { Road }
import /src/options { LotOptions }
import /src/reason { SiteReason }
import ./model { at, meet_badly }

fn far_end(road: Road, junction: Size) -> Size {
  if road.from == junction { road.to } else { road.from }
}

// Returns the square of the cosine of the turn from one road to another, as a fraction, or none if
// they can't be joined at this junction.
fn straightness(junctions: [Point], at: Size, a: Road, b: Road) -> (i128, i128)? {
  if a.kind != b.kind or not [a, b].all(road => road.from == at or road.to == at) { return none }

  (p, q, r) = (junctions[far_end(a, at)], junctions[at], junctions[far_end(b, at)])
  (ux, uy, vx, vy) = (q.x - p.x, q.y - p.y, r.x - q.x, r.y - q.y)
  dot = i128(ux * vx + uy * vy)
  lengths = i128(ux * ux + uy * uy) * (vx * vx + vy * vy)
  if dot > 0 and 2 * dot * dot >= lengths { (dot * dot, lengths) } else { none }
}

// Gives the road that each road joins at each junction, by (junction, road).
fn partners(junctions: [Point], roads: [Road]) -> Map<(Size, Size), Size> {
  var joined = Map<(Size, Size), Size>()
  for at in 0..junctions.size {
    free = List.filled_by(roads.size, i => i).filter(i => roads[i].from == at or roads[i].to == at)
    for _ in free {
      var best: (Size, Size)? = none, most = (i128(0), i128(1))
      for i in free {
        for j in free {
          if i >= j or joined.has((at, i)) or joined.has((at, j)) { continue }
          (top, bottom) = straightness(junctions, at, roads[i], roads[j]) else continue
          if top * most.1 > most.0 * bottom { (best, most) = ((i, j), (top, bottom)) }
        }
      }

      (i, j) = best else break
      joined[(at, i)] = j
      joined[(at, j)] = i
    }
  }

  joined
}

pub fn streets_of(junctions: [Point], roads: [Road]) -> List<Street> {
  joined = partners(junctions, roads)
  var streets = List<Street>()
  for earliest, Road { from, to, .. } in roads {
    if streets.any(street => street.roads.has(earliest)) { continue }

    var chain: List<Size> = [earliest], stops: List<Size> = [from, to]
    while joined.get((stops[chain.size], chain[chain.size - 1])) is some(next)
        and next != earliest {
      stops.push(far_end(roads[next], stops[chain.size]))
      chain.push(next)
    }

    while joined.get((stops[0], chain[0])) is some(before) and not chain.has(before) {
      stops.insert(0, far_end(roads[before], stops[0]))
      chain.insert(0, before)
    }

    streets.push(Street { roads: chain, junctions: stops })
  }

  streets
}

// Counts the parts of the road ab, by trying one more until they'd be too short.
pub fn parts_of(a: Point, b: Point, options: LotOptions) -> Int {
  square = (b.x - a.x).pow(2) + (b.y - a.y).pow(2)
  var parts = 0
  while (2 * options.setback + (parts + 1) * options.frontage).pow(2) <= square { parts += 1 }
  parts
}

pub data Site { door: Point, corners: [Point; 4] }

// Measures a site in floats. `hand` is 1 for an odd number and -1 for an even one.
pub fn site_of(a: Point, b: Point, part: Int, hand: Int, depth: Int, options: LotOptions) -> Site {
  length = F64((b.x - a.x).pow(2) + (b.y - a.y).pow(2)).sqrt()
  each_part = (length - F64(2 * options.setback)) / F64(parts_of(a, b, options))
  start = F64(options.setback) + F64(part) * each_part
  end = start + each_part
  (front, back) = (hand * options.setback, hand * (options.setback + depth))
  Site {
    door: beside(a, b, (start + end) / 2.0, 0),
    corners: [
      beside(a, b, start + 1.0, front),
      beside(a, b, end - 1.0, front),
      beside(a, b, end - 1.0, back),
      beside(a, b, start + 1.0, back),
    ],
  }
}

fn beside(a: Point, b: Point, along: F64, aside: Int) -> Point {
  (dx, dy) = (F64(b.x - a.x), F64(b.y - a.y))
  length = (dx * dx + dy * dy).sqrt()
  Point {
    x: a.x + rounded((along * dx + F64(aside) * dy) / length),
    y: a.y + rounded((along * dy - F64(aside) * dx) / length),
  }
}

// What's within a float's error of a half is taken to be one. On a road of a few hundred units,
// nothing else comes that close.
fn rounded(x: F64) -> Int {
  (x + 0.5 + 1.0e-12).floor().to_int() else panic("a corner is finite")
}

fn edges_of(corners: [Point]) -> List<(Point, Point)> {
  List.filled_by(corners.size, i => (corners[i], corners[(i + 1) % corners.size]))
}

fn side_of(a: Point, b: Point, point: Point) -> Int {
  ((b.x - a.x) * (point.y - a.y) - (b.y - a.y) * (point.x - a.x)).sign()
}

// Says whether a point is inside a polygon of any shape, by counting the edges on one side of it.
// One that's on an edge goes with the ground just beyond it along x, or else along y.
pub fn is_inside(point: Point, corners: [Point]) -> Bool {
  crossed = edges_of(corners).count(((a, b)) => {
    (a.y > point.y) != (b.y > point.y) and side_of(a, b, point) == (b.y - a.y).sign()
  })

  crossed % 2 == 1
}

// Returns the first block that has a point, by trying each in turn.
pub fn block_at(point: Point, junctions: [Point], blocks: [Block]) -> Size? {
  blocks.find_where(block => {
    in_holes = block.holes.count(hole => is_inside(point, hole.map(id => junctions[id])))
    is_inside(point, block.outline.map(id => junctions[id])) == (in_holes % 2 == 0)
  })
}

// Says whether two polygons have a point in common. A line is a polygon of two corners.
pub fn overlap(s: [Point], t: [Point]) -> Bool {
  if is_beyond(s, t, 0) or is_beyond(t, s, 0) { return false }

  is_inside(s[0], t)
    or is_inside(t[0], s)
    or s.any(corner => t.has(corner))
    or edges_of(s).any(((a, b)) => edges_of(t).any(((c, d)) => meet_badly(a, b, c, d)))
}

// This only saves time, on polygons that are plainly far apart.
fn is_beyond(s: [Point], t: [Point], gap: Int) -> Bool {
  s.all(p => t.all(q => p.x - q.x > gap)) or s.all(p => t.all(q => p.y - q.y > gap))
}

// Says whether two polygons are less than a distance apart.
pub fn are_closer(s: [Point], t: [Point], distance: Int) -> Bool {
  if is_beyond(s, t, distance) or is_beyond(t, s, distance) { return false }

  overlap(s, t) or has_corner_closer(s, t, distance) or has_corner_closer(t, s, distance)
}

// The nearest point of each edge is i / n of the way along it.
fn has_corner_closer(s: [Point], t: [Point], distance: Int) -> Bool {
  s.any(point => edges_of(t).any(((a, b)) => {
    (dx, dy) = (i128(b.x - a.x), i128(b.y - a.y))
    n = dx * dx + dy * dy
    i = (dx * (point.x - a.x) + dy * (point.y - a.y)).clamp(0, n)
    (x, y) = (n * (a.x - point.x) + i * dx, n * (a.y - point.y) + i * dy)
    x * x + y * y < n * n * distance * distance
  }))
}

// Makes up a site of any size from the smallest, near a point and at any angle.
pub fn random_site(edit rng: random.Rng, near: Point) -> [Point; 4] {
  a = Point { x: near.x + rng.between(-8, 8), y: near.y + rng.between(-8, 8) }
  (dx, dy) = (rng.between(-16, 16), rng.between(10, 16) * if rng.chance(0.5) { 1 } else { -1 })
  b = if rng.chance(0.5) { at(a.x + dx, a.y + dy) } else { at(a.x + dy, a.y + dx) }
  options = LotOptions { frontage: 6, setback: 2 }
  site_of(a, b, 0, if rng.chance(0.5) { 1 } else { -1 }, rng.between(2, 12), options).corners
}

// Lists the cells that a polygon touches, by trying every one on the map, in half units.
pub fn cells_under(corners: [Point], land: Land) -> List<Cell> {
  (size, twice) = (land.cell_size, corners.map(point => at(2 * point.x, 2 * point.y)))
  var cells = List<Cell>()
  for y in 0..land.height by size {
    if corners.all(point => point.y < y) or corners.all(point => point.y >= y + size) { continue }
    for x in 0..land.width by size {
      (left, right, top, bottom) = (2 * x - 1, 2 * (x + size) - 1, 2 * y - 1, 2 * (y + size) - 1)
      if overlap(twice, [at(left, top), at(right, top), at(right, bottom), at(left, bottom)]) {
        cells.push(land.cell_at(at(x, y)) else panic("the cell is on the map"))
      }
    }
  }

  cells
}

pub fn is_steeper(cell: Cell, limit: Int) -> Bool {
  match cell.ground {
    :water => false
    :slope(grade) => grade > limit
    :tilt(x, y) => F64(x * x + y * y).sqrt() > F64(limit)
  }
}

fn objection(
  corners: [Point],
  land: Land,
  town: Town,
  earlier: [Lot],
  options: LotOptions,
) -> SiteReason? {
  if corners.any(point => not (0 <= point.x < land.width and 0 <= point.y < land.height)) {
    return :off_map
  }

  cells = cells_under(corners, land)
  if cells.any(cell => cell.ground == :water) { return :in_water }
  if cells.any(cell => is_steeper(cell, options.max_grade)) { return :too_steep }
  if not cells.any(cell => cell.density >= options.min_density) { return :no_people }
  for Road { from, to, .. } in town.roads {
    line = [town.junctions[from], town.junctions[to]]
    if are_closer(corners, line, options.setback - 1) { return :near_road }
  }

  if earlier.any(lot => overlap(corners, lot.corners)) { :taken } else { none }
}

// Sections count from 1. This is the one that a street's road i is in.
fn section_of(street: Street, i: Int, roads: [Road]) -> Int {
  1 + street.junctions[1..i + 1].count(id => {
    roads.count(road => road.from == id or road.to == id) >= 3
  })
}

// Tries each site against every cell, road and lot. Each edge of a block has to be a road.
pub fn lots_of(land: Land, town: Town, options: LotOptions) -> (List<Lot>, List<Refused>) {
  var lots = List<Lot>(), refused = List<Refused>()
  for street, chain in streets_of(town.junctions, town.roads) {
    var parts_in = Map<Int, Int>(), used = Set<Int>()
    for i, road in chain.roads {
      s = if options.by_the_hundred { section_of(chain, i, town.roads) } else { 0 }
      (a, b) = (town.junctions[chain.junctions[i]], town.junctions[chain.junctions[i + 1]])
      for part in 0..if town.roads[road].water > 0 { 0 } else { parts_of(a, b, options) } {
        parts_in.increment(s)
        k = parts_in.get(s) else panic("it was just counted")
        for (wanted, hand) in [(100 * s + 2 * k - 1, 1), (100 * s + 2 * k, -1)] {
          // No address may be shared, so a site whose number is used gets the next that's free.
          var number = wanted
          while not used.add(number) { number += 1 }

          tries =
            [options.depth, options.depth / 2].map(deep => site_of(a, b, part, hand, deep, options))
          reasons = tries.map(site => objection(site.corners, land, town, lots, options))
          if reasons.find(none) is some(allowed) {
            Site { door, corners } = tries[allowed]
            density =
              cells_under(corners, land).map(cell => cell.density).max() else panic("no cell")
            block = block_at(corners[0], town.junctions, town.blocks)
            lots.push(Lot { street, number, road, door, corners, density, block })
          } else {
            refused.push(Refused { street, number, reason: reasons[0] else panic("no reason") })
          }
        }
      }
    }
  }

  (lots, refused)
}
