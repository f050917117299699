// Judges what a town says about its proposals, from the words in README.md and src/reason.stet.
// Like the model, it calls none of the package's code.

import /src/geometry { Point }
import /src/network { End, Kind, Road }
import /src/options { Options }
import /src/proposals { Accepted, Proposal, Rejected }
import /src/reason { Reason }
import ./model { Terrain, at, meet_badly }

// A town as it stood when a proposal was made. `densities` has an entry for each cell.
pub data Scene {
  terrain: Terrain,
  densities: List<Int>,
  options: Options,
  junctions: List<Point>,
  roads: List<Road>,
}

// Says whether a rejection's reason is true, going only by what's listed with it.
pub fn Scene.upholds(self, entry: Rejected) -> Bool {
  Rejected { proposal, reason, first_end, split_road } = entry
  is_untried = reason is :no_people | :already_served | :town_full
  if is_untried and (first_end != proposal.toward or split_road is not none) { return false }

  end: End = if split_road is some(ends) {
    id = @roads.find_where(road => (road.from, road.to) == ends) else return false
    :road(id, first_end)
  } else if @junctions.find(first_end) is some(id) {
    :junction(id)
  } else {
    :open(first_end)
  }

  @is_true(reason, proposal, end)
}

// Says whether a reason is true of a proposal, whose first try would have ended at `end`.
pub fn Scene.is_true(self, reason: Reason, proposal: Proposal, end: End) -> Bool {
  (start, stop) = (@junctions[proposal.from], @point_of(end))
  lines = @new_lines(proposal, end)
  match reason {
    :off_map => not @is_on_map(stop) and stop == proposal.toward
    :too_steep => {
      lines.any(line => @terrain.is_steeper(line.a, line.b, @options.limits.max_grade))
    }
    :too_much_water => {
      (@is_on_map(stop) and not @terrain.is_dry(stop))
        or lines.any(line => @terrain.is_wetter(line.a, line.b, @longest_bridge(line.kind)))
        or lines.any(line => @terrain.slips_through_water(line.a, line.b))
    }
    :blocked => @is_blocked(lines, end)
    :too_short => 25 * distance_squared(start, stop) < 4 * @options.block_size * @options.block_size
    :already_linked => @neighbors(start).has(stop)
    :sharp_angle => {
      far_neighbors = lines[1..].map(line => line.a) + @neighbors(stop)
      @neighbors(start).any(other => degrees_at(start, stop, other) < 35.0)
        or far_neighbors.any(other => degrees_at(stop, start, other) < 35.0)
    }
    :no_people => @is_empty_toward(proposal)
    :already_served => proposal.kind == :main and @has_main_road_beside(start, proposal.toward)
    :town_full => @junctions.size == @options.max_junctions
  }
}

// Names something that's wrong with the adjustments of a stretch, or returns none. `stop` is where
// it ended, and `new_roads` is how many roads the town gained.
pub fn Scene.adjustment_fault(self, stretch: Accepted, stop: Point, new_roads: Int) -> Text? {
  Accepted { proposal, to, adjustments } = stretch
  (start, toward) = (@junctions[proposal.from], proposal.toward)
  if Set.of(adjustments).size < adjustments.size { return "an adjustment is listed twice" }
  if adjustments.has(:bridged) != @terrain.is_wetter(start, stop, 0) { return "bridged is wrong" }
  if adjustments.has(:snapped) != (to < @junctions.size or new_roads == 2) {
    return "snapped is wrong"
  }

  is_in_line =
    (stop.x - start.x) * (toward.y - start.y) == (stop.y - start.y) * (toward.x - start.x)
  if adjustments.has(:bent) and is_in_line { return "it's straight, and says that it's bent" }
  if adjustments.has(:shortened)
      and distance_squared(start, stop) >= distance_squared(start, toward) {
    return "it's no shorter, and says that it's shortened"
  }

  if adjustments.has(:snapped) { return none }

  // Rounding to a whole point moves an end by less than 1.
  (wanted, length) = (distance(start, toward), distance(start, stop))
  aside = length * degrees_at(start, stop, toward).to_radians().sin()
  if adjustments.has(:bent) {
    if stop == toward or aside < 0.25 * length - 1.0 or aside > 0.87 * length + 1.0 {
      return "it isn't bent by 15 to 60 degrees"
    }
  } else if aside > 1.0 {
    return "it's bent, and doesn't say so"
  }

  if adjustments.has(:shortened) {
    if not [0.5, 0.75].any(share => (length - share * wanted).abs() < 1.0) {
      return "it isn't shortened to a half or three quarters"
    }
  } else if length < wanted - 1.0 {
    return "it's shortened, and doesn't say so"
  }

  if adjustments.is_empty() and stop != toward { return "it has moved, and doesn't say so" }
  none
}

// `way` has where a road set out, and the end of each stretch so far. Its first few stretches may
// be a detour.
pub data CountryRoad { village: Point, way: List<Point>, detour_stretches: Int }

// Says whether none of the last eight stretches got nearer to the village than the road had been.
pub fn CountryRoad.is_going_nowhere(self) -> Bool {
  if @way.size - 1 < @detour_stretches + 8 { return false }

  distances = @way.map(point => distance_squared(point, @village))
  distances.min() == distances[..distances.size - 8].min()
}

// Says whether a country road has to propose another stretch, after the one that it just built.
pub fn Scene.goes_on(self, road: CountryRoad) -> Bool {
  tip = road.way[road.way.size - 1]
  has_arrived = 25 * distance_squared(tip, road.village) <= 4 * @options.block_size.pow(2)
  main_roads = @roads.count(each => {
    each.kind == :main and (@junctions[each.from] == tip or @junctions[each.to] == tip)
  })

  not has_arrived and main_roads == 1 and not road.is_going_nowhere()
}

data Line { a: Point, b: Point, kind: Kind }

// The stretch, and then the halves of any road that it splits. They all end at the same point.
fn Scene.new_lines(self, proposal: Proposal, end: End) -> List<Line> {
  b = @point_of(end)
  var lines: List<Line> = [Line { a: @junctions[proposal.from], b, kind: proposal.kind }]
  if end is :road(id, _) {
    Road { from, to, kind, .. } = @roads[id]
    for junction in [from, to] { lines.push(Line { a: @junctions[junction], b, kind }) }
  }

  lines
}

fn Scene.point_of(self, end: End) -> Point {
  match end {
    :junction(id) => @junctions[id]
    :open(point) | :road(_, point) => point
  }
}

fn Scene.is_on_map(self, point: Point) -> Bool {
  0 <= min(point.x, point.y) and max(point.x, point.y) < @terrain.columns * @terrain.cell_size
}

fn Scene.longest_bridge(self, kind: Kind) -> Int {
  limits = @options.limits
  min(
    limits.longest_bridge,
    if kind == :side { limits.longest_side_bridge } else { Int.max_value() },
  )
}

fn Scene.neighbors(self, point: Point) -> List<Point> {
  @roads.filter_map(road => {
    (a, b) = (@junctions[road.from], @junctions[road.to])
    if a == point { some(b) } else if b == point { some(a) } else { none }
  })
}

fn Scene.is_blocked(self, lines: [Line], end: End) -> Bool {
  if end is not :junction(_) and @junctions.has(@point_of(end)) { return true }

  for i, line in lines {
    if lines[..i].any(other => meet_badly(line.a, line.b, other.a, other.b)) { return true }
    for id, road in @roads {
      if end is :road(split, _) and split == id { continue }
      if meet_badly(line.a, line.b, @junctions[road.from], @junctions[road.to]) { return true }
    }
  }

  false
}

// A side street looks at the ground that it would serve, and a main road looks some blocks ahead.
fn Scene.is_empty_toward(self, proposal: Proposal) -> Bool {
  (start, toward) = (@junctions[proposal.from], proposal.toward)
  if proposal.kind == :side {
    return not @has_people(if @terrain.is_dry(toward) { toward } else { start })
  }

  (dx, dy) = (toward.x - start.x, toward.y - start.y)
  not [1, 2, 3].any(blocks => @has_people(at(start.x + blocks * dx, start.y + blocks * dy)))
}

fn Scene.has_people(self, point: Point) -> Bool {
  index = point.y / @terrain.cell_size * @terrain.columns + point.x / @terrain.cell_size
  @terrain.is_dry(point) and @densities[index] >= @options.min_density
}

// Looks for a main road that's nearer than the spacing of main roads, and isn't square to this one.
fn Scene.has_main_road_beside(self, start: Point, toward: Point) -> Bool {
  @roads.any(road => {
    (a, b) = (@junctions[road.from], @junctions[road.to])
    apart = degrees_at(start, toward, at(start.x + b.x - a.x, start.y + b.y - a.y))
    road.kind == :main
      and distance(start, at((a.x + b.x) / 2, (a.y + b.y) / 2))
        < F64(@options.main_spacing) * F64(@options.block_size) + 1.0
      and (apart - 90.0).abs() > 30.0 - 60.0 / F64(@options.block_size)
  })
}

fn distance_squared(a: Point, b: Point) -> Int {
  (b.x - a.x) * (b.x - a.x) + (b.y - a.y) * (b.y - a.y)
}

fn distance(a: Point, b: Point) -> F64 { F64(distance_squared(a, b)).sqrt() }

// The angle at a corner between the ways to a and to b, from 0 to 180.
fn degrees_at(corner: Point, a: Point, b: Point) -> F64 {
  (ux, uy, vx, vy) = (a.x - corner.x, a.y - corner.y, b.x - corner.x, b.y - corner.y)
  F64((ux * vy - uy * vx).abs()).atan2(F64(ux * vx + uy * vy)).to_degrees()
}
