// Finds a short way over open ground from the roads to a village. It keeps away from other roads,
// so each of its stretches can be built just as it's proposed.

import ./country_roads { CountryRoad }
import ./geometry { Bounds, Point, Segment, max_side }
import ./index { Index }
import ./land { Land }
import ./lattice { Lattice }
import ./network { Network }
import ./options { Options }
import ./pockets { Pockets }
import ./snap
import ./vector

pub type Radius = Int where 0 <= it <= 3 * max_side

// How hard to look for a way to a village. A quick search gives up at once if no wide strip can
// lead there, where a thorough one may still find a narrow way along the village's own row or
// column.
pub type Effort = quick | thorough

pub data Goal { village: Point, effort: Effort }

pub type Router {
  options: Options,
  lattice: Lattice,
  // Those that a way may leave from, by their positions in the network's list.
  junctions: Index,
  pockets: Pockets,
  // Points of the lattice that were found to be too near bad ground or a road for any way.
  barred: Set<Point> = Set(),
}

pub fn Router.new(land: Land, options: Options) -> Router {
  claim result.junctions_seen() == 0

  lattice = Lattice.new(land, options.block_size)
  junctions = Index.new(2 * link_distance(lattice, options))
  Router { options, lattice, junctions, pockets: Pockets.new() }
}

// A way joins the lattice within this distance of its junction, along each axis.
fn link_distance(lattice: Lattice, options: Options) -> Int {
  lattice.long_gap + (3 * options.block_size + 1) / 2
}

pub fn Router.junctions_seen(self) -> Size { @junctions.items.size }

// Lets ways leave from the network's next junction. Returns the goals that had no way, and may
// have one now.
pub fn Router.add_junction(edit self, network: Network) -> List<Goal> {
  proved require @junctions_seen() < network.junctions.size
  claim @junctions_seen() == (old self).junctions_seen() + 1

  from = @junctions_seen()
  junction = network.junctions[from]
  @junctions.put(from, Bounds { low: junction, high: junction })
  if @pockets.is_empty() { return [] }

  var goals = List<Goal>()
  distance = link_distance(@lattice, @options)
  xs = @lattice.lines_near(junction.x, distance, network.land.width)
  for y in @lattice.lines_near(junction.y, distance, network.land.height) {
    for x in xs {
      pocket = @pockets.at(Point { x, y }) else continue
      if @first_stop(network, from, Point { x, y }) is not none {
        goals.append(@pockets.open(pocket))
      }
    }
  }

  goals
}

pub fn Router.has_junction_near(self, network: Network, point: Point, radius: Radius) -> Bool {
  proved require @junctions_seen() <= network.junctions.size

  @junctions_near(point, radius).any(id => {
    point.distance_squared(network.junctions[id]) < radius * radius
  })
}

fn Router.junctions_near(self, point: Point, distance: Int) -> List<Size> {
  claim every id in result { id < @junctions_seen() }

  @junctions.overlapping(vector.widened(Bounds { low: point, high: point }, F64(distance)))
}

// A point that a search may go on to. `next` is the point after it on the way to the village, or
// itself where the way ends.
data Lead { point: Point, next: Point, cost: F64 }

fn is_cheaper(a: Lead, b: Lead) -> Bool { a.cost < b.cost }

// A way that leaves a junction for `first_stop`, and goes on to a point of the search.
data Departure { from: Size, first_stop: Point, point: Point, cost: F64 }

// Searches outward from a village, for a way that ends less than `radius` from it. If there's
// none, the goal waits until `add_junction` returns it.
pub fn Router.search(edit self, network: Network, goal: Goal, radius: Radius) -> CountryRoad? {
  proved require @junctions_seen() <= network.junctions.size
  claim @junctions_seen() == (old self).junctions_seen()
  claim if result is some(road) {
    road.origin < network.junctions.size and road.village == goal.village
  }

  if goal.effort == :quick and @wait_if_cut_off(network, goal, radius) { return none }

  var leads = Heap.of(@ends_near(network, goal.village, radius), is_cheaper)

  // `onward` has each point that the search has been to, and the next on its way to the village.
  var onward = Map<Point, Point>(), pockets_met = Set<Size>(), best: Departure? = none
  while leads.pop(is_cheaper) is some(lead) {
    invariant every point, _ in onward { network.land.has(point) }
    invariant if best is some(departure) { departure.from < network.junctions.size }
    invariant onward.size <= network.land.width * network.land.height
    decreases (network.land.width * network.land.height - onward.size, leads.size)

    if best is some(departure) and departure.cost <= lead.cost { break }
    if onward.has(lead.point) { continue }
    if @pockets.at(lead.point) is some(pocket) {
      pockets_met.add(pocket)
      continue
    }

    line = Segment { a: lead.point, b: lead.next }
    if not @lattice.is_open(network.land, line, network.limits.max_grade) { continue }

    near = @junctions_near(lead.point, link_distance(@lattice, @options))
    if not near.is_empty() {
      if not snap.keeps_away(network, line, @options.reach()) { continue }
      best = @better_departure(network, near, lead, best)
    }

    onward[lead.point] = lead.next
    proof points_are_limited(onward, network.land)
    for point in @lattice.neighbors(network.land, lead.point) {
      if onward.has(point) { continue }
      cost = lead.cost + vector.between(point, lead.point).length()
      leads.push(Lead { point, next: lead.point, cost }, is_cheaper)
    }
  }

  departure = best else {
    // `add_junction` only looks at the lattice, so no other point could be opened again.
    @pockets.close(goal, onward.keys().filter(point => @lattice.has(point)), pockets_met)
    return none
  }

  stops = @straightened(network, path_from(departure, onward))
  CountryRoad.new(network, departure.from, goal.village, stops)
}

// A village is cut off if each point of the lattice that's less than `radius` from it is barred or
// in a pocket. If so, this leaves it waiting, as a failed search would, and returns true. It's far
// quicker than a search, since it leaves out the village's own row and column.
fn Router.wait_if_cut_off(edit self, network: Network, goal: Goal, radius: Radius) -> Bool {
  claim @junctions_seen() == (old self).junctions_seen()

  village = goal.village
  var pockets_met = List<Size>()
  xs = @lattice.lines_near(village.x, radius, network.land.width)
  for y in @lattice.lines_near(village.y, radius, network.land.height) {
    invariant every id in pockets_met { id < @pockets.count() }

    for x in xs {
      point = Point { x, y }
      if point.distance_squared(village) >= radius * radius { continue }
      if @pockets.at(point) is some(pocket) {
        pockets_met.push_unique(pocket)
      } else if not @barred.has(point) {
        if @is_clear(network, Segment { a: point, b: point }) { return false }
        @barred.add(point)
      }
    }
  }

  @pockets.close(goal, [], Set.of(pockets_met))
  true
}

proof fn points_are_limited(onward: Map<Point, Point>, land: Land) {
  require every point, _ in onward { land.has(point) }
  claim onward.size <= land.width * land.height

  pigeonhole_in_range(
    onward.keys(),
    point => point.y * land.width + point.x,
    0,
    land.width * land.height,
  )
}

// The village's own row and column count as lines, so a way can end at it, or right in front of it.
fn Router.ends_near(self, network: Network, village: Point, radius: Radius) -> List<Lead> {
  xs = @lattice.lines_near(village.x, radius, network.land.width) + [village.x]
  ys = @lattice.lines_near(village.y, radius, network.land.height) + [village.y]
  var ends = List<Lead>()
  for y in ys {
    for x in xs {
      point = Point { x, y }
      if point.distance_squared(village) < radius * radius {
        ends.push(Lead { point, next: point, cost: @shortfall_cost(point, village) })
      }
    }
  }

  ends
}

// Returns how much more road it's worth, to end in a village and not at a point that's short of it.
fn Router.shortfall_cost(self, end: Point, village: Point) -> F64 {
  if end == village { return 0.0 }
  F64(@options.block_size) + 3.0 * vector.between(end, village).length()
}

// Returns the way to a lead from the nearest junction that has one, unless a rival is cheaper.
fn Router.better_departure(
  self,
  network: Network,
  junctions: [Size],
  lead: Lead,
  rival: Departure?,
) -> Departure? {
  proved require every id in junctions { id < network.junctions.size }
  claim identical(result, rival) or (result is some(found) and found.from < network.junctions.size)

  for from in junctions.sorted_by(id => lead.point.distance_squared(network.junctions[id])) {
    cost = lead.cost + vector.between(network.junctions[from], lead.point).length()
    if rival is some(other) and other.cost <= cost { break }
    if @first_stop(network, from, lead.point) is some(first_stop) {
      return Departure { from, first_stop, point: lead.point, cost }
    }
  }

  rival
}

// Returns where the first stretch from a junction to a point ends, or none if there's no such way.
// A junction may be hard against a cliff, so that stretch gets the checks of a real one.
fn Router.first_stop(self, network: Network, from: Size, point: Point) -> Point? {
  proved require from < network.junctions.size

  line = Segment { a: network.junctions[from], b: point }
  stop = stop_on(line, 1, @stretch_count(line))
  if not snap.is_free(network, from, stop, @options.reach()) { return none }
  if stop == point or @is_clear(network, Segment { a: stop, b: point }) { stop } else { none }
}

fn Router.is_clear(self, network: Network, line: Segment) -> Bool {
  @lattice.is_open(network.land, line, network.limits.max_grade)
    and snap.keeps_away(network, line, @options.reach())
}

fn path_from(departure: Departure, onward: Map<Point, Point>) -> List<Point> {
  var path: List<Point> = [departure.first_stop], point = departure.point
  for _ in 0..onward.size {
    if path.last() != point { path.push(point) }
    next = onward.get(point) else break
    if next == point { break }
    point = next
  }

  path
}

// Cuts the corners of a path wherever it can, and returns its start and the end of each stretch.
fn Router.straightened(self, network: Network, path: [Point]) -> List<Point> {
  var stops = copy path.first_items(1), from = 0
  while from + 1 < path.size {
    decreases path.size - from

    // This looks for the furthest point in sight, by halves.
    var to = from + 1, jump = path.size - 1 - to
    while jump > 0 {
      decreases jump

      if jump < path.size - to and @is_clear_all_along(network, path[from], path[to + jump]) {
        to += jump
      }

      jump = if jump == 1 { 0 } else { (jump + 1) / 2 }
    }

    line = Segment { a: path[from], b: path[to] }
    count = @stretch_count(line)
    for done in 0..count { stops.push(stop_on(line, done + 1, count)) }
    from = to
  }

  stops
}

fn Router.is_clear_all_along(self, network: Network, a: Point, b: Point) -> Bool {
  line = Segment { a, b }
  count = @stretch_count(line)
  for done in 0..count {
    stretch = Segment { a: stop_on(line, done, count), b: stop_on(line, done + 1, count) }
    if not @is_clear(network, stretch) { return false }
  }

  true
}

// Says how many stretches of about a block a line is cut into. No two end at the same point.
fn Router.stretch_count(self, line: Segment) -> Int {
  blocks = vector.whole(vector.between(line.a, line.b).length() / F64(@options.block_size))
  max(min(blocks, max((line.b.x - line.a.x).abs(), (line.b.y - line.a.y).abs())), 1)
}

fn stop_on(line: Segment, done: Int, count: Int) -> Point {
  along = vector.between(line.a, line.b)
  vector.nearest_point(vector.of(line.a) + along.scale(F64(done) / F64(count)))
}
