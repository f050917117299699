// Makes a stretch meet the roads and junctions near it, and refuses one that would look wrong.

import ./geometry { Point, Segment, clash }
import ./network { End, Network }
import ./obstacles { spoils_shape }
import ./reason { Reason }
import ./vector { Vector }

// Roads that meet at a sharper angle than this enclose only a sliver.
const sharpest_turn: Vector = vector.heading(35.0)

// Decides where a stretch from a junction toward a target should end. It stops at the first thing
// that it meets, and goes up to `reach` out of its way to meet something.
pub fn find_end(network: Network, from: Size, target: Point, reach: F64) -> End {
  proved require from < network.junctions.size
  claim network.has_ends(from, result)

  start = network.junctions[from]
  heading = vector.between(start, target).normalize() else return :open(target)
  near = network.roads_near(vector.widened(Segment { a: start, b: target }.bounds(), 2.0 * reach))
  others = near.filter(id => network.roads[id].from != from and network.roads[id].to != from)

  length = vector.between(start, target).length()
  meeting = first_crossing(network, others, start, heading, length + reach)
    else nearest_road(network, others, target, reach)
  stop = meeting?.point else target

  corners =
    near.flat_map(id => [network.roads[id].from, network.roads[id].to]).filter(id => id != from)
  junction = first_passed(network, corners, start, stop, reach / 2.0)
    else nearest_junction(network, corners, stop, reach)

  if junction is some(id) {
    :junction(id)
  } else if meeting is some(found) {
    :road(found.road, found.point)
  } else {
    :open(target)
  }
}

// A point on a road, and how far it is from where the search began.
data Meeting { road: Size, point: Point, distance: F64 }

fn first_crossing(
  network: Network,
  roads: [Size],
  start: Point,
  heading: Vector,
  length: F64,
) -> Meeting? {
  proved require every id in roads { id < network.roads.size }
  claim if result is some(meeting) { meeting.road < network.roads.size }

  crossings = roads.filter_map(road => {
    Segment { a, b } = network.segment(road)
    (offset, along) = (vector.between(start, a), vector.between(a, b))
    if heading.cross(along) == 0.0 { return none }

    distance = offset.cross(along) / heading.cross(along)
    share = offset.cross(heading) / heading.cross(along)
    if not (0.0 < distance <= length and 0.0 <= share <= 1.0) { return none }
    some(Meeting { road, point: vector.step(start, heading, distance), distance })
  })

  crossings.min_by(meeting => meeting.distance)
}

fn nearest_road(network: Network, roads: [Size], target: Point, reach: F64) -> Meeting? {
  proved require every id in roads { id < network.roads.size }
  claim if result is some(meeting) { meeting.road < network.roads.size }

  var nearest: Meeting? = none
  for road in roads {
    Segment { a, b } = network.segment(road)
    along = vector.between(a, b)
    share = (vector.between(a, target).dot(along) / along.length_squared()).clamp(0.0, 1.0)
    closest = vector.of(a) + along.scale(share)
    distance = (closest - vector.of(target)).length()
    if distance < (nearest?.distance else reach) {
      nearest = Meeting { road, point: vector.nearest_point(closest), distance }
    }
  }

  nearest
}

// Finds the first junction that a stretch would brush past on its way.
fn first_passed(
  network: Network,
  junctions: [Size],
  start: Point,
  stop: Point,
  margin: F64,
) -> Size? {
  proved require every id in junctions { id < network.junctions.size }
  claim if result is some(id) { id < network.junctions.size }

  along = vector.between(start, stop)
  passed = junctions.filter(id => {
    offset = vector.between(start, network.junctions[id])
    0.0 < offset.dot(along) < along.length_squared()
      and offset.cross(along).abs() < margin * along.length()
  })

  passed.min_by(id => start.distance_squared(network.junctions[id]))
}

fn nearest_junction(network: Network, junctions: [Size], point: Point, reach: F64) -> Size? {
  proved require every id in junctions { id < network.junctions.size }
  claim if result is some(id) { id < network.junctions.size }

  nearest = try junctions.min_by(id => point.distance_squared(network.junctions[id]))
  if vector.between(point, network.junctions[nearest]).length() < reach { nearest } else { none }
}

// Fails if a stretch would be shorter than `reach`, repeat a road, or meet another at a sharp
// angle.
pub fn check_shape(network: Network, from: Size, end: End, reach: F64) fails Reason {
  proved require network.has_ends(from, end)
  claim if fails reason { spoils_shape(reason, network, from, end, reach) }

  (start, stop) = (network.junctions[from], network.point_of(end))
  if vector.between(start, stop).length() < reach { fail :too_short }

  neighbors = network.neighbors(from)
  if neighbors.has(stop) { fail :already_linked }

  far_neighbors: List<Point> = match end {
    :open(_) => []
    :junction(id) => network.neighbors(id)
    :road(id, _) => [network.segment(id).a, network.segment(id).b]
  }

  if neighbors.any(other => is_sharp(start, stop, other))
      or far_neighbors.any(other => is_sharp(stop, start, other)) {
    fail :sharp_angle
  }
}

pub fn is_sharp(corner: Point, a: Point, b: Point) -> Bool {
  (to_a, to_b) = (vector.between(corner, a), vector.between(corner, b))
  to_a.dot(to_b) > sharpest_turn.x * to_a.length() * to_b.length()
}

// Says whether a stretch from a junction to a point would be built as it is, with no bridge.
pub fn is_free(network: Network, from: Size, target: Point, reach: F64) -> Bool {
  proved require from < network.junctions.size

  end = find_end(network, from, target, reach)
  if end is not :open(_) { return false }
  check_shape(network, from, end, reach) catch _ { return false }
  network.allows_dry_road(from, target)
}

// Says whether all of a line is more than `reach` from every road, so nothing along it would snap.
pub fn keeps_away(network: Network, line: Segment, reach: F64) -> Bool {
  network.roads_near(vector.widened(line.bounds(), reach)).all(id => {
    road = network.segment(id)
    not clash(line, road)
      and min(distance_to(road, line.a), distance_to(road, line.b)) > reach
      and min(distance_to(line, road.a), distance_to(line, road.b)) > reach
  })
}

fn distance_to(line: Segment, point: Point) -> F64 {
  (along, offset) = (vector.between(line.a, line.b), vector.between(line.a, point))
  if line.a == line.b { return offset.length() }

  share = (offset.dot(along) / along.length_squared()).clamp(0.0, 1.0)
  (offset - along.scale(share)).length()
}
