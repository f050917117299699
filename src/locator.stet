// Finds the block that each of many points is in. A block of farmland can have a very long outline,
// so no point is compared with a whole one.
//
// A way into a block crosses an odd number of its edges. One sweep goes along evenly spaced rows,
// and each point is a short step from one of those. To keep it off every edge, a point is taken to
// be a hair further along x, and far less than that along y.

import ./blocks { Block }
import ./geometry { Bounds, Point, Segment, max_side, turn }
import ./index { BucketSize }
import ./lines { Lines }

// Gives the first block that each point is in, if any.
pub fn blocks_at(
  points: [Point],
  junctions: [Point],
  blocks: [Block],
  spacing: BucketSize,
) -> List<Size?> {
  proved require every block in blocks { block.has_corners_below(junctions.size) }
  claim result.size == points.size

  (segments, owners) = edges_of(junctions, blocks)
  edges = Lines.new(segments, spacing)

  var stops = List<Stop>()
  for id, edge in edges.segments { add_crossings(edge, id, spacing, edit stops) }

  for id, point in points {
    invariant every stop in stops { stop.event.is_among(owners.size, points.size) }

    stops.push(Stop.new(on_row(point, spacing), :point(id)))
  }

  // The sort is stable, so an edge is crossed before a point at the same place is looked up.
  stops.sort_by_int(stop => stop.order)

  var found = List<Size?>.filled(points.size, none), inside = Set<Size>()
  for stop in stops {
    match stop.event {
      :edge(id) => toggle(edit inside, owners[id])
      :point(id) => {
        crossed = edges_between(on_row(points[id], spacing), points[id], edges)
        for edge in crossed { toggle(edit inside, owners[edge]) }
        found[id] = inside.keys().min()
        for edge in crossed { toggle(edit inside, owners[edge]) }
      }
    }
  }

  found
}

// Lists the edges of every outline and hole, and the block that each belongs to.
fn edges_of(junctions: [Point], blocks: [Block]) -> (List<Segment>, List<Size>) {
  proved require every block in blocks { block.has_corners_below(junctions.size) }
  claim result.0.size == result.1.size

  var segments = List<Segment>(), owners = List<Size>()
  for id, block in blocks {
    for corners in [block.outline] + block.holes {
      for i, corner in corners {
        next = corners[(i + 1) % corners.size]
        segments.push(Segment { a: junctions[corner], b: junctions[next] })
        owners.push(id)
      }
    }
  }

  (segments, owners)
}

// A place where the sweep crosses an edge, or steps aside to a point.
type Stop { order: Int, event: Event }
type Event = edge(Size) | point(Size)

spec fn Event.is_among(self, edge_count: Int, point_count: Int) -> Bool {
  match self {
    :edge(id) => id < edge_count
    :point(id) => id < point_count
  }
}

fn Stop.new(place: Point, event: Event) -> Stop {
  Stop { order: place.y * max_side + place.x, event }
}

fn on_row(point: Point, spacing: BucketSize) -> Point {
  Point { x: point.x, y: point.y - point.y % spacing }
}

// On each row that an edge crosses, this stops at the first whole number that's past it.
fn add_crossings(edge: Segment, id: Size, spacing: BucketSize, edit stops: List<Stop>) {
  claim never panics
  claim every stop in stops { stop.event == :edge(id) or (old stops).has(stop) }

  (top, bottom) = if edge.a.y < edge.b.y { (edge.a, edge.b) } else { (edge.b, edge.a) }
  for row in top.y.ceil_div(spacing)..bottom.y.ceil_div(spacing) {
    y = row * spacing
    prove top.y <= y < bottom.y
    x = top.x - ((top.x - bottom.x) * (y - top.y)).floor_div(bottom.y - top.y)
    stops.push(Stop.new(Point { x, y }, :edge(id)))
  }
}

// Lists the edges that are crossed on the way between two points that have the same x.
fn edges_between(low: Point, high: Point, edges: Lines) -> List<Size> {
  claim every id in result { id < edges.segments.size }

  edges.near(Bounds { low, high }).filter(id => {
    edge = edges.segments[id]
    (edge.a.x <= low.x) != (edge.b.x <= low.x) and side_of(edge, low) != side_of(edge, high)
  })
}

fn side_of(edge: Segment, point: Point) -> Bool {
  Segment { a, b } = edge
  (turn(a, b, point), a.y - b.y, b.x - a.x) > (0, 0, 0)
}

fn toggle(edit inside: Set<Size>, block: Size) {
  if not inside.swap_remove(block) { inside.add(block) }
}
