// Exact tests of what a site's shape touches, or comes near to.

part gaps

import ./geometry { Bounds, Point, Segment, max_side, turn }

// Four corners that go round either way, with the edges and the ground between them. A site is at
// least 4 by 2, so rounding its corners can't put a dent in it.
pub type Shape = [Point; 4]

pub fn bounds_of(shape: Shape) -> Bounds {
  [a, b, c, d] = shape
  Bounds {
    low: Point { x: min(min(a.x, b.x), min(c.x, d.x)), y: min(min(a.y, b.y), min(c.y, d.y)) },
    high: Point { x: max(max(a.x, b.x), max(c.x, d.x)), y: max(max(a.y, b.y), max(c.y, d.y)) },
  }
}

// Returns the point that's nearest to the mean of the corners.
pub fn middle_of(shape: Shape) -> Point {
  [a, b, c, d] = shape
  Point { x: (a.x + b.x + c.x + d.x + 2).floor_div(4), y: (a.y + b.y + c.y + d.y + 2).floor_div(4) }
}

// Two shapes without dents touch, unless there's a gap between them along an edge of one.
pub fn touch(s: Shape, t: Shape) -> Bool {
  claim result or (share_no_point(s, t) and share_no_point(t, s))

  // The gap may be along an edge of either one.
  proof gap_parts_shapes(s, t)
  proof gap_parts_shapes(t, s)
  not has_gap(s, t) and not has_gap(t, s)
}

// Looks for a gap that runs the way of one of the first shape's edges.
fn has_gap(s: Shape, t: Shape) -> Bool {
  [a, b, c, d] = s
  has_gap_along(a, b, s, t)
    or has_gap_along(b, c, s, t)
    or has_gap_along(c, d, s, t)
    or has_gap_along(d, a, s, t)
}

fn has_gap_along(a: Point, b: Point, s: Shape, t: Shape) -> Bool {
  (s_low, s_high) = extent(a, b, s)
  (t_low, t_high) = extent(a, b, t)
  s_high < t_low or t_high < s_low
}

// Returns how far a shape reaches to each side of the line through a and b.
fn extent(a: Point, b: Point, shape: Shape) -> (Int, Int) {
  (first, second) = (turn(a, b, shape[0]), turn(a, b, shape[1]))
  (third, fourth) = (turn(a, b, shape[2]), turn(a, b, shape[3]))
  (min(min(first, second), min(third, fourth)), max(max(first, second), max(third, fourth)))
}

// Says whether a line is less than a distance from a shape.
pub fn is_near(shape: Shape, line: Segment, distance: Int) -> Bool {
  proved require 1 <= distance <= 2 * max_side
  claim result or misses_line(shape, line)

  if touch(shape, as_shape(line)) { return true }
  proof line_is_a_shape(shape, line)

  // Otherwise they're closest at a corner of the shape, or at an end of the line.
  for i, corner in shape {
    edge = Segment { a: corner, b: shape[(i + 1) % 4] }
    if is_within(corner, line, distance) { return true }
    if is_within(line.a, edge, distance) or is_within(line.b, edge, distance) { return true }
  }

  false
}

fn as_shape(line: Segment) -> Shape { [line.a, line.b, line.b, line.a] }

fn is_within(point: Point, line: Segment, distance: Int) -> Bool {
  proved require 1 <= distance <= 2 * max_side

  Segment { a, b } = line
  along = (point.x - a.x) * (b.x - a.x) + (point.y - a.y) * (b.y - a.y)
  square = a.distance_squared(b)
  if along <= 0 { return point.distance_squared(a) < distance * distance }
  if along >= square { return point.distance_squared(b) < distance * distance }

  aside = i128(turn(a, b, point))
  aside * aside < i128(distance * distance) * square
}
