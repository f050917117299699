// Exact geometry on whole-number points. Nothing here rounds, so its answers never contradict
// each other.

part meeting

// The longest side that a map can have. Up to here, the water under a road can be measured exactly
// in 128 bits.
pub const max_side = 1_000_000

// The range is wider than any map, because a proposal may point past the edge.
pub type Coordinate = Int where -4 * max_side <= it <= 4 * max_side

pub data Point { x: Coordinate, y: Coordinate }

pub spec fn is_on_the_largest_map(point: Point) -> Bool {
  0 <= point.x < max_side and 0 <= point.y < max_side
}

pub spec fn are_on_the_largest_map(points: [Point]) -> Bool {
  every point in points { is_on_the_largest_map(point) }
}

// A straight line that includes both of its ends.
pub data Segment { a: Point, b: Point }

// An upright rectangle that includes its edges.
pub data Bounds { low: Point, high: Point }

pub fn Point.distance_squared(self, other: Point) -> Int {
  (other.x - @x) * (other.x - @x) + (other.y - @y) * (other.y - @y)
}

// Twice the area of the triangle. It's positive if a, b and c turn the way that x turns to y, and
// zero if they're in line.
pub fn turn(a: Point, b: Point, c: Point) -> Int {
  (b.x - a.x) * (c.y - a.y) - (b.y - a.y) * (c.x - a.x)
}

pub fn Bounds.has(self, point: Point) -> Bool {
  @low.x <= point.x <= @high.x and @low.y <= point.y <= @high.y
}

pub fn Bounds.overlaps(self, other: Bounds) -> Bool {
  max(@low.x, other.low.x) <= min(@high.x, other.high.x)
    and max(@low.y, other.low.y) <= min(@high.y, other.high.y)
}

pub fn Bounds.closest_point(self, target: Point) -> Point {
  claim every point: Point {
    if @has(point) {
      target.distance_squared(result) <= target.distance_squared(point)
    }
  }

  Point { x: max(@low.x, min(target.x, @high.x)), y: max(@low.y, min(target.y, @high.y)) }
}

pub fn Segment.bounds(self) -> Bounds {
  Bounds {
    low: Point { x: min(@a.x, @b.x), y: min(@a.y, @b.y) },
    high: Point { x: max(@a.x, @b.x), y: max(@a.y, @b.y) },
  }
}

// Says that the point i / n of the way along s is the point j / n of the way along t.
pub spec fn meet_at(s: Segment, t: Segment, i: Int, j: Int, n: Int) -> Bool {
  n > 0
    and 0 <= i <= n
    and 0 <= j <= n
    and n * s.a.x + i * (s.b.x - s.a.x) == n * t.a.x + j * (t.b.x - t.a.x)
    and n * s.a.y + i * (s.b.y - s.a.y) == n * t.a.y + j * (t.b.y - t.a.y)
}

// Says that wherever two segments meet, even between whole numbers, it's at an end of both.
pub spec fn share_only_ends(s: Segment, t: Segment) -> Bool {
  opaque

  every n: Int {
    every i: Int {
      every j: Int {
        if meet_at(s, t, i, j, n) { (i == 0 or i == n) and (j == 0 or j == n) }
      }
    }
  }
}

// Says whether two segments have any point in common, other than one that's an end of both.
pub fn clash(s: Segment, t: Segment) -> Bool {
  s.bounds().overlaps(t.bounds()) and (cross(s, t) or covers_part(s, t) or covers_part(t, s))
}

fn cross(s: Segment, t: Segment) -> Bool { separates(s, t) and separates(t, s) }

// Says whether t's ends are on opposite sides of the line through s.
fn separates(s: Segment, t: Segment) -> Bool {
  first = turn(s.a, s.b, t.a)
  second = turn(s.a, s.b, t.b)
  (first < 0 and second > 0) or (first > 0 and second < 0)
}

// Says whether s runs through an end of t, or is the same line as t.
fn covers_part(s: Segment, t: Segment) -> Bool {
  runs_through(s, t.a) or runs_through(s, t.b) or s == t or (s.a == t.b and s.b == t.a)
}

fn runs_through(s: Segment, point: Point) -> Bool {
  turn(s.a, s.b, point) == 0 and s.bounds().has(point) and point != s.a and point != s.b
}
