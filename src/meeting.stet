// Proves that `clash` is exact, against a plain definition of where two segments meet.

part of geometry

pub proof fn meet_only_at_ends(s: Segment, t: Segment) {
  claim if s.a != s.b and t.a != t.b and not clash(s, t) {
    share_only_ends(s, t) and share_only_ends(t, s)
  }

  if s.a != s.b and t.a != t.b and not clash(s, t) { every_meeting_is_at_ends(s, t) }
}

proof fn every_meeting_is_at_ends(s: Segment, t: Segment) {
  require s.a != s.b, t.a != t.b, not clash(s, t)
  claim share_only_ends(s, t)

  prove every n: Int {
    every i: Int {
      every j: Int {
        if meet_at(s, t, i, j, n) { (i == 0 or i == n) and (j == 0 or j == n) }
      }
    }
  } by {
    meeting_is_at_ends(s, t, i, j, n)
  }
}

proof fn meeting_is_at_ends(s: Segment, t: Segment, i: Int, j: Int, n: Int) {
  require s.a != s.b, t.a != t.b, not clash(s, t)
  claim if meet_at(s, t, i, j, n) { (i == 0 or i == n) and (j == 0 or j == n) }

  if not meet_at(s, t, i, j, n) { return }

  // The point where they meet is within the bounds of both.
  prove s.bounds().overlaps(t.bounds()) by {
    is_between(s.a.x, s.b.x, i, n)
    is_between(s.a.y, s.b.y, i, n)
    is_between(t.a.x, t.b.x, j, n)
    is_between(t.a.y, t.b.y, j, n)
  }

  if 0 < i < n and 0 < j < n {
    middles_meet(s, t, i, j, n)
  } else if 0 < i < n {
    is_in_middle(s, if j == 0 { t.a } else { t.b }, i, n)
  } else if 0 < j < n {
    is_in_middle(t, if i == 0 { s.a } else { s.b }, j, n)
  }
}

proof fn is_between(a: Int, b: Int, i: Int, n: Int) {
  require n > 0, 0 <= i <= n
  claim n * min(a, b) <= n * a + i * (b - a) <= n * max(a, b)
  claim if a != b and 0 < i < n { n * min(a, b) < n * a + i * (b - a) < n * max(a, b) }
}

proof fn is_in_middle(s: Segment, point: Point, i: Int, n: Int) {
  require s.a != s.b, 0 < i < n
  require n * s.a.x + i * (s.b.x - s.a.x) == n * point.x
  require n * s.a.y + i * (s.b.y - s.a.y) == n * point.y
  claim runs_through(s, point)
}

// Two segments that meet in the middle of both either cross, or are on one line and overlap.
proof fn middles_meet(s: Segment, t: Segment, i: Int, j: Int, n: Int) {
  require s.a != s.b, t.a != t.b, 0 < i < n, 0 < j < n, meet_at(s, t, i, j, n)
  claim cross(s, t) or covers_part(s, t) or covers_part(t, s)

  spec across = (s.b.x - s.a.x) * (t.b.y - t.a.y) - (s.b.y - s.a.y) * (t.b.x - t.a.x)

  // Each end's turn from the other segment is a multiple of `across`, with opposite signs.
  same_sign(n, turn(s.a, s.b, t.a), j, -across)
  same_sign(n, turn(s.a, s.b, t.b), n - j, across)
  same_sign(n, turn(t.a, t.b, s.a), i, across)
  same_sign(n, turn(t.a, t.b, s.b), n - i, -across)
  if across == 0 {
    if s.a.x != s.b.x {
      ranges_overlap(s.a.x, s.b.x, t.a.x, t.b.x, i, j, n)
    } else {
      prove t.a.y != t.b.y
      ranges_overlap(s.a.y, s.b.y, t.a.y, t.b.y, i, j, n)
    }

    // So an end of one is inside the other, or they have the same ends.
    is_in_line(s, t.a)
    is_in_line(s, t.b)
    is_in_line(t, s.b)
  }
}

proof fn same_sign(m: Int, a: Int, n: Int, b: Int) {
  require m > 0, n > 0, m * a == n * b
  claim (a > 0) == (b > 0) and (a < 0) == (b < 0)
}

proof fn ranges_overlap(a: Int, b: Int, c: Int, d: Int, i: Int, j: Int, n: Int) {
  require a != b, c != d, 0 < i < n, 0 < j < n, n * a + i * (b - a) == n * c + j * (d - c)
  claim min(a, b) < max(c, d) and min(c, d) < max(a, b)
}

// On a segment's line, one coordinate says where a point is.
proof fn is_in_line(s: Segment, point: Point) {
  require turn(s.a, s.b, point) == 0
  claim if min(s.a.x, s.b.x) < point.x < max(s.a.x, s.b.x) { runs_through(s, point) }
  claim if min(s.a.y, s.b.y) < point.y < max(s.a.y, s.b.y) { runs_through(s, point) }
  claim if s.a.x != s.b.x {
    (point.x == s.a.x) == (point == s.a) and (point.x == s.b.x) == (point == s.b)
  }

  claim if s.a.y != s.b.y {
    (point.y == s.a.y) == (point == s.a) and (point.y == s.b.y) == (point == s.b)
  }
}

// The other way round: `clash` raises no false alarms.
pub proof fn clash_is_real(s: Segment, t: Segment) {
  claim if s.a != s.b and t.a != t.b and clash(s, t) { not share_only_ends(s, t) }

  if s.a == s.b or t.a == t.b or not clash(s, t) { return }

  if cross(s, t) {
    // They meet at the shares that the turns give.
    spec (i, j) = (turn(t.a, t.b, s.a).abs(), turn(s.a, s.b, t.a).abs())
    spec n = i + turn(t.a, t.b, s.b).abs()
    meets_in_middle(s, t, i, j, n)
  } else if runs_through(s, t.a) or runs_through(s, t.b) {
    spec point = if runs_through(s, t.a) { t.a } else { t.b }
    spec (i, n) = share_at(s, point)
    meets_in_middle(s, t, i, if point == t.a { 0 } else { n }, n)
  } else if runs_through(t, s.a) or runs_through(t, s.b) {
    spec point = if runs_through(t, s.a) { s.a } else { s.b }
    spec (j, n) = share_at(t, point)
    meets_in_middle(s, t, if point == s.a { 0 } else { n }, j, n)
  } else {
    meets_in_middle(s, t, 1, 1, 2)
  }
}

// Returns how far along a segment a point is, as a fraction.
spec fn share_at(s: Segment, point: Point) -> (Int, Int) {
  opaque

  claim if runs_through(s, point) {
    (i, n) = result
    0 < i < n <= 8 * max_side
      and n * s.a.x + i * (s.b.x - s.a.x) == n * point.x
      and n * s.a.y + i * (s.b.y - s.a.y) == n * point.y
  }

  if s.a.x != s.b.x {
    ((point.x - s.a.x).abs(), (s.b.x - s.a.x).abs())
  } else {
    ((point.y - s.a.y).abs(), (s.b.y - s.a.y).abs())
  }
}

proof fn meets_in_middle(s: Segment, t: Segment, i: Int, j: Int, n: Int) {
  require meet_at(s, t, i, j, n), 0 < i < n or 0 < j < n, n <= Int.max_value()
  claim not share_only_ends(s, t)
}
