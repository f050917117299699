// What it means for a shape to touch nothing, and proofs that a gap shows it. The definitions call
// none of the code that looks for gaps.

part of shapes

// A weight for each corner of a shape. The weighted means of the corners are all of its points,
// edges included, even between whole numbers. This one is (x / total, y / total).
pub spec data Mix { a: Int, b: Int, c: Int, d: Int }

pub spec fn Mix.total(self) -> Int { @a + @b + @c + @d }

pub spec fn Mix.is_valid(self) -> Bool {
  @a >= 0 and @b >= 0 and @c >= 0 and @d >= 0 and @total() > 0
}

pub spec fn Mix.x(self, shape: Shape) -> Int {
  @a * shape[0].x + @b * shape[1].x + @c * shape[2].x + @d * shape[3].x
}

pub spec fn Mix.y(self, shape: Shape) -> Int {
  @a * shape[0].y + @b * shape[1].y + @c * shape[2].y + @d * shape[3].y
}

pub spec fn share_no_point(s: Shape, t: Shape) -> Bool {
  opaque

  every u: Mix {
    every v: Mix { not meet(s, u, t, v) }
  }
}

pub spec fn meet(s: Shape, u: Mix, t: Shape, v: Mix) -> Bool {
  u.is_valid() and v.is_valid() and u.total() == v.total() and u.x(s) == v.x(t) and u.y(s) == v.y(t)
}

pub spec fn misses_line(shape: Shape, line: Segment) -> Bool {
  opaque

  every u: Mix {
    every i in 0..u.total() + 1 { not is_on_line(shape, u, line, i) }
  }
}

// Says that a shape's point is i / total of the way along a line.
pub spec fn is_on_line(shape: Shape, u: Mix, line: Segment, i: Int) -> Bool {
  u.is_valid()
    and 0 <= i <= u.total()
    and u.x(shape) == u.total() * line.a.x + i * (line.b.x - line.a.x)
    and u.y(shape) == u.total() * line.a.y + i * (line.b.y - line.a.y)
}

// The point i / n of the way along a line.
pub spec data Share { i: Int, n: Int }

pub spec fn misses_bounds(line: Segment, bounds: Bounds) -> Bool {
  every share: Share { not passes(line, share, bounds) }
}

pub spec fn passes(line: Segment, share: Share, bounds: Bounds) -> Bool {
  Share { i, n } = share
  n > 0
    and 0 <= i <= n
    and n * bounds.low.x <= n * line.a.x + i * (line.b.x - line.a.x) <= n * bounds.high.x
    and n * bounds.low.y <= n * line.a.y + i * (line.b.y - line.a.y) <= n * bounds.high.y
}

proof fn mean_is_between(u: Mix, a: Int, b: Int, c: Int, d: Int, low: Int, high: Int) {
  require u.is_valid(), low <= a <= high, low <= b <= high, low <= c <= high, low <= d <= high
  claim u.total() * low <= u.a * a + u.b * b + u.c * c + u.d * d <= u.total() * high
}

pub proof fn is_in_bounds(shape: Shape, u: Mix) {
  require u.is_valid()

  spec (low, high) = (bounds_of(shape).low, bounds_of(shape).high)

  claim u.total() * low.x <= u.x(shape) <= u.total() * high.x
  claim u.total() * low.y <= u.y(shape) <= u.total() * high.y

  // Along each axis, a mean of the corners is between the least and the greatest.
  mean_is_between(u, shape[0].x, shape[1].x, shape[2].x, shape[3].x, low.x, high.x)
  mean_is_between(u, shape[0].y, shape[1].y, shape[2].y, shape[3].y, low.y, high.y)
}

proof fn is_in_extent(a: Point, b: Point, shape: Shape, u: Mix) {
  require u.is_valid()

  spec (low, high) = (extent(a, b, shape).0, extent(a, b, shape).1)
  spec n = u.total()
  spec aside = (b.x - a.x) * (u.y(shape) - n * a.y) - (b.y - a.y) * (u.x(shape) - n * a.x)

  claim n * low <= aside <= n * high

  spec (p, q) = (turn(a, b, shape[0]), turn(a, b, shape[1]))
  spec (r, s) = (turn(a, b, shape[2]), turn(a, b, shape[3]))
  mean_is_between(u, p, q, r, s, low, high)
  prove aside == u.a * p + u.b * q + u.c * r + u.d * s
}

proof fn scaling_keeps_order(n: Int, a: Int, b: Int) {
  require n > 0
  claim (a <= b) == (n * a <= n * b)
}

proof fn no_gap_where_they_meet(a: Point, b: Point, s: Shape, u: Mix, t: Shape, v: Mix) {
  require meet(s, u, t, v)
  claim not has_gap_along(a, b, s, t)

  is_in_extent(a, b, s, u)
  is_in_extent(a, b, t, v)
  scaling_keeps_order(u.total(), extent(a, b, s).0, extent(a, b, t).1)
  scaling_keeps_order(u.total(), extent(a, b, t).0, extent(a, b, s).1)
}

proof fn gap_parts_shapes(s: Shape, t: Shape) {
  claim if has_gap(s, t) { share_no_point(s, t) and share_no_point(t, s) }

  prove every u: Mix {
    every v: Mix {
      if meet(s, u, t, v) { not has_gap(s, t) }
    }
  } by {
    no_gap_where_they_meet(s[0], s[1], s, u, t, v)
    no_gap_where_they_meet(s[1], s[2], s, u, t, v)
    no_gap_where_they_meet(s[2], s[3], s, u, t, v)
    no_gap_where_they_meet(s[3], s[0], s, u, t, v)
  }
}

pub proof fn far_shapes_share_no_point(s: Shape, t: Shape) {
  claim bounds_of(s).overlaps(bounds_of(t)) or (share_no_point(s, t) and share_no_point(t, s))

  spec (p, q) = (bounds_of(s), bounds_of(t))
  prove every u: Mix {
    every v: Mix {
      if meet(s, u, t, v) { p.overlaps(q) }
    }
  } by {
    // The point is in both rectangles, so neither can begin after the other ends.
    is_in_bounds(s, u)
    is_in_bounds(t, v)
    scaling_keeps_order(u.total(), p.low.x, q.high.x)
    scaling_keeps_order(u.total(), q.low.x, p.high.x)
    scaling_keeps_order(u.total(), p.low.y, q.high.y)
    scaling_keeps_order(u.total(), q.low.y, p.high.y)
  }
}

pub proof fn far_line_is_missed(shape: Shape, line: Segment, around: Bounds) {
  spec (low, high) = (bounds_of(shape).low, bounds_of(shape).high)

  require around.has(low), around.has(high)

  claim if misses_bounds(line, around) { misses_line(shape, line) }

  prove every u: Mix {
    every i in 0..u.total() + 1 {
      if is_on_line(shape, u, line, i) { passes(line, Share { i, n: u.total() }, around) }
    }
  } by {
    is_in_bounds(shape, u)
  }
}

pub proof fn do_not_meet(s: Shape, u: Mix, t: Shape, v: Mix) {
  require share_no_point(s, t)
  claim not meet(s, u, t, v)
}

proof fn line_is_a_shape(shape: Shape, line: Segment) {
  require share_no_point(shape, as_shape(line))
  claim misses_line(shape, line)

  prove every u: Mix {
    every i in 0..u.total() + 1 { not is_on_line(shape, u, line, i) }
  } by {
    do_not_meet(shape, u, as_shape(line), Mix { a: u.total() - i, b: i, c: 0, d: 0 })
  }
}
