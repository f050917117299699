// Proves that a site's corners are rounded exactly, and that the products behind them fit, on the
// largest map and with any options.

part of sites

// A corner is less than this far, along each axis, from its share of the road.
const farthest = 2_900_000

const most_square = 2 * max_side * max_side
const most_factor = 4 * max_side * max_side
const most_limit = 4 * max_side * too_far * most_halves

spec fn can_offset(ahead: Int, across: Int, halves: Int, along: Int, aside: Int, n: Int) -> Bool {
  ahead.abs() < max_side
    and across.abs() < max_side
    and (ahead != 0 or across != 0)
    and 1 <= n <= most_halves
    and 0 <= halves <= n
    and along.abs() <= too_far * n
    and aside.abs() <= too_far * n
}

spec fn can_round(whole: Int, scaled: Int, square: Int, n: Int) -> Bool {
  1 <= n <= most_halves
    and 1 <= square <= most_square
    and whole.abs() <= max_side * n
    and 2 * scaled.abs() <= most_limit
    and scaled * scaled < farthest * farthest * (n * n * square)
}

proof fn product_fits(a: Int, most_a: Int, b: Int, most_b: Int) {
  require -most_a <= a <= most_a, -most_b <= b <= most_b
  claim -most_a * most_b <= a * b <= most_a * most_b
}

proof fn along_fits(setback: Int, further: Int, halves: Int, n: Int) {
  require 0 <= setback <= max_side, -1 <= further <= 1, 0 <= halves <= n <= most_halves
  claim ((setback + further) * n - 2 * setback * halves).abs() <= too_far * n
}

proof fn offset_fits(dx: Int, dy: Int, halves: Int, along: Int, aside: Int, n: Int) {
  require can_offset(dx, dy, halves, along, aside, n)
  claim can_round(0, dx * along + dy * aside, dx * dx + dy * dy, n)
  claim 4 * (dx * along).abs() <= most_limit and 4 * (dy * aside).abs() <= most_limit

  spec (scaled, square) = (dx * along + dy * aside, dx * dx + dy * dy)
  spec other = dx * aside - dy * along
  product_fits(dx, max_side, along, too_far * most_halves)
  product_fits(dy, max_side, aside, too_far * most_halves)
  part_is_smaller(scaled, other, square, along * along + aside * aside, n * n)
}

proof fn part_is_smaller(a: Int, b: Int, square: Int, reach: Int, unit: Int) {
  require square >= 1,
    unit >= 1,
    a * a + b * b == square * reach,
    reach <= 2 * too_far * too_far * unit
  claim a * a < farthest * farthest * (unit * square)
}

proof fn terms_fit(whole: Int, scaled: Int, square: Int, n: Int) {
  require can_round(whole, scaled, square, n)
  claim 1 <= n * n <= most_halves * most_halves
    and 1 <= n * n * square <= most_halves * most_halves * most_square
  claim 0 <= scaled * scaled / (n * n * square) < farthest * farthest
  claim ((2 * whole + n).floor_div(2 * n)).abs() <= max_side
}

// Says that number - 1/2 is at most (whole + scaled / √square) / n. Both sides are multiplied out,
// and then squared in a way that keeps their signs.
spec fn rounds_to_at_least(number: Int, whole: Int, scaled: Int, square: Int, n: Int) -> Bool {
  (left, right) = ((2 * number - 1) * n - 2 * whole, 2 * scaled)
  left * left.abs() * square <= right * right.abs()
}

proof fn sum_is_near(whole: Int, scaled: Int, square: Int, n: Int, first: Int, size: Int) {
  spec second = if scaled >= 0 { size } else { -size - 1 }
  spec unit = n * n * square

  require n >= 1, square >= 1, size >= 0, 2 * n * first <= 2 * whole + n < 2 * n * (first + 1)
  require size * size <= scaled * scaled / unit < (size + 1) * (size + 1)

  claim rounds_to_at_least(first + second, whole, scaled, square, n)
  claim not rounds_to_at_least(first + second + 2, whole, scaled, square, n)

  prove unit >= 1
  prove size * size * unit <= scaled * scaled < (size + 1) * (size + 1) * unit
  spec (low, high) = (2 * n * second, 2 * n * (second + 1))

  // The second term, times 2n, is between these two.
  prove low * low.abs() * square
      <= 2 * scaled * (2 * scaled).abs()
      <= high * high.abs() * square by {
    cases scaled >= 0
  }

  squaring_keeps_order((2 * (first + second) - 1) * n - 2 * whole, low, square)
  squaring_keeps_order((2 * (first + second + 2) - 1) * n - 2 * whole, high, square)
}

proof fn squaring_keeps_order(a: Int, b: Int, factor: Int) {
  require factor >= 1
  claim (a <= b) == (a * a.abs() * factor <= b * b.abs() * factor)
}
