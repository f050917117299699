// Slow, plain versions of the rules, written from the spec's words. They call none of the package's
// code, so that a slip there can't change them too.

import /src/geometry { Point }

pub fn at(x: Int, y: Int) -> Point { Point { x, y } }

// Says whether the roads ab and cd have a point in common that isn't an end of both. It solves
// a + (b - a) i / n == c + (d - c) j / n.
pub fn meet_badly(a: Point, b: Point, c: Point, d: Point) -> Bool {
  (ux, uy) = (b.x - a.x, b.y - a.y)
  (vx, vy) = (d.x - c.x, d.y - c.y)
  (wx, wy) = (c.x - a.x, c.y - a.y)
  determinant = ux * vy - uy * vx
  if determinant == 0 {
    if wx * uy != wy * ux { return false }

    // They're on one line, so compare how far along it they are.
    c_along = wx * ux + wy * uy
    d_along = c_along + vx * ux + vy * uy
    return max(0, min(c_along, d_along)) < min(ux * ux + uy * uy, max(c_along, d_along))
  }

  n = determinant.abs()
  i = (wx * vy - wy * vx) * determinant.sign()
  j = (wx * uy - wy * ux) * determinant.sign()
  0 <= i <= n and 0 <= j <= n and (0 < i < n or 0 < j < n)
}
