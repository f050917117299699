// Floating-point positions and directions, for choosing where a road should go. No rule depends on
// them, since the network checks each road again in whole numbers.

import vectors { Vec2, vec2 }
import ./geometry { Bounds, Point }

pub type Vector = Vec2<F64>

pub fn of(point: Point) -> Vector { vec2(F64(point.x), F64(point.y)) }

pub fn between(from: Point, to: Point) -> Vector { of(to) - of(from) }

pub fn direction(from: Point, to: Point) -> Vector {
  between(from, to).normalize() else panic("a stretch has two different ends")
}

pub fn nearest_point(position: Vector) -> Point {
  Point { x: whole(position.x), y: whole(position.y) }
}

// Returns the point that's nearest to a distance along a heading, whose length is 1.
pub fn step(from: Point, heading: Vector, distance: F64) -> Point {
  nearest_point(of(from) + heading.scale(distance))
}

// Returns the heading at an angle from the x axis, toward the y axis.
pub fn heading(degrees: F64) -> Vector {
  // Whole turns are dropped first, since sin and cos give NaN for a huge angle.
  radians = (degrees % 360.0).to_radians()
  vec2(radians.cos(), radians.sin())
}

pub fn widened(bounds: Bounds, margin: F64) -> Bounds {
  by = whole(margin.ceil())
  Bounds {
    low: Point { x: bounds.low.x - by, y: bounds.low.y - by },
    high: Point { x: bounds.high.x + by, y: bounds.high.y + by },
  }
}

pub fn whole(x: F64) -> Int {
  x.round().to_int() else panic("a position near the map is finite")
}
