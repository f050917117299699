// Floating-point positions and directions, for choosing where a road should go. No rule depends on
// them, since the network checks each road again in whole numbers.

import vectors { Vec2, vec2 }
import ./geometry { Bounds, Coordinate, Point }

pub type Vector = Vec2<F64>

pub fn of(point: Point) -> Vector { vec2(F64(point.x), F64(point.y)) }

pub fn between(from: Point, to: Point) -> Vector { of(to) - of(from) }

pub fn direction(from: Point, to: Point) -> Vector {
  proved require from != to
  claim never panics

  proof gap_is_whole(from.x, to.x)
  proof gap_is_whole(from.y, to.y)
  between(from, to).normalize() else panic("a stretch has two different ends")
}

proof fn gap_is_whole(a: Coordinate, b: Coordinate) {
  claim (F64(b) - F64(a)).abs() <= 1.0e7 and (a == b or (F64(b) - F64(a)).abs() >= 0.5)
}

pub proof fn no_length_between(point: Point) { claim between(point, point).length() == 0.0 }

pub fn nearest_point(position: Vector) -> Point {
  Point { x: whole(position.x), y: whole(position.y) }
}

// Returns the point that's nearest to a distance along a heading, whose length is 1.
pub fn step(from: Point, heading: Vector, distance: F64) -> Point {
  nearest_point(of(from) + heading.scale(distance))
}

// Returns the heading at an angle from the x axis, toward the y axis.
pub fn heading(degrees: F64) -> Vector {
  // Whole turns are dropped first, since sin and cos give NaN for a huge angle.
  radians = (degrees % 360.0).to_radians()
  vec2(radians.cos(), radians.sin())
}

pub fn widened(bounds: Bounds, margin: F64) -> Bounds {
  claim if margin >= 0.0 {
    result.low.x <= bounds.low.x
      and result.low.y <= bounds.low.y
      and result.high.x >= bounds.high.x
      and result.high.y >= bounds.high.y
  }

  by = whole(margin.ceil())
  Bounds {
    low: Point { x: coordinate(bounds.low.x - by), y: coordinate(bounds.low.y - by) },
    high: Point { x: coordinate(bounds.high.x + by), y: coordinate(bounds.high.y + by) },
  }
}

pub fn whole(x: F64) -> Coordinate { coordinate(x.round().to_int() else strayed_from_the_map()) }

fn coordinate(number: Int) -> Coordinate { Coordinate.of(number) else strayed_from_the_map() }

// The prover can't follow sin and cos, so this is the one thing that's assumed of the floats.
pub fn strayed_from_the_map() -> never { panic("a road is only ever aimed near the map") }
