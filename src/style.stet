// The street patterns that a town can prefer.

import ./geometry { Point }
import ./vector { Vector }

pub type Degrees = F64 where it.is_finite()

// A grid is turned by an angle from the x axis. A radial town has spokes and rings around a center.
pub type Style = grid(Degrees) | radial(Point)

// A style allows four headings at each point. This returns the one that's closest to `heading`, for
// a stretch of the given length.
internal fn Style.align(self, from: Point, heading: Vector, length: F64) -> Vector {
  match self {
    :grid(degrees) => closest_of_four(vector.heading(degrees), heading)
    :radial(center) => {
      offset = vector.between(center, from)
      outward = offset.normalize() else return heading  // From the center, every way is a spoke.
      aligned = closest_of_four(outward, heading)
      if aligned.dot(outward).abs() > 0.5 { return aligned }

      // A ring follows a chord and not the tangent, which would spiral outward.
      inward_share = min(length / (2.0 * offset.length()), 1.0)
      aligned.scale((1.0 - inward_share * inward_share).sqrt()) - outward.scale(inward_share)
    }
  }
}

fn closest_of_four(axis: Vector, heading: Vector) -> Vector {
  across = axis.perpendicular()
  nearest = if axis.dot(heading).abs() >= across.dot(heading).abs() { axis } else { across }
  if nearest.dot(heading) >= 0.0 { nearest } else { -nearest }
}
