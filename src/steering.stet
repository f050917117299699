// Decides which way a main road goes next, and whether a new one is needed at all.

import random { Rng }
import ./census { Census, degrees_between_looks }
import ./geometry { Point, Segment }
import ./headings { Wanted }
import ./land { Land }
import ./network { Network }
import ./vector { Vector }

// A road looks this many times to each side of its course.
const looks_per_side = 3

// Another way has to pull this many times as hard as the course to be chosen over it.
const course_bonus = 1.3

// Each look's pull is raised at random by up to this share.
const whim = 0.15

const widest_turn_degrees = 20.0
const widest_turn: Vector = vector.heading(widest_turn_degrees)

// Turns a road from its last heading toward the people who pull hardest. Returns none if nobody
// lives in sight of its course.
pub fn steer(
  census: Census,
  start: Point,
  course: Vector,
  heading: Vector,
  length: F64,
  edit rng: Rng,
) -> Vector? {
  claim if result is none { not has_people_ahead(census, start, course, length) }

  nearest = nearest_sample(length)
  var best = course, best_pull = course_bonus * census.pull(start, course, nearest)
  for looks in -looks_per_side..looks_per_side + 1 {
    invariant if has_people_ahead(census, start, course, length) { best_pull > 0.0 }

    look = course.rotate(vector.heading(F64(looks) * degrees_between_looks))
    pull = census.pull(start, look, nearest) * look.dot(course) * (1.0 + whim * rng.float())
    if pull > best_pull { (best, best_pull) = (look, pull) }
  }

  if best_pull > 0.0 { turn(heading, best) } else { none }
}

// Says whether anybody lives in sight, straight along a course.
pub fn has_people_ahead(census: Census, start: Point, course: Vector, length: F64) -> Bool {
  census.pull(start, course, nearest_sample(length)) > 0.0
}

fn nearest_sample(length: F64) -> F64 {
  claim result >= 1.0

  if length > 2.0 { length / 2.0 } else { 1.0 }
}

// A country road wanders up to this far from the straight way.
const wander_degrees = 25.0

// A country road goes straight for its village from this many stretches away. A gentle turn from
// nearer than that could circle it.
const approach_stretches = 4.0

// Returns where a country road's next stretch should end.
pub fn approach(
  land: Land,
  start: Point,
  village: Point,
  heading: Vector,
  length: F64,
  edit rng: Rng,
) -> Point {
  proved require 1.0 <= length <= 1.0e6

  stretches = vector.between(start, village).length() / length
  proof vector.no_length_between(start)
  if stretches < 1.5 { return village }

  straight = vector.direction(start, village)
  if stretches < approach_stretches { return vector.step(start, straight, length) }

  wanted = straight.rotate(vector.heading(wander_degrees * (2.0 * rng.float() - 1.0)))
  end = vector.step(start, turn(heading, heading.mix(wanted, 0.5).normalize() else wanted), length)

  // The map's edge would end the road, but the straight way never leaves the map.
  if land.has(end) { end } else { vector.step(start, straight, length) }
}

pub fn turn(heading: Vector, wanted: Vector) -> Vector {
  if wanted.dot(heading) >= widest_turn.x { return wanted }
  degrees = if heading.cross(wanted) > 0.0 { widest_turn_degrees } else { -widest_turn_degrees }
  heading.rotate(vector.heading(degrees))
}

// Roads whose directions have a larger cosine than this count as parallel.
const parallel_cosine = 0.8

// The same as an angle, rounded up.
const parallel_degrees: F64 = parallel_cosine.acos().to_degrees().ceil()

// Says whether a main road already runs through the area that a new branch would serve. `district`
// is the distance that's wanted between main roads.
pub fn has_parallel_main_road(
  network: Network,
  start: Point,
  course: Vector,
  district: F64,
) -> Bool {
  // A larger circle would only add ground that's off the map.
  radius = min(0.35 * district, F64(max(network.land.width, network.land.height)))
  center = vector.step(start, course, radius)
  wanted = Wanted { center, radius, course, degrees: parallel_degrees }
  network.lookups.main_headings.any_square(wanted, square => network.roads_near(square).any(id => {
    Segment { a, b } = network.segment(id)
    along = vector.between(a, b)
    network.roads[id].kind == :main
      and along.dot(course).abs() > parallel_cosine * along.length()
      and (vector.between(center, a) + along.scale(0.5)).length() < radius
  }))
}
