// The places where roads are waiting to grow, and the rules for which ones a new stretch leaves.

import random { Rng }
import ./fit { Accepted }
import ./geometry { Point }
import ./network { Kind, Network }
import ./options { Options }
import ./vector { Vector }
import ./villages { Link }

pub type Steps = Int where it >= 0

// A place where a road may grow. Earlier times go first, so the town spreads outward.
pub data Bud {
  from: Size,
  kind: Kind,
  time: F64,
  // The one of the style's four directions that the road follows. It strays only so far from that,
  // or it would curl back toward the crowds at the edge of town.
  course: Vector,
  // The way that the road's last stretch went, or none if this is its first.
  heading: Vector? = none,
  // How many more stretches a main road runs before it branches.
  until_branch: Steps = 0,
  // Where a country road is going. It's an ordinary main road once it gets there.
  village: Point? = none,
  // Where its next stretch should end, if it's on a detour.
  stop: Point? = none,
  // The square of the nearest that a country road has been to its village.
  least_distance_squared: Int = 0,
  // It gives up after this many more stretches, unless one gets it nearer than that.
  until_giving_up: Steps = patience,
}

// A country road ends once this many stretches in a row have got it no nearer to its village.
const patience = 8

// Keeps count of a country road's progress, after a stretch. A detour may have to lead away.
fn Bud.note_progress(edit self, end: Point, is_detour: Bool) {
  village = @village else return
  distance_squared = end.distance_squared(village)
  is_excused = is_detour or distance_squared < @least_distance_squared
  @until_giving_up = if is_excused { patience } else { max(@until_giving_up - 1, 0) }
  @least_distance_squared = min(@least_distance_squared, distance_squared)
}

fn Bud.turns(self) -> [Vector; 2] { [@course.perpendicular(), -@course.perpendicular()] }

fn is_sooner(a: Bud, b: Bud) -> Bool { a.time < b.time }

// Only one road is on a detour at a time. `later_stops` has the rest of its way, last first.
pub type Buds { options: Options, waiting: Heap<Bud>, later_stops: List<Point> = [] }

pub spec fn Buds.count(self) -> Int { @waiting.size }

// Says that every bud is at one of the first `count` junctions.
pub spec fn Buds.are_within(self, count: Int) -> Bool {
  every bud in @waiting.items() { bud.from < count }
}

// Main roads set out in each of the style's four directions.
pub fn Buds.new(start: Point, options: Options) -> Buds {
  claim result.count() == 4 and result.are_within(1)

  var buds = Buds { options, waiting: Heap() }
  ahead = options.style.align(start, vector.heading(0.0), 0.0)
  until_branch = options.main_spacing / 2
  for course in [ahead, -ahead, ahead.perpendicular(), -ahead.perpendicular()] {
    buds.add(Bud { from: 0, kind: :main, time: 0.0, course, heading: course, until_branch })
  }

  buds
}

fn Buds.add(edit self, bud: Bud) {
  claim every count: Size {
    if (old self).are_within(count) and bud.from < count { @are_within(count) }
  }

  claim @count() == (old self).count() + 1

  @waiting.push(bud, is_sooner)
}

pub fn Buds.add_country_road(edit self, link: Link, network: Network) {
  proved require link.from < network.junctions.size, network.junctions[link.from] != link.village
  claim if (old self).are_within(network.junctions.size) { @are_within(network.junctions.size) }
  claim @count() == (old self).count() + 1

  start = network.junctions[link.from]
  @later_stops = link.stops.reversed()
  stop = @later_stops.pop()
  @add(Bud {
    from: link.from,
    kind: :main,
    time: 0.0,
    course: vector.direction(start, link.village),
    village: link.village,
    stop,
    least_distance_squared: start.distance_squared(link.village),
  })
}

pub fn Buds.is_empty(self) -> Bool { @waiting.is_empty() }

pub fn Buds.pop(edit self) -> Bud? {
  claim every count: Size {
    if (old self).are_within(count) {
      @are_within(count) and if result is some(bud) { bud.from < count } else { true }
    }
  }

  claim (result is none) == ((old self).count() == 0)
  claim @count() == max((old self).count() - 1, 0)

  @waiting.pop(is_sooner)
}

// Leaves buds at the end of a stretch that has just been built.
pub fn Buds.sprout(edit self, bud: Bud, stretch: Accepted, network: Network, edit rng: Rng) {
  proved require bud.from < network.junctions.size,
    stretch.to < network.junctions.size,
    bud.from != stretch.to
  claim never panics
  claim if (old self).are_within(network.junctions.size) { @are_within(network.junctions.size) }
  claim @count() >= (old self).count()

  (start, end) = (network.junctions[bud.from], network.junctions[stretch.to])
  urban_share = @options.urban_share(network.land, end)
  heading = vector.direction(start, end)
  course = @options.style.align(end, if bud.village is none { bud.course } else { heading }, 0.0)
  has_arrived =
    bud.village is some(village) and vector.between(end, village).length() < @options.reach()
  village = if has_arrived { none } else { bud.village }
  stop = if bud.stop is none { none } else { @later_stops.pop() }
  var next = Bud { ..bud, from: stretch.to, course, heading, village, stop }
  next.note_progress(end, is_detour: bud.stop is not none)
  match bud.kind {
    :main => @sprout_from_main_road(next, network, urban_share, edit rng)
    :side => @sprout_from_side_street(next, stretch, urban_share, edit rng)
  }
}

fn Buds.sprout_from_main_road(
  edit self,
  tip: Bud,
  network: Network,
  urban_share: F64,
  edit rng: Rng,
) {
  proved require tip.from < network.junctions.size

  // Side streets wait, so that main roads have divided up the ground before they fill it.
  streets_time = tip.time + 2.0 * F64(@options.main_spacing)
  for course in tip.turns() {
    @add_side_street(tip.from, course, streets_time, urban_share, edit rng)
  }

  // A main road carries on across side streets, and ends where it meets another main road.
  if network.roads_at(tip.from).count(id => network.roads[id].kind == :main) > 1 {
    @add_side_street(tip.from, tip.course, streets_time, urban_share, edit rng)
    return
  }

  if tip.village is not none and tip.until_giving_up == 0 { return }

  var next = Bud {
    ..tip,
    time: tip.time + 1.0 + 0.1 * rng.float(),
    until_branch: max(tip.until_branch - 1, 0),
  }

  if next.until_branch == 0 and next.village is none and urban_share >= least_share_to_branch {
    next.until_branch = @branch_gap(edit rng)
    for course in tip.turns() {
      time = next.time + rng.float()
      @add(Bud { from: tip.from, kind: :main, time, course, until_branch: @branch_gap(edit rng) })
    }
  }

  @add(next)
}

fn Buds.sprout_from_side_street(
  edit self,
  tip: Bud,
  stretch: Accepted,
  urban_share: F64,
  edit rng: Rng,
) {
  @add_side_street(tip.from, tip.course, tip.time + 1.0, urban_share, edit rng)
  if stretch.adjustments.has(:snapped) { return }

  // Turnings are slower, so that a street usually runs a long way before another cuts it off.
  for course in tip.turns() {
    @add_side_street(tip.from, course, tip.time + 4.0, urban_share, edit rng)
  }
}

// The fewer the people, the likelier a street is to be left out.
fn Buds.add_side_street(
  edit self,
  from: Size,
  course: Vector,
  time: F64,
  urban_share: F64,
  edit rng: Rng,
) {
  if rng.float() < urban_share.sqrt() {
    @add(Bud { from, kind: :side, time: time + rng.float(), course })
  }
}

// Main roads pass through places that are less urban than this without branching.
const least_share_to_branch = 0.2

fn Buds.branch_gap(self, edit rng: Rng) -> Int {
  @options.main_spacing - rng.below(@options.main_spacing / 3 + 1)
}
