// The places where roads are waiting to grow, and the rules for which ones a new stretch leaves.

import random { Rng }
import ./country_roads { CountryRoad }
import ./geometry { Point }
import ./network { Kind, Network }
import ./options { Options }
import ./proposals { Accepted }
import ./vector { Vector }

pub type Steps = Int where it >= 0

// The sort of road that a bud would grow. The box keeps the other buds small and quick.
pub type Role = side_street | main_road | country_road(Box<CountryRoad>)

// A place where a road may grow. Earlier times go first, so the town spreads outward.
pub data Bud {
  from: Size,
  role: Role,
  time: F64,
  // The one of the style's four directions that the road follows. It strays only so far from that,
  // or it would curl back toward the crowds at the edge of town.
  course: Vector,
  // The way that the road's last stretch went, or none if this is its first.
  heading: Vector? = none,
  // How many more stretches a main road runs before it branches.
  until_branch: Steps = 0,
}

pub fn Bud.kind(self) -> Kind {
  match @role {
    :side_street => :side
    :main_road | :country_road(_) => :main
  }
}

// Until a country road arrives, it keeps to no course and doesn't branch.
pub fn Bud.is_bound_for_village(self) -> Bool {
  @role is :country_road(road) and not road.has_arrived
}

// Moves a bud to the end of the stretch that it has just built.
fn Bud.advance(edit self, to: Size, network: Network, options: Options) {
  proved require @from < network.junctions.size, to < network.junctions.size, @from != to
  claim @from == to

  end = network.junctions[to]
  heading = vector.direction(network.junctions[@from], end)
  @course = options.style.align(end, if @is_bound_for_village() { heading } else { @course }, 0.0)
  @heading = heading
  @from = to
  if edit @role is :country_road(road) {
    road.advance(end, options.reach())
    if road.is_finished() { @role = :main_road }
  }
}

fn Bud.turns(self) -> [Vector; 2] { [@course.perpendicular(), -@course.perpendicular()] }

fn is_sooner(a: Bud, b: Bud) -> Bool { a.time < b.time }

pub type Buds { options: Options, waiting: Heap<Bud> }

pub spec fn Buds.count(self) -> Int { @waiting.size }

// Says that every bud is at one of the first `count` junctions.
pub spec fn Buds.are_within(self, count: Int) -> Bool {
  every bud in @waiting.items() { bud.from < count }
}

// Main roads set out in each of the style's four directions.
pub fn Buds.new(start: Point, options: Options) -> Buds {
  claim result.count() == 4 and result.are_within(1)

  var buds = Buds { options, waiting: Heap() }
  ahead = options.style.align(start, vector.heading(0.0), 0.0)
  until_branch = options.main_spacing / 2
  for course in [ahead, -ahead, ahead.perpendicular(), -ahead.perpendicular()] {
    buds.add(Bud { from: 0, role: :main_road, time: 0.0, course, heading: course, until_branch })
  }

  buds
}

fn Buds.add(edit self, take bud: Bud) {
  claim every count: Size {
    if (old self).are_within(count) and bud.from < count { @are_within(count) }
  }

  claim @count() == (old self).count() + 1

  @waiting.push(bud, is_sooner)
}

pub fn Buds.add_country_road(edit self, take road: CountryRoad, network: Network) {
  proved require road.can_set_out(network)
  claim if (old self).are_within(network.junctions.size) { @are_within(network.junctions.size) }
  claim @count() == (old self).count() + 1

  from = road.origin
  course = vector.direction(network.junctions[from], road.village)
  @add(Bud { from, role: :country_road(Box.of(road)), time: 0.0, course })
}

pub fn Buds.is_empty(self) -> Bool { @waiting.is_empty() }

pub fn Buds.pop(edit self) -> Bud? {
  claim every count: Size {
    if (old self).are_within(count) {
      @are_within(count) and if result is some(bud) { bud.from < count } else { true }
    }
  }

  claim (result is none) == ((old self).count() == 0)
  claim @count() == max((old self).count() - 1, 0)

  @waiting.pop(is_sooner)
}

// Leaves buds at the end of a stretch that has just been built.
pub fn Buds.sprout(edit self, take bud: Bud, stretch: Accepted, network: Network, edit rng: Rng) {
  proved require bud.from < network.junctions.size,
    stretch.to < network.junctions.size,
    bud.from != stretch.to
  claim never panics
  claim if (old self).are_within(network.junctions.size) { @are_within(network.junctions.size) }
  claim @count() >= (old self).count()

  bud.advance(stretch.to, network, @options)
  urban_share = @options.urban_share(network.land, network.junctions[stretch.to])
  match bud.kind() {
    :main => @sprout_from_main_road(bud, network, urban_share, edit rng)
    :side => @sprout_from_side_street(bud, stretch, urban_share, edit rng)
  }
}

fn Buds.sprout_from_main_road(
  edit self,
  take tip: Bud,
  network: Network,
  urban_share: F64,
  edit rng: Rng,
) {
  proved require tip.from < network.junctions.size

  // Side streets wait, so that main roads have divided up the ground before they fill it.
  streets_time = tip.time + 2.0 * F64(@options.main_spacing)
  for course in tip.turns() {
    @add_side_street(tip.from, course, streets_time, urban_share, edit rng)
  }

  // A main road carries on across side streets, and ends where it meets another main road.
  if network.roads_at(tip.from).count(id => network.roads[id].kind == :main) > 1 {
    @add_side_street(tip.from, tip.course, streets_time, urban_share, edit rng)
    return
  }

  if tip.role is :country_road(road) and road.has_given_up() { return }

  tip.time = tip.time + 1.0 + 0.1 * rng.float()
  tip.until_branch = max(tip.until_branch - 1, 0)
  may_branch = urban_share >= least_share_to_branch and not tip.is_bound_for_village()
  if may_branch and tip.until_branch == 0 {
    tip.until_branch = @branch_gap(edit rng)
    for course in tip.turns() {
      time = tip.time + rng.float()
      until_branch = @branch_gap(edit rng)
      @add(Bud { from: tip.from, role: :main_road, time, course, until_branch })
    }
  }

  @add(tip)
}

fn Buds.sprout_from_side_street(
  edit self,
  tip: Bud,
  stretch: Accepted,
  urban_share: F64,
  edit rng: Rng,
) {
  @add_side_street(tip.from, tip.course, tip.time + 1.0, urban_share, edit rng)
  if stretch.adjustments.has(:snapped) { return }

  // Turnings are slower, so that a street usually runs a long way before another cuts it off.
  for course in tip.turns() {
    @add_side_street(tip.from, course, tip.time + 4.0, urban_share, edit rng)
  }
}

// The fewer the people, the likelier a street is to be left out.
fn Buds.add_side_street(
  edit self,
  from: Size,
  course: Vector,
  time: F64,
  urban_share: F64,
  edit rng: Rng,
) {
  if rng.float() < urban_share.sqrt() {
    @add(Bud { from, role: :side_street, time: time + rng.float(), course })
  }
}

// Main roads pass through places that are less urban than this without branching.
const least_share_to_branch = 0.2

fn Buds.branch_gap(self, edit rng: Rng) -> Int {
  @options.main_spacing - rng.below(@options.main_spacing / 3 + 1)
}
