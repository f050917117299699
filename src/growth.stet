// Grows a town. Each stretch that's built leaves buds, which become proposals in their turn.

import random { Rng }
import ./blocks { Block, find_blocks }
import ./census { Census }
import ./fit { Accepted, Proposal }
import ./geometry { Point, max_side }
import ./land { Land }
import ./network { Kind, Limits, Network, Road, StartError }
import ./reason { Reason }
import ./steering
import ./style { Style }
import ./vector { Vector }

pub type BlockSize = Int where 1 <= it <= max_side
pub type Count = Int where it >= 1

pub data Options {
  style: Style = :grid(0.0),
  limits: Limits = Limits {},
  // The length of a stretch as it's proposed, and so the side of a typical block.
  block_size: BlockSize = 80,
  // About how many stretches a main road runs before another branches off it.
  main_spacing: Count = 8,
  // Ground with fewer people than this counts as empty.
  min_density: Count = 1,
  // With this many people, every block is built. With fewer, side streets thin out.
  urban_density: Count = 50,
  max_junctions: Count? = none,
}

pub data Rejected { proposal: Proposal, reason: Reason }

// The first junction is the starting point. Proposals are listed in the order they were made.
pub data Town {
  junctions: List<Point>,
  roads: List<Road>,
  blocks: List<Block>,
  accepted: List<Accepted>,
  rejected: List<Rejected>,
}

// Grows roads from a starting point until there's nowhere left for them to go.
pub fn grow(land: Land, start: Point, edit rng: Rng, options: Options) -> Town fails StartError {
  var network = Network.new(land, options.limits, start, 2 * options.block_size)
  var growth = Growth.new(land, start, options)
  var accepted = List<Accepted>(), rejected = List<Rejected>()
  while growth.buds.pop(is_sooner) is some(bud) {
    Plan { proposal, objection } = growth.plan(bud, network, edit rng)
    if objection is some(reason) {
      rejected.push(Rejected { proposal, reason })
      continue
    }

    stretch = fit.fit(edit network, proposal, snap_share * F64(options.block_size)) catch reason {
      rejected.push(Rejected { proposal, reason })
      continue
    }

    growth.sprout(bud, stretch, network, edit rng)
    accepted.push(stretch)
  }

  blocks = find_blocks(network.junctions, network.roads)
  Town { junctions: network.junctions, roads: network.roads, blocks, accepted, rejected }
}

// A stretch goes up to this share of a block out of its way to meet a road.
const snap_share = 0.4

// A place where a road may grow. Earlier times go first, so the town spreads outward.
data Bud {
  from: Size,
  kind: Kind,
  time: F64,
  // In town, the one of the style's four directions that the road follows. It strays only so far
  // from that, or it would curl back toward the crowds. In empty country, the way it last aimed.
  course: Vector,
  // The way that the road's last stretch went, or none if this is its first.
  heading: Vector? = none,
  // How many more stretches a main road runs before it branches.
  until_branch: Int = 0,
}

fn Bud.turns(self) -> [Vector; 2] { [@course.perpendicular(), -@course.perpendicular()] }

fn is_sooner(a: Bud, b: Bud) -> Bool { a.time < b.time }

type Growth { options: Options, census: Census, buds: Heap<Bud> }

// Main roads set out in each of the style's four directions.
fn Growth.new(land: Land, start: Point, options: Options) -> Growth {
  census = Census.new(land, options.min_density, options.urban_density)
  var growth = Growth { options, census, buds: Heap() }
  ahead = options.style.align(start, vector.heading(0.0), 0.0)
  until_branch = options.main_spacing / 2
  for course in [ahead, -ahead, ahead.perpendicular(), -ahead.perpendicular()] {
    growth.add(Bud { from: 0, kind: :main, time: 0.0, course, heading: course, until_branch })
  }

  growth
}

fn Growth.add(edit self, bud: Bud) { @buds.push(bud, is_sooner) }

// A proposal, and any objection to it that no adjustment could meet.
data Plan { proposal: Proposal, objection: Reason? }

fn Growth.plan(self, bud: Bud, network: Network, edit rng: Rng) -> Plan {
  plan = match bud.kind {
    :main => @plan_main_road(bud, network, edit rng)
    :side => @plan_side_street(bud, network)
  }

  is_full = @options.max_junctions is some(most) and network.junctions.size >= most
  if is_full { Plan { ..plan, objection: :town_full } } else { plan }
}

fn Growth.plan_main_road(self, bud: Bud, network: Network, edit rng: Rng) -> Plan {
  start = network.junctions[bud.from]
  length = F64(@options.block_size)
  is_in_town = @urban_share(network.land, start) > 0.0
  course = if is_in_town { @options.style.align(start, bud.course, length) } else { bud.course }
  heading = steering.steer(@census, start, course, bud.heading else course, length, edit rng)
  toward = vector.step(start, heading else course, length)

  district = F64(@options.main_spacing) * length
  objection: Reason? = if heading is none {
    :no_people
  } else if bud.heading is none and steering.is_served(network, start, course, district) {
    :already_served
  } else {
    none
  }

  Plan { proposal: Proposal { from: bud.from, toward, kind: :main }, objection }
}

fn Growth.plan_side_street(self, bud: Bud, network: Network) -> Plan {
  start = network.junctions[bud.from]
  length = F64(@options.block_size)
  course = @options.style.align(start, bud.course, length)
  toward = vector.step(start, course, length)

  // A street that points into water or off the map may yet be adjusted to serve its own bank.
  served = if network.land.is_dry(toward) { toward } else { start }
  objection: Reason? = if @urban_share(network.land, served) > 0.0 { none } else { :no_people }
  Plan { proposal: Proposal { from: bud.from, toward, kind: :side }, objection }
}

// Leaves buds at the end of a stretch that has just been built.
fn Growth.sprout(edit self, bud: Bud, stretch: Accepted, network: Network, edit rng: Rng) {
  (start, end) = (network.junctions[bud.from], network.junctions[stretch.to])
  urban_share = @urban_share(network.land, end)
  course = if urban_share > 0.0 {
    @options.style.align(end, bud.course, 0.0)
  } else {
    vector.direction(start, stretch.proposal.toward)
  }

  next = Bud { ..bud, from: stretch.to, course, heading: vector.direction(start, end) }
  match bud.kind {
    :main => @sprout_from_main_road(next, network, urban_share, edit rng)
    :side => @sprout_from_side_street(next, stretch, urban_share, edit rng)
  }
}

fn Growth.sprout_from_main_road(
  edit self,
  tip: Bud,
  network: Network,
  urban_share: F64,
  edit rng: Rng,
) {
  // Side streets wait, so that main roads have divided up the ground before they fill it.
  streets_time = tip.time + 2.0 * F64(@options.main_spacing)
  for course in tip.turns() {
    @add_side_street(tip.from, course, streets_time, urban_share, edit rng)
  }

  // A main road carries on across side streets, and ends where it meets another main road.
  if network.roads_at(tip.from).count(id => network.roads[id].kind == :main) > 1 {
    @add_side_street(tip.from, tip.course, streets_time, urban_share, edit rng)
    return
  }

  var next = Bud {
    ..tip,
    time: tip.time + 1.0 + 0.1 * rng.float(),
    until_branch: tip.until_branch - 1,
  }

  if next.until_branch <= 0 and urban_share >= least_share_to_branch {
    next.until_branch = @branch_gap(edit rng)
    for course in tip.turns() {
      time = next.time + rng.float()
      @add(Bud { from: tip.from, kind: :main, time, course, until_branch: @branch_gap(edit rng) })
    }
  }

  @add(next)
}

fn Growth.sprout_from_side_street(
  edit self,
  tip: Bud,
  stretch: Accepted,
  urban_share: F64,
  edit rng: Rng,
) {
  @add_side_street(tip.from, tip.course, tip.time + 1.0, urban_share, edit rng)
  if stretch.adjustments.has(:snapped) { return }

  // Turnings are slower, so that a street usually runs a long way before another cuts it off.
  for course in tip.turns() {
    @add_side_street(tip.from, course, tip.time + 4.0, urban_share, edit rng)
  }
}

// The fewer the people, the likelier a street is to be left out.
fn Growth.add_side_street(
  edit self,
  from: Size,
  course: Vector,
  time: F64,
  urban_share: F64,
  edit rng: Rng,
) {
  if rng.float() < urban_share.sqrt() {
    @add(Bud { from, kind: :side, time: time + rng.float(), course })
  }
}

// Main roads pass through places that are less urban than this without branching.
const least_share_to_branch = 0.2

fn Growth.branch_gap(self, edit rng: Rng) -> Int {
  @options.main_spacing - rng.below(@options.main_spacing / 3 + 1)
}

// Returns the density at a point as a share of the urban density. It's 0 for empty ground.
fn Growth.urban_share(self, land: Land, point: Point) -> F64 {
  if land.cell_at(point) is some(cell) and cell.density >= @options.min_density {
    F64(cell.density) / F64(@options.urban_density)
  } else {
    0.0
  }
}
