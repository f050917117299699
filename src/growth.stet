// Grows a town. Each stretch that's built leaves buds, which become proposals in their turn.

import random { Rng }
import ./blocks { Block, find_blocks }
import ./census { Census }
import ./fit { Accepted, Proposal }
import ./geometry { Point, max_side }
import ./land { Density, Land }
import ./network { Kind, Limits, Network, Road, StartError }
import ./reason { Reason }
import ./style { Style }
import ./vector { Vector }

pub type BlockSize = Int where 1 <= it <= max_side
pub type Count = Int where it >= 1

pub data Options {
  style: Style = :grid(0.0),
  limits: Limits = Limits {},
  // The length of a stretch as it's proposed, and so the side of a typical block.
  block_size: BlockSize = 80,
  // About how many stretches a main road runs before another branches off it.
  main_spacing: Count = 8,
  // Ground with fewer people than this counts as empty.
  min_density: Density = 1,
  // With this many people, every block is built. With fewer, side streets thin out.
  urban_density: Density = 50,
  max_junctions: Count? = none,
}

pub data Rejected { proposal: Proposal, reason: Reason }

// The first junction is the starting point. Proposals are listed in the order they were made.
pub data Town {
  junctions: List<Point>,
  roads: List<Road>,
  blocks: List<Block>,
  accepted: List<Accepted>,
  rejected: List<Rejected>,
}

// Grows roads from a starting point until there's nowhere left for them to go.
pub fn grow(land: Land, start: Point, edit rng: Rng, options: Options) -> Town fails StartError {
  var network = Network.new(land, options.limits, start, 2 * options.block_size)
  var growth = Growth.new(land, start, options)
  var accepted = List<Accepted>(), rejected = List<Rejected>()
  while growth.buds.pop(is_sooner) is some(bud) {
    (proposal, objection) = growth.propose(bud, network, edit rng)
    if objection is some(reason) {
      rejected.push(Rejected { proposal, reason })
      continue
    }

    stretch = fit.fit(edit network, proposal, snap_share * F64(options.block_size)) catch reason {
      rejected.push(Rejected { proposal, reason })
      continue
    }

    growth.sprout(bud, stretch, network, edit rng)
    accepted.push(stretch)
  }

  blocks = find_blocks(network.junctions, network.roads)
  Town { junctions: network.junctions, roads: network.roads, blocks, accepted, rejected }
}

// A stretch goes up to this share of a block out of its way to meet a road.
const snap_share = 0.4

// A place where a road may grow. `until_branch` counts down the stretches of a main road.
data Bud { from: Size, heading: Vector, kind: Kind, time: F64, until_branch: Int = 0 }

fn is_sooner(a: Bud, b: Bud) -> Bool { a.time < b.time }

type Growth { options: Options, census: Census, buds: Heap<Bud> }

// Main roads set out in each of the style's four directions.
fn Growth.new(land: Land, start: Point, options: Options) -> Growth {
  census = Census.new(land, max(options.min_density, 1), max(options.urban_density, 1))
  var growth = Growth { options, census, buds: Heap() }
  ahead = options.style.align(start, vector.heading(0.0), 0.0)
  for heading in [ahead, -ahead, ahead.perpendicular(), -ahead.perpendicular()] {
    growth.add(Bud {
      from: 0,
      heading,
      kind: :main,
      time: 0.0,
      until_branch: options.main_spacing / 2,
    })
  }

  growth
}

fn Growth.add(edit self, bud: Bud) { @buds.push(bud, is_sooner) }

// Returns a bud's proposal, and any reason not to build it that doesn't depend on how it's
// adjusted.
fn Growth.propose(self, bud: Bud, network: Network, edit rng: Rng) -> (Proposal, Reason?) {
  start = network.junctions[bud.from]
  length = F64(@options.block_size)
  preferred = @options.style.align(start, bud.heading, length)
  heading = @steer(start, bud.heading, preferred, edit rng)
  proposal = Proposal {
    from: bud.from,
    toward: vector.step(start, heading else preferred, length),
    kind: bud.kind,
  }

  is_full = @options.max_junctions is some(most) and network.junctions.size >= most
  (proposal, if is_full { :town_full } else if heading is none { :no_people } else { none })
}

// Turns a main road toward the people who pull hardest. Returns none if nobody lives ahead.
fn Growth.steer(self, start: Point, heading: Vector, preferred: Vector, edit rng: Rng) -> Vector? {
  nearest = max(F64(@options.block_size) / 2.0, 1.0)
  var best = preferred, best_pull = style_bonus * @census.pull(start, preferred, nearest)
  for looks in -3..=3 {
    look = heading.rotate(vector.heading(F64(looks) * census.degrees_between_looks))
    pull = @census.pull(start, look, nearest) * look.dot(heading) * (1.0 + whim * rng.float())
    if pull > best_pull { (best, best_pull) = (look, pull) }
  }

  if best_pull == 0.0 { return none }
  if best.dot(heading) >= widest_turn.x { return best }
  heading.rotate(vector.heading(widest_degrees * heading.cross(best).sign()))
}

// A heading has to pull this many times as hard as the style's own to be chosen over it.
const style_bonus = 1.4
const whim = 0.15
const widest_degrees = 20.0
const widest_turn: Vector = vector.heading(widest_degrees)

// Leaves buds at the end of a stretch that has just been built.
fn Growth.sprout(edit self, bud: Bud, stretch: Accepted, network: Network, edit rng: Rng) {
  if stretch.adjustments.has(:snapped) { return }
  along = vector.between(network.junctions[bud.from], network.junctions[stretch.to])
  heading = along.normalize() else panic("a road has two different ends")
  next = Bud {
    ..bud,
    from: stretch.to,
    heading,
    time: bud.time + 1.0 + 0.1 * rng.float(),
    until_branch: bud.until_branch - 1,
  }

  if next.until_branch > 0 or not @is_populated(network.land, network.junctions[stretch.to]) {
    @add(next)
    return
  }

  for way in [heading, heading.perpendicular(), -heading.perpendicular()] {
    until_branch = @options.main_spacing - rng.below(@options.main_spacing / 3 + 1)
    @add(Bud { ..next, heading: way, until_branch, time: next.time + rng.float() })
  }
}

fn Growth.is_populated(self, land: Land, point: Point) -> Bool {
  land.cell_at(point) is some(cell) and cell.density >= max(@options.min_density, 1)
}
