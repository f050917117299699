// Grows a town. Each stretch that's built leaves buds, which become proposals in their turn.

import random { Rng }
import ./blocks { Block, find_blocks }
import ./buds { Buds }
import ./fit { Accepted, Proposal }
import ./geometry { Point }
import ./land { Land }
import ./network { Network, Road, StartError }
import ./options { Options }
import ./planner { Plan, Planner }
import ./reason { Reason }
import ./rules
import ./villages { Villages }

pub data Rejected { proposal: Proposal, reason: Reason }

// The first junction is the starting point. Proposals are listed in the order they were made.
pub data Town {
  junctions: List<Point>,
  roads: List<Road>,
  blocks: List<Block>,
  accepted: List<Accepted>,
  rejected: List<Rejected>,
}

// Grows roads from a starting point until there's nowhere left for them to go.
pub fn grow(land: Land, start: Point, edit rng: Rng, options: Options) -> Town fails StartError {
  claim fails == not land.is_dry(start)
  claim if succeeds {
    result.junctions.first() == start
      and rules.are_distinct(result.junctions)
      and rules.are_on_dry_land(result.junctions, land)
      and rules.meet_only_at_junctions(result.roads, result.junctions)
      and rules.are_connected(result.roads, result.junctions.size)
      and rules.are_within_limits(result.roads, result.junctions, land, options.limits)
      and rules.is_within_size(result.junctions, options.max_junctions)
  }

  var network = Network.new(land, options.limits, start, 2 * options.block_size)
  planner = Planner.new(land, options)
  var buds = Buds.new(start, options), villages = Villages.new(land, options)
  var accepted = List<Accepted>(), rejected = List<Rejected>()
  loop {
    invariant network.junctions.first() == start
      and identical(network.land, land)
      and network.limits == options.limits
    invariant rules.is_within_size(network.junctions, options.max_junctions)

    // Once the town has stopped growing, a road sets out for the people it missed.
    if buds.is_empty() and not options.is_full(network.junctions.size) {
      if villages.next_link(network) is some(link) { buds.add_country_road(link, network) }
    }

    bud = buds.pop() else break
    Plan { proposal, objection } = planner.plan(bud, network, edit rng)
    if objection is some(reason) {
      rejected.push(Rejected { proposal, reason })
      continue
    }

    stretch = fit.fit(edit network, proposal, options.reach()) catch reason {
      rejected.push(Rejected { proposal, reason })
      continue
    }

    buds.sprout(bud, stretch, network, edit rng)
    accepted.push(stretch)
  }

  blocks = find_blocks(network.junctions, network.roads)
  Town { junctions: network.junctions, roads: network.roads, blocks, accepted, rejected }
}
