// Grows a town. Each stretch that's built leaves buds, which become proposals in their turn.

import random { Rng }
import ./blocks { Block, find_blocks }
import ./buds { Bud, Buds }
import ./countryside { Countryside }
import ./fit
import ./geometry { Point }
import ./land { Land }
import ./network { Network, Road, StartError }
import ./obstacles { is_obstacle }
import ./options { Options }
import ./planner { Plan, Planner }
import ./proposals { Accepted, Proposal, Rejected }
import ./rules
import ./snap
import ./vector

// The first junction is the starting point. Proposals are listed in the order they were made.
pub data Town {
  junctions: List<Point>,
  roads: List<Road>,
  blocks: List<Block> = [],
  accepted: List<Accepted> = [],
  rejected: List<Rejected> = [],
}

// Grows roads from a starting point until there's nowhere left for them to go.
pub fn grow(land: Land, start: Point, edit rng: Rng, options: Options) -> Town fails StartError {
  claim terminates
  claim never panics except [vector.strayed_from_the_map, blocks.blocks_are_miscounted]
  claim fails == not land.is_dry(start)
  claim if succeeds {
    result.junctions.first() == start
      and rules.are_distinct(result.junctions)
      and rules.are_on_dry_land(result.junctions, land)
      and rules.meet_only_at_junctions(result.roads, result.junctions)
      and rules.are_connected(result.roads, result.junctions.size)
      and rules.are_within_limits(result.roads, result.junctions, land, options.limits)
      and rules.only_bridges_change_banks(result.roads, result.junctions, land)
      and rules.is_within_size(result.junctions, options.max_junctions)
  }

  claim if succeeds {
    blocks.are_bounded_by_roads(result.blocks, result.roads, result.junctions)
      and blocks.share_no_side(result.blocks)
      and result.blocks.size == result.roads.size - result.junctions.size + 1
  }

  claim before decide(asked, _, _, _) { identical(asked.options, options) }
  claim if succeeds { lists_every_proposal(result.accepted, result.rejected) }
  claim if succeeds {
    result.accepted.size <= result.roads.size <= 2 * result.accepted.size
  }

  // At least the four roads from the start are proposed. Growth goes on until every bud has had its
  // verdict, and the town is full or no village is left to try.
  claim if succeeds { result.accepted.size + result.rejected.size >= 4 }
  claim if succeeds {
    last Buds.pop returned none and Buds.pop.calls.size == decide.calls.size + 1
  }

  claim if succeeds {
    options.is_full(result.junctions.size) or last Countryside.next_road returned none
  }

  var network = Network.new(land, options.limits, start, 2 * options.block_size)
  planner = Planner.new(land, options)
  var buds = Buds.new(start, options), countryside = Countryside.new(land, options)
  var accepted = List<Accepted>(), rejected = List<Rejected>()
  loop {
    invariant network.junctions.first() == start
      and identical(network.land, land)
      and network.limits == options.limits
    invariant rules.is_within_size(network.junctions, options.max_junctions)
    invariant lists_every_proposal(accepted, rejected)
    invariant accepted.size <= network.roads.size <= 2 * accepted.size
    invariant accepted.size + rejected.size + buds.count() >= 4
    invariant Buds.pop.calls.size == decide.calls.size
    invariant network.roads.size <= rules.most_roads(land)
      and network.junctions.size <= land.width * land.height
    invariant buds.are_within(network.junctions.size) and countryside.is_within(network)

    // Each pass uses up some work on villages, or else builds a road, or else uses up a bud.
    decreases (
      countryside.work_left(land).0,
      countryside.work_left(land).1,
      countryside.work_left(land).2,
      rules.most_roads(land) - network.roads.size,
      buds.count(),
    )

    // Once the town has stopped growing, a road sets out for the people it missed.
    if buds.is_empty() and not options.is_full(network.junctions.size) {
      if countryside.next_road(network) is some(road) { buds.add_country_road(road, network) }
    }

    bud = buds.pop() else break
    match decide(planner, bud, edit network, edit rng) {
      :built(stretch) => {
        buds.sprout(bud, stretch, network, edit rng)
        proof rules.roads_are_limited(network.roads, network.junctions, land)
        accepted.push(stretch)
      }
      :refused(entry) => {
        if bud.role is :country_road(_) { countryside.note_refusal(entry.reason) }
        rejected.push(entry)
      }
    }
  }

  found = find_blocks(network.junctions, network.roads)
  Town { junctions: network.junctions, roads: network.roads, blocks: found, accepted, rejected }
}

type Verdict = built(Accepted) | refused(Rejected)

// Turns a bud into a proposal, and builds it if it can.
fn decide(planner: Planner, bud: Bud, edit network: Network, edit rng: Rng) -> Verdict {
  spec reach = planner.options.reach()

  proved require bud.from < network.junctions.size
  claim Planner.plan.calls.size == 1
  claim any Planner.plan returned plan { plan.proposal == result.proposal() }
  claim if result is :built(stretch) { last fit.fit returned fitted and fitted == stretch }

  // A verdict is true of the network as it stood, and a refusal leaves that alone.
  claim match result {
    :built(stretch) => {
      network.adds_road_to(old network, bud.from, stretch.to, bud.kind())
        and stretch.is_true_of(old network, network)
        and not planner.options.is_full(old network.junctions.size)
    }
    :refused(entry) => {
      Rejected { proposal, reason, .. } = entry
      first_end = snap.find_end(old network, proposal.from, proposal.toward, reach)
      identical(network, old network)
        and ((planner.is_objection(reason, bud, proposal, network)
            and entry.lists(:open(proposal.toward), network))
          or (is_obstacle(reason, old network, proposal.from, first_end, proposal.kind, reach)
            and entry.lists(first_end, old network)))
    }
  }

  Plan { proposal, objection } = planner.plan(bud, network, edit rng)
  if objection is some(reason) { return :refused(Rejected.untried(proposal, reason)) }

  stretch = fit.fit(edit network, proposal, planner.options.reach()) catch entry {
    return :refused(entry)
  }

  :built(stretch)
}

spec fn Verdict.proposal(self) -> Proposal {
  match self {
    :built(stretch) => stretch.proposal
    :refused(entry) => entry.proposal
  }
}

// Says that the two lists hold just the verdicts on the proposals that were made, in order.
pub spec fn lists_every_proposal(accepted: [Accepted], rejected: [Rejected]) -> Bool {
  Planner.plan.calls.size == accepted.size + rejected.size
    and accepted == decide.calls.filter_map(call => stretch_of(call.result))
    and rejected == decide.calls.filter_map(call => rejection_of(call.result))
}

spec fn stretch_of(verdict: Verdict?) -> Accepted? {
  if verdict is some(:built(stretch)) { stretch } else { none }
}

spec fn rejection_of(verdict: Verdict?) -> Rejected? {
  if verdict is some(:refused(entry)) { entry } else { none }
}
