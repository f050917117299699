// Adjusts a proposed stretch until it suits the land and the roads around it, and builds it.

import ./geometry { Point, Segment, turn }
import ./land { Length }
import ./network { End, Kind, Network }
import ./obstacles { is_obstacle }
import ./proposals { Accepted, Adjustment, Proposal, Rejected }
import ./reason { Reason }
import ./rules
import ./snap
import ./vector { Vector }

// These are tried in order, so the smallest change that works is the one that's made.
const bend_degrees: List<F64> = [15.0, -15.0, 30.0, -30.0, 45.0, -45.0, 60.0, -60.0]
const shortened_shares: List<F64> = [0.75, 0.5]

// If no adjustment helps, this fails with what was wrong with the first try, and changes nothing.
pub fn fit(edit network: Network, proposal: Proposal, reach: F64) -> Accepted fails Rejected {
  spec first_end = snap.find_end(old network, proposal.from, proposal.toward, reach)

  proved require proposal.from < network.junctions.size
  claim never panics except [vector.strayed_from_the_map]
  claim if fails entry {
    entry.proposal == proposal
      and entry.lists(first_end, old network)
      and is_obstacle(entry.reason, old network, proposal.from, first_end, proposal.kind, reach)
  }

  claim if succeeds { result.is_true_of(old network, network) }

  // A stretch is built as it was first tried, unless something stands in the way.
  claim if succeeds {
    (network.junctions[result.to] == (old network).point_of(first_end)
        and not result.adjustments.has(:bent)
        and not result.adjustments.has(:shortened))
      or any reason: Reason {
        is_obstacle(reason, old network, proposal.from, first_end, proposal.kind, reach)
      }
  }

  claim if fails { identical(network, old network) }
  claim if succeeds {
    result.proposal == proposal
      and network.adds_road_to(old network, proposal.from, result.to, proposal.kind)
  }

  end = snap.find_end(network, proposal.from, proposal.toward, reach)
  attempt(edit network, proposal, end, none, reach) catch reason {
    retry(edit network, proposal, reason, reach)
      else fail Rejected.tried(proposal, reason, end, network)
  }
}

// Builds the first alternative that works, for a proposal whose first try failed.
fn retry(edit network: Network, proposal: Proposal, reason: Reason, reach: F64) -> Accepted? {
  proved require proposal.from < network.junctions.size
  claim match result {
    some(stretch) => {
      stretch.proposal == proposal
        and stretch.is_true_of(old network, network)
        and network.adds_road_to(old network, proposal.from, stretch.to, proposal.kind)
    }
    none => identical(network, old network)
  }

  for aim in alternatives(network, proposal, reason) {
    end = snap.find_end(network, proposal.from, aim.point, reach)
    return attempt(edit network, proposal, end, aim.change, reach) catch _ { continue }
  }

  none
}

// A point to try for, and how it differs from the proposal. A bridge straight ahead is no change.
data Aim { point: Point, change: Change? }

type Change = bent | shortened

fn attempt(
  edit network: Network,
  proposal: Proposal,
  end: End,
  change: Change?,
  reach: F64,
) -> Accepted fails Reason {
  proved require network.has_ends(proposal.from, end)
  claim if fails reason {
    is_obstacle(reason, old network, proposal.from, end, proposal.kind, reach)
  }

  claim if succeeds { network.junctions[result.to] == (old network).point_of(end) }
  claim if succeeds { result.is_true_of(old network, network) }
  claim if succeeds {
    (start, stop) = (network.junctions[proposal.from], network.junctions[result.to])
    is_shorter = start.distance_squared(stop) < start.distance_squared(proposal.toward)
    result.adjustments.has(:bent) == (change == :bent and turn(start, proposal.toward, stop) != 0)
      and result.adjustments.has(:shortened) == (change == :shortened and is_shorter)
  }

  claim if fails { identical(network, old network) }
  claim if succeeds {
    result.proposal == proposal
      and network.adds_road_to(old network, proposal.from, result.to, proposal.kind)
  }

  snap.check_shape(network, proposal.from, end, reach)
  to = network.build(proposal.from, end, proposal.kind)

  prove rules.is_water_under(
    network.roads[network.roads.size - 1].water,
    Segment { a: network.junctions[proposal.from], b: network.junctions[to] },
    network.land,
  )

  // A snap may have undone the change.
  (start, stop) = (network.junctions[proposal.from], network.junctions[to])
  is_shorter = start.distance_squared(stop) < start.distance_squared(proposal.toward)
  var adjustments = List<Adjustment>()
  if change == :bent and turn(start, proposal.toward, stop) != 0 { adjustments.push(:bent) }
  if change == :shortened and is_shorter { adjustments.push(:shortened) }
  if end is not :open(_) { adjustments.push(:snapped) }
  if network.roads[network.roads.size - 1].is_bridge() { adjustments.push(:bridged) }
  Accepted { proposal, to, adjustments }
}

fn alternatives(network: Network, proposal: Proposal, reason: Reason) -> List<Aim> {
  proved require proposal.from < network.junctions.size

  start = network.junctions[proposal.from]
  along = vector.between(start, proposal.toward)
  match reason {
    :off_map => shortenings(start, along)
    :too_steep => bends(start, along) + shortenings(start, along)
    :too_much_water => {
      bridges(network, start, along, proposal.kind)
        + bends(start, along)
        + shortenings(start, along)
    }
    // There are roads here already, and dodging them would only add clutter.
    :blocked | :too_short | :already_linked | :sharp_angle => []
    :no_people | :already_served | :town_full => []
  }
}

fn bends(start: Point, along: Vector) -> List<Aim> {
  bend_degrees.map(degrees => Aim {
    point: vector.nearest_point(vector.of(start) + along.rotate(vector.heading(degrees))),
    change: :bent,
  })
}

fn shortenings(start: Point, along: Vector) -> List<Aim> {
  shortened_shares.map(share => Aim {
    point: vector.nearest_point(vector.of(start) + along.scale(share)),
    change: :shortened,
  })
}

// Aims for the far bank, straight ahead and then at each bend.
fn bridges(network: Network, start: Point, along: Vector, kind: Kind) -> List<Aim> {
  longest = network.limits.bridge_for(kind)
  if longest == 0 { return [] }

  ([0.0] + bend_degrees).filter_map(degrees => {
    point = try far_bank(network, start, along.rotate(vector.heading(degrees)), longest)
    some(Aim { point, change: if degrees == 0.0 { none } else { :bent } })
  })
}

// Returns the first dry point past a stretch's end, or none if that end is dry already, or the
// water goes on for longer than any bridge could.
fn far_bank(network: Network, start: Point, along: Vector, longest: Length) -> Point? {
  heading = try along.normalize()
  length = along.length()
  if network.land.is_dry(vector.step(start, heading, length)) { return none }

  stride = max(min(network.land.cell_size, vector.whole(length)) / 2, 1)
  for extra in stride..=longest + stride by stride {
    point = vector.step(start, heading, length + F64(extra))
    if not network.land.has(point) { return none }
    if network.land.is_dry(point) { return point }
  }

  none
}
