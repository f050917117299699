// The public records of what was proposed, and of what became of it.

import ./geometry { Point, Segment, turn }
import ./network { End, Kind, Network }
import ./reason { Reason }

// A stretch as it was first wanted. `from` is a position in the list of junctions.
pub data Proposal { from: Size, toward: Point, kind: Kind }

pub type Adjustment = bent | shortened | snapped | bridged

// A proposal that was built, and the junction that it ended at.
pub data Accepted { proposal: Proposal, to: Size, adjustments: List<Adjustment> }

// Says that a stretch is called bridged just if it crosses water, and snapped just if it ends at
// an old junction or splits an old road. It's only called bent if it ends off the line of its
// proposal, and shortened if it's shorter than that.
internal spec fn Accepted.is_true_of(self, before: Network, after: Network) -> Bool {
  start = after.junctions.get(@proposal.from) else return false
  stop = after.junctions.get(@to) else return false
  @adjustments.has(:bridged) != after.land.is_no_wetter(Segment { a: start, b: stop }, 0)
    and @adjustments.has(:snapped)
      == (@to < before.junctions.size or after.roads.size == before.roads.size + 2)
    and not (@adjustments.has(:bent) and turn(start, @proposal.toward, stop) == 0)
    and not (@adjustments.has(:shortened)
      and start.distance_squared(stop) >= start.distance_squared(@proposal.toward))
}

// A proposal that wasn't built. Its reason is true of the line to `first_end`, or of a half of
// `split_road`.
pub data Rejected {
  proposal: Proposal,
  reason: Reason,
  // Where its first try ended, after any snap. If it had no try, this is where it was proposed
  // toward.
  first_end: Point,
  // The junctions at the ends of an old road that it would have split there. They're positions in
  // the list of junctions.
  split_road: (Size, Size)?,
}

internal fn Rejected.untried(proposal: Proposal, reason: Reason) -> Rejected {
  Rejected { proposal, reason, first_end: proposal.toward, split_road: none }
}

// `end` is where the first try would have ended, in the network as it stood.
internal fn Rejected.tried(
  proposal: Proposal,
  reason: Reason,
  end: End,
  network: Network,
) -> Rejected {
  proved require network.has_ends(proposal.from, end)

  split_road: (Size, Size)? = if end is :road(id, _) {
    (network.roads[id].from, network.roads[id].to)
  } else {
    none
  }

  Rejected { proposal, reason, first_end: network.point_of(end), split_road }
}

// Says that a rejection gives this end of a stretch, and any road that it splits.
internal spec fn Rejected.lists(self, end: End, network: Network) -> Bool {
  match end {
    :open(point) => @first_end == point and @split_road is none
    :junction(id) => network.junctions.get(id) == @first_end and @split_road is none
    :road(id, point) => {
      @first_end == point
        and network.roads.get(id) is some(road)
        and @split_road == (road.from, road.to)
    }
  }
}
