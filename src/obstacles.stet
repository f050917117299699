// What makes each reason true of a stretch, as the claims on building and fitting one state it.

import ./geometry { Point, Segment, share_only_ends }
import ./network { End, Kind, Network }
import ./reason { Reason }
import ./rules
import ./snap
import ./vector

// Says that the ground or the roads really do stand in the way of a stretch, for this reason.
pub spec fn is_obstacle(
  reason: Reason,
  network: Network,
  from: Size,
  end: End,
  kind: Kind,
  reach: F64,
) -> Bool {
  opaque

  breaks_rule(reason, network, from, end, kind) or spoils_shape(reason, network, from, end, reach)
}

// A stretch that splits a road also answers for the two halves.
pub spec fn breaks_rule(
  reason: Reason,
  network: Network,
  from: Size,
  end: End,
  kind: Kind,
) -> Bool {
  if not network.has_ends(from, end) { return false }

  start = network.junctions[from]
  match end {
    :junction(to) => {
      if from == to { return reason == :blocked }
      line_breaks_rule(reason, network, Segment { a: start, b: network.junctions[to] }, kind, none)
    }
    :open(point) => {
      if network.junctions.has(point) { return reason == :blocked }
      line_breaks_rule(reason, network, Segment { a: start, b: point }, kind, none)
    }
    :road(id, point) => {
      if network.junctions.has(point) { return reason == :blocked }
      whole = network.roads[id]
      spur = Segment { a: start, b: point }
      first = Segment { a: network.junctions[whole.from], b: point }
      second = Segment { a: point, b: network.junctions[whole.to] }
      are_apart = share_only_ends(first, second)
        and share_only_ends(spur, first)
        and share_only_ends(spur, second)
      line_breaks_rule(reason, network, spur, kind, id)
        or line_breaks_rule(reason, network, first, whole.kind, id)
        or line_breaks_rule(reason, network, second, whole.kind, id)
        or (reason == :blocked and not are_apart)
    }
  }
}

pub spec fn line_breaks_rule(
  reason: Reason,
  network: Network,
  line: Segment,
  kind: Kind,
  replaced: Size?,
) -> Bool {
  opaque

  land = network.land
  if not (land.has(line.a) and land.has(line.b)) { return reason == :off_map }

  match reason {
    :too_steep => not land.is_no_steeper(line, network.limits.max_grade)
    :too_much_water => {
      not (land.has_dry_cell_at(line.a) and land.has_dry_cell_at(line.b))
        or not rules.is_short_enough_bridge(line, kind, land, network.limits)
        or land.slips_through_water(line)
    }
    :blocked => any id, road in network.roads {
      replaced != id and not share_only_ends(line, rules.line_of(road, network.junctions))
    }
    else => false
  }
}

// Lengths and angles are in floats here, as they are in the code.
pub spec fn spoils_shape(
  reason: Reason,
  network: Network,
  from: Size,
  end: End,
  reach: F64,
) -> Bool {
  if not network.has_ends(from, end) { return false }

  (start, stop) = (network.junctions[from], network.point_of(end))
  match reason {
    :too_short => vector.between(start, stop).length() < reach
    :already_linked => network.has_neighbor(from, stop)
    :sharp_angle => any other: Point {
      (network.has_neighbor(from, other) and snap.is_sharp(start, stop, other))
        or (is_next_to(network, end, other) and snap.is_sharp(stop, start, other))
    }
    else => false
  }
}

spec fn is_next_to(network: Network, end: End, point: Point) -> Bool {
  match end {
    :open(_) => false
    :junction(id) => network.has_neighbor(id, point)
    :road(id, _) => network.roads.get(id) is some(road)
      and (point == network.junctions[road.from] or point == network.junctions[road.to])
  }
}
